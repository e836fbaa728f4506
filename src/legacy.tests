// These tests call the real C code.

import ./day { Curve }

fn crc(bytes: [u8]) -> u16 {
  var sum: u16 = 0xffff
  for byte in bytes {
    for bit in reverse 0..8 {
      is_odd = (sum >> 15) != u16((byte >> bit) & 1)
      sum = if is_odd { (sum <<% 1) ^ 0x1021 } else { sum <<% 1 }
    }
  }

  sum
}

expect crc("123456789") == 0x29b1  // The published check value of CRC-16/CCITT-FALSE.

// Builds an image by hand. `words` has each point's minute, followed by its levels.
fn image_of(colors: u8, points: u8, words: [u16]) -> List<u8> {
  var image: List<u8> = ['R', 'L', colors, points]
  for word in words { image.put_le16(word) }
  image.put_le16(crc(image))
  image
}

test "a lone point holds its levels all day" {
  curves = play(image_of(2, 1, [600, 250, 0]))
  expect curves.size == 2
  expect curves[0].all(level => level == 250) and curves[1].all(level => level == 0)
}

test "a fade rounds down, whether it rises or falls" {
  curves = play(image_of(2, 2, [100, 0, 10, 103, 10, 0]))
  expect curves[0][100..104] == [0, 3, 6, 10]
  expect curves[1][100..104] == [10, 6, 3, 0]
}

test "the last point fades into the first across midnight" {
  curve = play(image_of(1, 2, [2, 400, 1438, 0]))[0]
  expect curve[1438..] == [0, 100] and curve[..3] == [200, 300, 400]
}

test "the reader says why it refuses an image" {
  expect play([]) fails BadImage { reason: "not a schedule" }
  expect play("a letter") fails BadImage { reason: "not a schedule" }
  expect play(image_of(0, 1, [0])) fails BadImage { reason: "no colors or no points" }
  expect play(image_of(1, 0, [])) fails BadImage { reason: "no colors or no points" }
  expect play(image_of(1, 2, [0, 0])) fails BadImage { reason: "wrong size" }
  expect play(['R', 'L', 1, 1, 0, 0, 0, 0, 0, 0]) fails BadImage { reason: "wrong checksum" }
  expect play(image_of(1, 1, [1440, 0])) fails BadImage { reason: "time out of range" }
  expect play(image_of(1, 2, [5, 0, 5, 0])) fails BadImage { reason: "times out of order" }
  expect play(image_of(1, 1, [0, 1001])) fails BadImage { reason: "level out of range" }
}

test "an image with a flipped bit, or one that's cut short, is refused" {
  good = image_of(2, 2, [100, 0, 10, 103, 10, 0])
  for at in 0..good.size {
    expect play(good[..at]) fails BadImage { .. }
    for bit in 0..8 {
      var damaged = copy good
      damaged[at] ^= 1 << bit
      expect play(damaged) fails BadImage { .. }
    }
  }
}

test "the older packer samples at evenly spaced times" {
  rising = List.filled_by(day_minutes, minute => Level(minute / 2))
  steady = List.filled(day_minutes, Level(7))
  expect pack([rising, steady], 3, 2000) == image_of(2, 3, [0, 0, 7, 480, 240, 7, 960, 480, 7])
}

test "the older packer dims a sample that's over the limit" {
  bright = List.filled(day_minutes, Level(900))
  dim = List.filled(day_minutes, Level(300))
  expect pack([bright, dim], 1, 1200) == image_of(2, 1, [0, 900, 300])
  expect pack([bright, dim], 1, 601) == image_of(2, 1, [0, 450, 150])
}

test "the older packer leaks light into the darkness before dawn" {
  curve = List.filled_by(day_minutes, minute => Level(if 420 <= minute < 1140 { 600 } else { 0 }))
  expect curve[400] == 0 and play(pack([curve], 4, 1000))[0][400] == 66
}

test "the reader accepts the largest image" {
  day: Day = List.filled_by(255, _ => Curve(List.filled(day_minutes, Level(1000))))
  expect play(pack(day, 255, 255_000)) == day
}
