// Writes points in the controller's format, which legacy/reef.h describes.

import ./schedule { Point }

// Every image begins with these bytes.
pub const signature: [u8; 2] = ['R', 'L']

pub fn encode(points: [Point]) -> List<u8> {
  // The controller is told of just these points.
  claim result.size > 3 and result[3] == points.size

  var image: List<u8> = [signature[0], signature[1], u8(points[0].levels.size), u8(points.size)]
  for point in points {
    image.put_le16(u16(point.minute))
    for level in point.levels { image.put_le16(u16(level)) }
  }

  image.put_le16(crc(image))
  image
}

// CRC-16/CCITT-FALSE
fn crc(bytes: [u8]) -> u16 {
  var sum: u16 = 0xffff
  for byte in bytes {
    sum ^= u16(byte) << 8
    for _ in 0..8 {
      sum = if sum >= 0x8000 { (sum <<% 1) ^ 0x1021 } else { sum << 1 }
    }
  }

  sum
}

expect crc("123456789") == 0x29b1  // The published check value.
