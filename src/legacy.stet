// The older C code in legacy/, which legacy.c calls in a sandbox.

import ./day { Brightness, Day, Level, PointCount, day_minutes }

pub data BadImage { reason: Text }

// A day crosses to and from C as one flat list: all of the first color's minutes, then the next's.
pub port Legacy {
  play(image: [u8]) readonly -> List<u16> fails BadImage
    guarded claim if succeeds { result.size % day_minutes == 0 }

  pack(levels: [u16], colors: u8, points: u8, limit: u32) readonly -> List<u8>
    require colors >= 1, points >= 1, levels.size == Int(colors) * day_minutes
}

spec fn is_flattened(day: Day, levels: [u16]) -> Bool {
  levels.size == day.size * day_minutes and every color in 0..day.size {
    every minute in 0..day_minutes { levels[color * day_minutes + minute] == day[color][minute] }
  }
}

// Plays a whole day through the controller's reader.
pub fn play(image: [u8]) -> Day {
  // Every level is the one that the C reader gave for this image, in that color and minute.
  claim if succeeds {
    any Legacy.play(bytes) returned levels { bytes == image and is_flattened(result, levels) }
  }

  levels = Legacy.play(image)
  List.filled_by(levels.size / day_minutes, color => {
    List.filled_by(day_minutes, minute => Level(levels[color * day_minutes + minute]))
  })
}

// Returns the image that the older packer makes, by sampling the day at evenly spaced times.
pub fn pack(day: Day, points: PointCount, limit: Brightness) -> List<u8> {
  // It's the C packer's own answer for this day, these points and this limit.
  claim any Legacy.pack(sent_levels, sent_colors, sent_points, sent_limit) returned image {
    is_flattened(day, sent_levels)
      and sent_colors == day.size
      and sent_points == points
      and sent_limit == limit
      and image == result
  }

  levels =
    List.filled_by(day.size * day_minutes, at => u16(day[at / day_minutes][at % day_minutes]))
  Legacy.pack(levels, u8(day.size), u8(points), u32(limit))
}
