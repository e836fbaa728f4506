// The older C code in legacy/, which legacy.c calls in a sandbox.

import ./day { Brightness, Day, Level, PointCount, day_minutes }

pub data BadImage { reason: Text }

// A day crosses to and from C as one flat list: all of the first color's minutes, then the next's.
pub port Legacy {
  play(image: [u8]) readonly -> List<u16> fails BadImage

  pack(levels: [u16], colors: u8, points: u8, limit: u32) readonly -> List<u8>
    require colors >= 1, points >= 1, levels.size == Int(colors) * day_minutes
}

// Plays a whole day through the controller's reader.
pub fn play(image: [u8]) -> Day {
  levels = Legacy.play(image)
  levels.chunks(day_minutes).map(curve => curve.map(level => Level(level)))
}

// Returns the image that the older packer makes, by sampling the day at evenly spaced times.
pub fn pack(day: Day, points: PointCount, limit: Brightness) -> List<u8> {
  levels = day.flat_map(curve => curve.map(level => u16(level)))
  Legacy.pack(levels, u8(day.size), u8(points), u32(limit))
}
