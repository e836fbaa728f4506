// The older C code in legacy/, which legacy.c calls in a sandbox.

import ./day { Curve, Level, day_minutes }

pub data BadImage { reason: Text }

// A day crosses to and from C as one flat list: all of the first color's minutes, then the next's.
pub port Legacy {
  play(image: [u8]) readonly -> List<u16> fails BadImage
}

// Plays a whole day through the controller's reader, and returns a curve for each color.
pub fn play(image: [u8]) -> List<Curve> {
  levels = Legacy.play(image)
  levels.chunks(day_minutes).map(curve => curve.map(level => Level(level)))
}
