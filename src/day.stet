// Times of day and levels of light, in the controller's units.

pub const day_minutes = 1440
pub const full_level = 1000

// The controller's format has one byte for each of these counts.
pub const max_colors = 255
pub const max_points = 255

pub type Minute = Int where 0 <= it < day_minutes

// How long a fade lasts, in minutes.
pub type Span = Int where 1 <= it <= day_minutes

// How bright one color is, in tenths of a percent.
pub type Level = Int where 0 <= it <= full_level

// How bright several colors are together, in tenths of a percent.
pub type Brightness = Int where 0 <= it <= max_colors * full_level

pub type PointCount = Int where 1 <= it <= max_points

// One color's level in each minute of the day.
pub type Curve = List<Level> where it.size == day_minutes

// A curve for each of the lamp's colors.
pub type Day = List<Curve> where 1 <= it.size <= max_colors

// The minute that's `elapsed` minutes after `start`, going round midnight either way.
pub fn after(start: Minute, elapsed: Int) -> Minute {
  claim (start + elapsed - result) % 1440 == 0

  (start + elapsed).floor_mod(day_minutes)
}

// How long it is from `start` until it's next `end`. That's a whole day if they're the same.
pub fn span_between(start: Minute, end: Minute) -> Span {
  claim (start + result) % 1440 == end

  if end > start { end - start } else { end - start + day_minutes }
}

// The level that the controller plays partway through a fade.
pub fn fade(from: Level, to: Level, span: Span, elapsed: Int) -> Level {
  require 0 <= elapsed <= span
  claim min(from, to) <= result <= max(from, to) and if elapsed == 0 { result == from }

  (from * (span - elapsed) + to * elapsed) / span
}

pub fn clock_text(minute: Minute) -> Text {
  "{(minute / 60).zero_pad(2)}:{(minute % 60).zero_pad(2)}"
}

// Writes tenths of a percent as a percentage, without the sign.
pub fn percent_text(tenths: Size) -> Text { "{tenths / 10}.{tenths % 10}" }

expect after(1439, 2) == 1 and after(1, -2) == 1439
expect span_between(10, 15) == 5 and span_between(1430, 5) == 15 and span_between(7, 7) == 1440
expect fade(0, 10, 3, 1) == 3 and fade(10, 0, 3, 1) == 6
expect clock_text(65) == "01:05" and percent_text(1005) == "100.5"
