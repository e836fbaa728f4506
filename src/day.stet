// Times of day and levels of light, in the controller's units.

pub const day_minutes = 1440
pub const full_level = 1000

// The controller's format has one byte for each of these counts.
pub const max_colors = 255
pub const max_points = 255

pub type Minute = Int where 0 <= it < day_minutes

// How bright one color is, in tenths of a percent.
pub type Level = Int where 0 <= it <= full_level

// How bright several colors are together, in tenths of a percent.
pub type Brightness = Int where 0 <= it <= max_colors * full_level

pub type PointCount = Int where 1 <= it <= max_points

// One color's level in each minute of the day.
pub type Curve = List<Level> where it.size == day_minutes

// A curve for each of the lamp's colors.
pub type Day = List<Curve> where 1 <= it.size <= max_colors
