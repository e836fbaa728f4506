// Times of day and levels of light, in the controller's units.

pub const day_minutes = 1440
pub const full_level = 1000

pub type Minute = Int where 0 <= it < day_minutes

// How bright one color is, in tenths of a percent.
pub type Level = Int where 0 <= it <= full_level

// One color's level in each minute of the day.
pub type Curve = List<Level> where it.size == day_minutes
