// Helps tests to write designs.

import ./design { Design }
import ./model { tenths_text, time_text }

pub type FadeLength = Int where 1 <= it <= 200

// Too bright to be a moon.
pub type DayLevel = Int where 100 < it <= 1000

pub fn design_of(points: Int, colors: Str, limit: Int = 300) -> Design {
  design.parse("points {points}\nlimit {limit}\n{colors}")
}

// The minute may be tomorrow's, and the level is in tenths of a percent.
pub fn key_text(minute: Int, level: Int, is_smooth: Bool = false) -> Text {
  "{time_text(minute % 1440)} {tenths_text(level)} {if is_smooth { "smooth" } else { "" }}\n"
}

// The keys of a light that rises from darkness, holds its level and sets again. It sets as fast as
// it rose, unless `fall` is given.
pub fn light_keys(
  on: Int,
  rise: Int,
  hold: Int,
  level: Int,
  fall: Int? = none,
  is_smooth: Bool = false,
) -> Text {
  length = rise + hold + (fall else rise)
  var corners: List<(Int, Int)> = [(0, 0), (rise, level), (rise + hold, level), (length, 0)]
  corners.dedup()
  corners.map(((elapsed, tenths)) => key_text(on + elapsed, tenths, is_smooth)).join("")
}
