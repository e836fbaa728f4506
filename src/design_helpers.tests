// Helps tests to write designs.

import ./design { Design }
import ./model { Level, tenths_text, time_text }

const example_bytes: [u8] = embed "../examples/reef.txt"

pub fn example_text() -> Text { example_bytes.utf8_lossy() }

pub type DayBudget = Int where 3 <= it <= 9
pub type LimitPercent = Int where 0 <= it < 100
pub type FadeLength = Int where 1 <= it <= 200

// Too bright to be a moon.
pub type DayLevel = Int where 100 < it <= 1000

pub fn design_of(points: Int, colors: Str, limit: Int = 300) -> Design {
  design.parse("points {points}\nlimit {limit}\n{colors}")
}

// The minute may be tomorrow's, and the level is in tenths of a percent.
pub fn key_text(minute: Int, level: Int, is_smooth: Bool = false) -> Text {
  "{time_text(minute % 1440)} {tenths_text(level)} {if is_smooth { "smooth" } else { "" }}\n"
}

// The keys of a light that rises from darkness, holds its level and sets again. It sets as fast as
// it rose, unless `fall` is given.
pub fn light_keys(
  on: Int,
  rise: Int,
  hold: Int,
  level: Int,
  fall: Int? = none,
  is_smooth: Bool = false,
) -> Text {
  length = rise + hold + (fall else rise)
  var corners: List<(Int, Int)> = [(0, 0), (rise, level), (rise + hold, level), (length, 0)]
  corners.dedup()
  corners.map(((elapsed, tenths)) => key_text(on + elapsed, tenths, is_smooth)).join("")
}

// A daytime color is lit between 06:00 and 20:00, and a moon between 20:00 and 06:00.
pub type Delay = Int where 0 <= it <= 180

pub data Daylight {
  late: Delay,
  dawn: FadeLength,
  level: DayLevel,
  dusk: FadeLength,
  early: Delay,
  is_smooth: Bool,
}

pub fn Daylight.keys(self) -> Text {
  (on, off) = (360 + @late, 1200 - @early)
  light_keys(on, @dawn, off - on - @dawn - @dusk, @level, @dusk, @is_smooth)
}

pub type Faint = Int where 1 <= it <= 20

// Dimming puts a glow of 0.1% out for part of the day, so that's a case of its own.
pub type Glow = faintest | faint(Faint) | bright(DayLevel)

pub fn Glow.level(self) -> Level {
  match self {
    :faintest => 1
    :faint(level) => level
    :bright(level) => level
  }
}
