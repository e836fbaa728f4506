// Finds a design's moons, and adds one to a schedule that was made without it.

import ./audit { Stretch }
import ./day { Brightness, Day, Minute, after, day_minutes }
import ./schedule { Point }

// One where it rises, one at its peak and one where it sets.
pub const points_per_moon = 3

const min_peak = 10
const max_peak = 100

// A stretch of one color's light that peaks between 1% and 10%, and within the limit, while the
// other colors are dark. The color may be one that's also used by day.
pub type Moon { color: Size, lit: Stretch, peak: Minute }

pub fn find_all(wanted: Day, limit: Brightness) -> List<Moon> {
  combined = List.filled_by(day_minutes, minute => audit.combined(wanted, minute))
  var moons = List<Moon>()
  for color, curve in wanted {
    for lit in audit.lit_stretches(curve) {
      peak = lit.peak_in(curve)
      is_alone = lit.minutes().all(minute => combined[minute] == curve[minute])
      if curve.has(0) and is_alone and min_peak <= curve[peak] <= min(max_peak, limit) {
        moons.push(Moon { color, lit, peak })
      }
    }
  }

  moons
}

pub fn day_without(wanted: Day, moons: [Moon]) -> Day {
  var rest = copy wanted
  for moon in moons {
    for minute in moon.lit.minutes() { rest[moon.color][minute] = 0 }
  }

  rest
}

// Whether it reaches at least half its peak.
pub fn Moon.is_kept(self, wanted: Day, played: Day) -> Bool {
  @lit.minutes().any(minute => played[@color][minute] * 2 >= wanted[@color][@peak])
}

// The moon plays at its peak and never above it, so its error is at most 10%. The points have to be
// in order of time, and to keep the lamp dark while the moon is up.
pub fn Moon.add_to(self, wanted: Day, edit points: List<Point>) {
  for minute in [after(@lit.first, -1), @peak, after(@lit.last, 1)] {
    schedule.split_at(edit points, minute)
  }

  minutes = @lit.minutes()
  for edit point in points {
    if minutes.has(point.minute) { point.levels[@color] = wanted[@color][point.minute] }
  }
}
