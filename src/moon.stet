// Finds a design's moons, and adds one to a schedule that was made without it.

import ./audit
import ./day { Brightness, Day, after, day_minutes }
import ./light { Light, lights_in }
import ./schedule { Point }

const min_peak = 10
const max_peak = 100

// A moon is a light that peaks between 1% and 10%, and within the limit, while the other colors are
// dark. Its color may be one that's also used by day.
pub fn find_all(wanted: Day, limit: Brightness) -> List<Light> {
  combined = List.filled_by(day_minutes, minute => audit.combined(wanted, minute))
  lights_in(wanted).filter(light => {
    curve = wanted[light.color]
    is_alone = light.lit.minutes().all(minute => combined[minute] == curve[minute])
    curve.has(0) and is_alone and min_peak <= light.lit.highest_in(curve) <= min(max_peak, limit)
  })
}

// The moon plays at its peak and never above it, so its error is at most 10%. The points have to be
// in order of time, and to keep the lamp dark while the moon is up.
pub fn add(moon: Light, wanted: Day, edit points: List<Point>) {
  for minute in [after(moon.lit.first, -1), moon.peak_in(wanted), after(moon.lit.last, 1)] {
    schedule.split_at(edit points, minute)
  }

  minutes = moon.lit.minutes()
  for edit point in points {
    if minutes.has(point.minute) { point.levels[moon.color] = wanted[moon.color][point.minute] }
  }
}
