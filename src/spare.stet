// Spends the points that a schedule leaves over on light that's off. Nothing is tuned, so the rest
// of the day keeps its shape.

import ./audit { Stretch }
import ./day { Brightness, Day, Level, Minute, after }
import ./design { Design }
import ./schedule { Point }
import ./target { Target }
import ./tuner

// A stretch of one color's light.
pub data Light { color: Size, lit: Stretch }

pub fn Light.falls_short(self, dimmed: Day, played: Day) -> Bool {
  @lit.falls_short(dimmed[@color], played[@color])
}

pub fn most_missed_first(design: Design, lights: [Light]) -> List<Light> {
  aims = Target.of(design.curves, design.limit).colors
  costs = lights.map(light => (tuner.cost_of_losing(aims[light.color], light.lit), light))
  costs.sorted_by(((cost, _)) => -cost).map(((_, light)) => light)
}

// A way to turn a light on: a dark point on either side of `on`, and `level` at each of `tops`.
pub type Patch { light: Light, on: Stretch, tops: List<Minute>, level: Level }

pub fn Patch.peaked(light: Light, dimmed: Day) -> Patch {
  peak = light.lit.peak_in(dimmed[light.color])
  Patch { light, on: light.lit, tops: [peak], level: dimmed[light.color][peak] }
}

// Adds the first of these patches that fit in the spare points and that `accept` takes, and returns
// what it made of them.
pub fn patched(
  design: Design,
  dimmed: Day,
  points: [Point],
  patches: [Patch],
  accept: fn([Point]) -> List<Point>?,
) -> List<Point>? {
  accepted = accept(try with_patches(design, dimmed, points, patches))
  if accepted is not none or patches.size == 1 { return accepted }

  // Judging each patch by itself would take a playback for each, and there may be thousands.
  half = patches.size / 2
  patched(design, dimmed, points, patches[..half], accept)
    else patched(design, dimmed, points, patches[half..], accept)
}

// Adds each patch whose light is still off, for as long as they fit. Returns none if none does.
fn with_patches(design: Design, dimmed: Day, points: [Point], patches: [Patch]) -> List<Point>? {
  var levels: Day = schedule.play(points), is_patched = false
  var minutes = Set.of(points.map(point => point.minute))
  for patch in patches {
    color = patch.light.color
    if patch.level == 0 or patch.light.lit.highest_in(levels[color]) > 0 { continue }

    needed = patch.tops + [after(patch.on.first, -1), after(patch.on.last, 1)]
    if minutes.size + needed.count(minute => not minutes.has(minute)) > design.points { continue }

    minutes.extend(needed)
    for minute in patch.on.minutes() { levels[color][minute] = dimmed[color][minute] }
    for minute in patch.tops { levels[color][minute] = patch.level }
    is_patched = true
  }

  if not is_patched { return none }
  schedule.without_idle_points(
    minutes.keys().sorted().map(minute => point_at(levels, dimmed, design.limit, minute))
  )
}

// To make room under the limit, colors are lowered to the dimmed design. None is ever raised, which
// could light its darkness.
fn point_at(levels: Day, dimmed: Day, limit: Brightness, minute: Minute) -> Point {
  is_over = audit.combined(levels, minute) > limit
  Point {
    minute,
    levels: List.filled_by(levels.size, color => {
      if is_over {
        min(levels[color][minute], dimmed[color][minute])
      } else {
        levels[color][minute]
      }
    }),
  }
}
