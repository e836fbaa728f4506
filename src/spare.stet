// Spends the points that a schedule leaves over on light that's off. Nothing is tuned, so the rest
// of the day keeps its shape.

import ./audit { Stretch }
import ./day { Brightness, Day, Level, Minute, after }
import ./design { Design }
import ./light { Light, lost_though_allowed, points_per_light }
import ./schedule { Point }
import ./steady
import ./target { Target }
import ./tuner

pub fn most_missed_first(design: Design, lights: [Light]) -> List<Light> {
  aims = Target.of(design.curves, design.limit)
  costs = lights.map(light => (tuner.cost_of_losing(aims, light), light))
  costs.sorted_by(((cost, _)) => -cost).map(((_, light)) => light)
}

// If three points are left over, this turns on what light it can, in any way that `is_allowed`.
pub fn with_lost_light(
  design: Design,
  take points: List<Point>,
  is_allowed: fn([Point]) -> Bool,
) -> List<Point> {
  if design.points - points.size < points_per_light { return points }

  dimmed = target.dimmed_day(design.curves, design.limit)
  lost = lost_though_allowed(design.curves, dimmed, schedule.play(points))
  if lost.is_empty() { return points }

  missed = most_missed_first(design, lost)
  flat = missed.map(light => Patch.flat(light, dimmed))
  narrow = missed.map(light => Patch.raised(light, dimmed))
    + missed.map(light => Patch.one_minute(light, dimmed))

  // A flat top is closer, but another light may need its fourth point.
  tries = [flat + narrow, narrow].map(
    patches => fully_patched(design, dimmed, points, patches, is_allowed)
  )
  tries.min_by(tried => {
    played = schedule.play(tried)
    missed.map(light => light.is_off_in(played))
  }) else panic("there are two")
}

fn fully_patched(
  design: Design,
  dimmed: Day,
  unpatched: [Point],
  patches: [Patch],
  is_allowed: fn([Point]) -> Bool,
) -> List<Point> {
  var points = copy unpatched
  loop {
    lost = lost_though_allowed(design.curves, dimmed, schedule.play(points)).size

    // Making room for a light can put a steady color out, and holding that can cost the light
    // again.
    points = patched(design, dimmed, points, patches, lit => {
      held = steady.keep_lit(design, lit)
      still_lost = lost_though_allowed(design.curves, dimmed, schedule.play(held)).size
      if still_lost < lost and is_allowed(held) { held } else { none }
    }) else return points
  }
}

// A way to turn a light on: a dark point on either side of `on`, and `level` at each of `tops`.
pub type Patch { light: Light, on: Stretch, tops: List<Minute>, level: Level }

pub fn Patch.peaked(light: Light, dimmed: Day) -> Patch {
  peak = light.peak_in(dimmed)
  Patch { light, on: light.lit, tops: [peak], level: dimmed[light.color][peak] }
}

fn Patch.flat(light: Light, dimmed: Day) -> Patch {
  peaked = Patch.peaked(light, dimmed)
  top = light.lit.minutes().filter(minute => dimmed[light.color][minute] == peaked.level)
  if top.size == 1 { peaked } else { Patch { ..peaked, tops: [top[0], top[top.size - 1]] } }
}

// Fades round down, so a peak of 0.1% is lit for one minute, but one of 0.2% for half of the
// stretch.
fn Patch.raised(light: Light, dimmed: Day) -> Patch {
  peaked = Patch.peaked(light, dimmed)
  Patch { ..peaked, level: max(peaked.level, 2) }
}

// The last resort, which only takes room from the other colors in that minute.
fn Patch.one_minute(light: Light, dimmed: Day) -> Patch {
  peaked = Patch.peaked(light, dimmed)
  Patch { ..peaked, on: Stretch { first: peaked.tops[0], last: peaked.tops[0] } }
}

// Adds the first of these patches that fit in the spare points and that `accept` takes, and returns
// what it made of them.
pub fn patched(
  design: Design,
  dimmed: Day,
  points: [Point],
  patches: [Patch],
  accept: fn([Point]) -> List<Point>?,
) -> List<Point>? {
  accepted = accept(try with_patches(design, dimmed, points, patches))
  if accepted is not none or patches.size == 1 { return accepted }

  // Judging each patch by itself would take a playback for each, and there may be thousands.
  half = patches.size / 2
  patched(design, dimmed, points, patches[..half], accept)
    else patched(design, dimmed, points, patches[half..], accept)
}

// Adds each patch whose light is still off, for as long as they fit. Returns none if none does.
fn with_patches(design: Design, dimmed: Day, points: [Point], patches: [Patch]) -> List<Point>? {
  var levels: Day = schedule.play(points), is_patched = false
  var minutes = Set.of(points.map(point => point.minute))
  for patch in patches {
    color = patch.light.color
    if patch.level == 0 or not patch.light.is_off_in(levels) { continue }

    needed = patch.tops + [after(patch.on.first, -1), after(patch.on.last, 1)]
    if minutes.size + needed.count(minute => not minutes.has(minute)) > design.points { continue }

    minutes.extend(needed)
    for minute in patch.on.minutes() { levels[color][minute] = dimmed[color][minute] }
    for minute in patch.tops { levels[color][minute] = patch.level }
    is_patched = true
  }

  if not is_patched { return none }
  schedule.without_idle_points(
    minutes.keys().sorted().map(minute => point_within_limit(levels, dimmed, design.limit, minute))
  )
}

// To make room under the limit, colors are lowered to the dimmed design. None is ever raised, which
// could light its darkness.
fn point_within_limit(levels: Day, dimmed: Day, limit: Brightness, minute: Minute) -> Point {
  is_over = audit.combined(levels, minute) > limit
  Point {
    minute,
    levels: List.filled_by(levels.size, color => {
      if is_over {
        min(levels[color][minute], dimmed[color][minute])
      } else {
        levels[color][minute]
      }
    }),
  }
}
