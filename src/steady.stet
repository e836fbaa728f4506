// A color with one level all day needs no points of its own, so it's played at just that level, or
// no lower than the limit dims it.

import ./audit
import ./day { Brightness, Curve, Day, Level, day_minutes }
import ./design { Design }
import ./schedule { Point }
import ./target

// If the design is never over its limit, every point has each steady light at its level. A fade
// between two such points stays there. A color that's steadily dark is a matter of darkness.
pub spec fn is_held(design: Design, points: [Point]) -> Bool {
  if every minute in 0..day_minutes { design.curves.sum(curve => curve[minute]) <= design.limit } {
    every color, curve in design.curves {
      if curve[0] > 0 and every level in curve { level == curve[0] } {
        every point in points { point.levels.get(color) == curve[0] }
      }
    }
  }
}

// Whatever the limit, each steady light is lit whenever the dimmed design has it lit. It's never
// below its lowest level there, or above its written level.
pub spec fn stays_lit(design: Design, dimmed: Day, played: Day) -> Bool {
  dimmed.size == design.curves.size
    and played.size == design.curves.size
    and every color, curve in design.curves {
      if curve[0] > 0 and every level in curve { level == curve[0] } {
        every minute, level in played[color] {
          (level > 0 or dimmed[color][minute] == 0)
            and level <= curve[0]
            and any lowest in dimmed[color] { lowest <= level }
        }
      }
    }
}

// Puts the steady colors at their levels. Points that already have them are left as they are.
pub fn hold(design: Design, take points: List<Point>) -> List<Point> {
  require every point in points { point.levels.size == design.curves.size }
  claim is_held(design, result)
  claim if every minute in 0..day_minutes {
    design.curves.sum(curve => curve[minute]) <= design.limit
  } {
    every point in result { point.levels.sum() <= design.limit }
  }

  if audit.peak(design.curves) > design.limit { return points }

  steady = design.curves.map(curve => steady_level(curve))
  held_between(steady, steady, design.limit, points)
}

// Holds the steady colors in a design that may be over its limit. Points that already play them
// well enough are left as they are.
pub fn keep_lit(design: Design, take points: List<Point>) -> List<Point> {
  require every point in points { point.levels.size == design.curves.size }
  claim if schedule.play(result) returns played {
    stays_lit(design, target.dimmed_day(design.curves, design.limit), played)
  }

  claim if is_held(design, old points) { is_held(design, result) }
  claim if schedule.is_safe(design.curves, design.limit, old points) {
    schedule.is_safe(design.curves, design.limit, result)
  }

  dimmed = target.dimmed_day(design.curves, design.limit)
  if is_lit(design, dimmed, schedule.play(points)) { return points }

  // The lows fit within the limit, since the least dimmed minute has at least that much of each.
  steady = design.curves.map(curve => steady_level(curve))
  lows: List<Level> = List.filled_by(steady.size, color => if steady[color] > 0 {
    least_needed(dimmed[color])
  } else {
    0
  })

  held = held_between(lows, steady, design.limit, points)
  safe = schedule.make_safe(design.curves, design.limit, held)
  prove every point in safe { is_between(lows, steady, point.levels) }
  safe
}

fn is_lit(design: Design, dimmed: Day, played: Day) -> Bool {
  require dimmed.size == design.curves.size, played.size == design.curves.size
  claim result == stays_lit(design, dimmed, played)

  for color, curve in design.curves {
    (low, high) = (lowest(dimmed[color]), steady_level(curve))
    if high == 0 { continue }
    for minute, level in played[color] {
      if not (low <= level <= high) or (level == 0 and dimmed[color][minute] > 0) { return false }
    }
  }

  true
}

// It's 0 for a color that changes.
fn steady_level(curve: Curve) -> Level {
  if curve.all(level => level == curve[0]) { curve[0] } else { 0 }
}

fn lowest(curve: Curve) -> Level { curve.min() else panic("a day has minutes") }

// If dimming only puts a color out for part of the day, it stays on, since switching takes points.
fn least_needed(dimmed: Curve) -> Level {
  if dimmed.any(level => level > 0) { max(lowest(dimmed), 1) } else { 0 }
}

// Whether each steady color has a level from its low to its own.
spec fn is_between(lows: [Level], steady: [Level], levels: [Level]) -> Bool {
  lows.size == steady.size and levels.size == steady.size and every color, level in steady {
    if level > 0 { lows[color] <= levels[color] <= max(level, lows[color]) }
  }
}

fn held_between(
  lows: [Level],
  steady: [Level],
  limit: Brightness,
  take points: List<Point>,
) -> List<Point> {
  claim every point in result {
    is_between(lows, steady, point.levels) and point.levels.sum() <= limit
  }

  held = points.map(point => Point { ..point, levels: beside(lows, steady, point.levels, limit) })
  if held == points { points } else { schedule.without_idle_points(held) }
}

// The colors may overshoot their curves, so all that's above the lows is dimmed to what's left of
// the limit.
fn beside(lows: [Level], steady: [Level], levels: [Level], limit: Brightness) -> List<Level> {
  require lows.size == levels.size, steady.size == levels.size
  claim is_between(lows, steady, result) and result.sum() <= limit

  above: List<Level> = List.filled_by(levels.size, color => {
    level = if steady[color] > 0 { min(levels[color], steady[color]) } else { levels[color] }
    max(level - lows[color], 0)
  })

  dimmed = schedule.dim_to_limit(above, limit - lows.sum())
  List.filled_by(levels.size, color => lows[color] + dimmed[color])
}
