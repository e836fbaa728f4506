// A color with one level all day needs no points of its own, so it's played at just that level.

import ./audit
import ./day { Brightness, Curve, Day, Level, day_minutes }
import ./design { Design }
import ./schedule { Point }

// If the design is never over its limit, every point has each steady light at its level. A fade
// between two such points stays there. A color that's steadily dark is a matter of darkness.
pub spec fn is_held(design: Design, points: [Point]) -> Bool {
  if every minute in 0..day_minutes { design.curves.sum(curve => curve[minute]) <= design.limit } {
    every color, curve in design.curves {
      if curve[0] > 0 and every level in curve { level == curve[0] } {
        every point in points { point.levels.get(color) == curve[0] }
      }
    }
  }
}

// Whatever the limit, each steady light is lit whenever the dimmed design has it lit. It's never
// below its lowest level there, or above its written level.
pub spec fn stays_lit(design: Design, dimmed: Day, played: Day) -> Bool {
  dimmed.size == design.curves.size
    and played.size == design.curves.size
    and every color, curve in design.curves {
      if curve[0] > 0 and every level in curve { level == curve[0] } {
        every minute, level in played[color] {
          (level > 0 or dimmed[color][minute] == 0)
            and level <= curve[0]
            and any lowest in dimmed[color] { lowest <= level }
        }
      }
    }
}

// Puts the steady colors at their levels. Points that already have them are left as they are.
pub fn hold(design: Design, take points: List<Point>) -> List<Point> {
  require every point in points { point.levels.size == design.curves.size }
  claim is_held(design, result)
  claim if every minute in 0..day_minutes {
    design.curves.sum(curve => curve[minute]) <= design.limit
  } {
    every point in result { point.levels.sum() <= design.limit }
  }

  if audit.peak(design.curves) > design.limit { return points }

  steady = design.curves.map(curve => steady_level(curve))
  held = points.map(point => Point { ..point, levels: beside(steady, point.levels, design.limit) })
  if held == points { points } else { schedule.without_idle_points(held) }
}

// It's 0 for a color that changes.
fn steady_level(curve: Curve) -> Level {
  if curve.all(level => level == curve[0]) { curve[0] } else { 0 }
}

// The other colors may overshoot their curves, so they're dimmed to what's left of the limit.
fn beside(steady: [Level], levels: [Level], limit: Brightness) -> List<Level> {
  require steady.size == levels.size
  claim result.size == levels.size and result.sum() <= limit
  claim every color, level in steady {
    if level > 0 { result[color] == level }
  }

  changing: List<Level> =
    List.filled_by(levels.size, color => if steady[color] > 0 { 0 } else { levels[color] })
  dimmed = schedule.dim_to_limit(changing, limit - steady.sum())
  List.filled_by(levels.size, color => if steady[color] > 0 {
    steady[color]
  } else {
    dimmed[color]
  })
}
