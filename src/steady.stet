// A color with one level all day needs no points of its own, so it's played at just that level.

import ./day { day_minutes }
import ./design { Design }
import ./schedule { Point }

// If the design is never over its limit, every point has each steady light at its level. A fade
// between two such points stays there. A color that's steadily dark is a matter of darkness.
pub spec fn is_held(design: Design, points: [Point]) -> Bool {
  if every minute in 0..day_minutes { design.curves.sum(curve => curve[minute]) <= design.limit } {
    every color, curve in design.curves {
      if curve[0] > 0 and every level in curve { level == curve[0] } {
        every point in points { point.levels.get(color) == curve[0] }
      }
    }
  }
}
