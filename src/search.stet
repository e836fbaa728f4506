// Fits points to a design, and makes them keep its rules.

import ./design { Design }
import ./moon
import ./route
import ./schedule { Point }
import ./spare
import ./steady
import ./target { Target }
import ./tuner

// The worst error, apart from dimming, that a keeper will put up with to have a moon or a flash.
pub const max_error = 100

// Makes any proposed points into ones that keep the design's rules.
pub fn finish(design: Design, take proposed: List<Point>) -> List<Point> {
  schedule.make_safe(design.curves, design.limit, steady.hold(design, proposed))
}

// Keeps the steady colors lit, and gives spare points to light that's off, in any way that
// `is_allowed`. Points that need neither are left as they are.
pub fn mend(design: Design, points: [Point], is_allowed: fn([Point]) -> Bool) -> List<Point> {
  held = steady.keep_lit(design, points)
  spare.with_lost_light(
    design,
    held,
    lit => is_allowed(lit) and not moon.costs_moons(design, held, lit),
  )
}

pub fn fit(design: Design) -> List<Point> {
  aims = Target.of(design.curves, design.limit)

  // The closer route isn't always the closer one after tuning.
  tuned = route.choose(aims, design.points).map(points => tuner.tune(aims, points, design.points))
  tuned.min_by(points => tuner.worst_error(aims, points)) else panic("there's always a route")
}
