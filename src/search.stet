// Chooses a design's points, in seven stages. The first three make a draft.
//
// 1. Fit the points to the dimmed design. That goes by the error alone, and the other stages put
//    right what it overlooks.
// 2. Fit again for moons that were lost. That starts afresh, so it comes before any repairs.
// 3. Secure the steady colors, the darkness and the limit, so that a draft is judged as it would be
//    played.
// 4. Drop the flashes that cost the rest of the day too much. That compares the draft with drafts
//    of the design that have fewer flashes, so each of those goes through stages 1 to 3 as well.
// 5. Mend the points: keep the steady colors lit, and give spare points to light that's off. This
//    comes after stage 4, so that it can't sway the choice of a schedule that needs no mending.
// 6. Judge the flashes again, since mending also improves the design that has none.
// 7. Secure the points and keep the steady colors lit once more, for the proofs.

import ./design { Design }
import ./flash { Calmer, Storm }
import ./moon
import ./route
import ./schedule { Point }
import ./spare
import ./steady
import ./target { Target }
import ./tuner

// The worst error, apart from dimming, that a keeper will put up with to have a moon or a flash.
pub const max_error = 100

// Returns at most the design's number of points, in order of time.
pub fn choose_points(design: Design) -> List<Point> {
  claim schedule.is_safe(design.curves, design.limit, result)
  claim steady.is_held(design, result)
  claim if schedule.play(result) returns played {
    steady.stays_lit(design, target.dimmed_day(design.curves, design.limit), played)
  }

  proposed = propose(design, minds_owed_moons: true)

  // Stage 7. Stages 3 and 5 made these calls too, but nothing is proved of what came after them.
  // Making them again, last of all, lets the claims above hold whatever the other stages do.
  steady.keep_lit(design, secure(design, proposed))
}

// Stages 1 to 6.
fn propose(design: Design, minds_owed_moons: Bool) -> List<Point> {
  var storm = Storm.of(design), points = draft(design)
  if storm.calmer_than_draft(points) is some(calmer) {
    points = calmer_or_moonlit(storm, points, calmer, minds_owed_moons)
  }

  mended = mend(design, points, _ => true)
  calmer = storm.calmer_than_mended(points, mended) else return mended
  calmer_or_moonlit(storm, mended, calmer, minds_owed_moons)
}

// Stages 1 to 3.
pub fn draft(design: Design) -> List<Point> {
  fitted = fit(design)
  moonlit = moon.refit_for_moons(design, fitted)
  secure(design, moonlit)
}

// Stage 1.
pub fn fit(design: Design) -> List<Point> {
  aims = Target.of(design.curves, design.limit)

  // The closer route isn't always the closer one after tuning.
  tuned = route.choose(aims, design.points).map(points => tuner.tune(aims, points, design.points))
  tuned.min_by(points => tuner.worst_error(aims, points)) else panic("there's always a route")
}

// Stage 3. It only holds the steady colors if the design is never over its limit. Otherwise that's
// left to `steady.keep_lit`.
fn secure(design: Design, take points: List<Point>) -> List<Point> {
  schedule.make_safe(design.curves, design.limit, steady.hold(design, points))
}

// Stage 5. Spare points are only spent in a way that `is_allowed`, and points that need no mending
// are left as they are. Turning a light on can put a steady color out, so spare.stet calls
// `steady.keep_lit` again for each change that it tries.
pub fn mend(design: Design, points: [Point], is_allowed: fn([Point]) -> Bool) -> List<Point> {
  held = steady.keep_lit(design, points)
  spare.with_lost_light(design, held, lit => {
    is_allowed(lit) and not moon.costs_moons(design, held, lit)
  })
}

// The end of stages 4 and 6. A moon that's owed comes with a worst error of at most 10%, which a
// dropped flash would pass. If no schedule keeps both rules, the moon's comes first.
fn calmer_or_moonlit(
  storm: Storm,
  usual: [Point],
  calmer: Calmer,
  minds_owed_moons: Bool,
) -> List<Point> {
  if not minds_owed_moons { return calmer.points }

  // Each moon's day is packed without asking what its other moons are owed, which would take a
  // search for every order of the moons.
  moonlit = moon.keeping_owed_moons(storm.design, usual, calmer.points, rest => {
    propose(rest, minds_owed_moons: false)
  })

  harmless = moonlit.first_where(points => storm.allows(points, calmer.allowed))
  harmless else moonlit.first() else calmer.points
}
