// Proposes a design's points. A moon is too dim to win points by its error alone, so if the search
// loses one, it's run again on the rest of the day with three points set aside for that moon.

import ./audit
import ./day { Level, PointCount }
import ./design { Design }
import ./light { Light, design_without, lost_lights, points_per_light }
import ./moon
import ./route
import ./schedule { Point }
import ./spare
import ./steady
import ./target { Target }
import ./tuner

// The worst error, apart from dimming, that a keeper will put up with to have a moon or a flash.
pub const max_error = 100

// Each choice of moons costs a search, so with more moons than this, only a few choices are tried.
const max_combined_moons = 5

// Points, and how well they play a design.
type Attempt {
  points: List<Point>,
  worst_error: Level,  // apart from dimming
  lost_count: Int,     // of the lights as written, so even one that the limit puts out
  missed_moons: List<Light>,
}

// Returns at most the design's number of points, in order of time.
pub fn propose(design: Design) -> List<Point> {
  plain = fit(design)
  moons = moon.find_all(design.curves, design.limit)
  if moons.is_empty() { return plain }

  var best = Attempt.of(design, moons, plain)
  for chosen in choices(moons, best.missed_moons) {
    if best.keeps_every_moon() { break }
    budget = PointCount.of(design.points - points_per_light * chosen.size) else continue

    var points = fit(Design { ..design_without(design, chosen), points: budget })
    for each in chosen { moon.add(each, design.curves, edit points) }

    attempt = Attempt.of(design, moons, points)
    if attempt.beats(best) { best = attempt }

    // A moon's point can split a fade, which may then round down by another 0.1%. Tuning can win
    // that back, but it may also lose the moon again, so it has to compete.
    if attempt.worst_error > max_error + 1 { continue }
    aims = Target.of(design.curves, design.limit)
    tuned = Attempt.of(design, moons, tuner.tune(aims, points, design.points))
    if tuned.beats(best) { best = tuned }
  }

  best.points
}

// Makes any proposed points into ones that keep the design's rules.
pub fn finish(design: Design, take proposed: List<Point>) -> List<Point> {
  schedule.make_safe(design.curves, design.limit, steady.hold(design, proposed))
}

// Keeps the steady colors lit, and gives spare points to light that's off, in any way that
// `is_allowed`. Points that need neither are left as they are.
pub fn mend(design: Design, points: [Point], is_allowed: fn([Point]) -> Bool) -> List<Point> {
  held = steady.keep_lit(design, points)
  spare.with_lost_light(design, held, lit => is_allowed(lit) and not costs_moons(design, held, lit))
}

// A new point splits a fade, which may then round down past the error that comes with a moon.
fn costs_moons(design: Design, points: [Point], changed: [Point]) -> Bool {
  moons = moon.find_all(design.curves, design.limit)
  not moons.is_empty()
    and Attempt.of(design, moons, points).keeps_every_moon()
    and not Attempt.of(design, moons, changed).keeps_every_moon()
}

// A moon is owed if `pack` plays the rest of the design in three fewer points, within 10% and with
// no light lost. If any is, this returns the schedules that keep every such moon within 10%.
// `usual` is what `propose` made of the design, and `other` is a schedule that might replace it.
pub fn keeping_owed_moons(
  design: Design,
  usual: [Point],
  other: [Point],
  pack: fn(Design) -> List<Point>,
) -> List<List<Point>> {
  moons = moon.find_all(design.curves, design.limit)
  budget = PointCount.of(design.points - points_per_light) else return []
  if moons.size > max_combined_moons { return [] }

  // If a moon is owed, `propose` has found at least this much. Asking saves packing for each one.
  found = Attempt.of(design, moons, usual)
  if not (found.keeps_every_moon() or found.plays_everything()) { return [] }

  var owed = List<Light>(), attempts: List<Attempt> = [Attempt.of(design, moons, other)]
  for each in moons {
    rest = Design { ..design_without(design, [each]), points: budget }
    var points = pack(rest)
    if not Attempt.of(rest, [], points).plays_everything() { continue }

    moon.add(each, design.curves, edit points)
    owed.push(each)
    attempts.push(Attempt.of(design, moons, points))
  }

  if owed.is_empty() { return [] }
  (attempts + [found])
    .filter(attempt => attempt.is_close() and not owed.any(each => attempt.missed_moons.has(each)))
    .map(attempt => attempt.points)
}

fn fit(design: Design) -> List<Point> {
  aims = Target.of(design.curves, design.limit)

  // The closer route isn't always the closer one after tuning.
  tuned = route.choose(aims, design.points).map(points => tuner.tune(aims, points, design.points))
  tuned.min_by(points => tuner.worst_error(aims, points)) else panic("there's always a route")
}

// Which moons to set points aside for, likeliest first.
fn choices(moons: [Light], missed: [Light]) -> List<List<Light>> {
  missed_first = missed + moons.filter(each => not missed.has(each))
  combined = if moons.size <= max_combined_moons { missed_first[..] } else { missed_first[..1] }
  var found: List<List<Light>> = [[]]
  for each in combined { found.append(found.map(chosen => chosen + [each])) }
  found.push_unique(missed)
  found.push_unique(missed_first)
  found.filter(chosen => not chosen.is_empty())
}

fn Attempt.of(design: Design, moons: [Light], take points: List<Point>) -> Attempt {
  played = schedule.play(points)
  Attempt {
    points,
    worst_error: audit.worst_miss(target.dimmed_day(design.curves, design.limit), played).error,
    lost_count: lost_lights(design.curves, played).size,
    missed_moons: moons.filter(each => each.falls_short(design.curves, played)),
  }
}

fn Attempt.is_close(self) -> Bool { @worst_error <= max_error }

fn Attempt.keeps_every_moon(self) -> Bool { @is_close() and @missed_moons.is_empty() }

fn Attempt.plays_everything(self) -> Bool { @is_close() and @lost_count == 0 }

fn Attempt.beats(self, other: Attempt) -> Bool {
  @is_close() and (not other.is_close() or @faults() < other.faults())
}

// Gravest first.
fn Attempt.faults(self) -> (Bool, Int, Int, Int) {
  (not @missed_moons.is_empty(), @lost_count, @missed_moons.size, @worst_error)
}
