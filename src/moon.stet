// Keeps a design's moons. A moon is too dim to win points by its error alone, so if a fit loses
// one, the rest of the day is fitted again with three points set aside for that moon.

import ./audit
import ./day { Brightness, Day, Level, PointCount, after, day_minutes }
import ./design { Design }
import ./light { Light, design_without, lights_in, lost_lights, points_per_light }
import ./schedule { Point }
import ./search { max_error }
import ./target { Target }
import ./tuner

const min_peak = 10
const max_peak = 100

// Each choice of moons costs a search, so with more moons than this, only a few choices are tried.
const max_combined_moons = 5

// A moon is a light that peaks between 1% and 10%, and within the limit, while the other colors are
// dark. Its color may be one that's also used by day.
pub fn find_all(wanted: Day, limit: Brightness) -> List<Light> {
  combined = List.filled_by(day_minutes, minute => audit.combined(wanted, minute))
  lights_in(wanted).filter(light => {
    curve = wanted[light.color]
    is_alone = light.lit.minutes().all(minute => combined[minute] == curve[minute])
    curve.has(0) and is_alone and min_peak <= light.lit.highest_in(curve) <= min(max_peak, limit)
  })
}

// The moon plays at its peak and never above it, so its error is at most 10%. The points have to be
// in order of time, and to keep the lamp dark while the moon is up.
fn add(moon: Light, wanted: Day, edit points: List<Point>) {
  for minute in [after(moon.lit.first, -1), moon.peak_in(wanted), after(moon.lit.last, 1)] {
    schedule.split_at(edit points, minute)
  }

  minutes = moon.lit.minutes()
  for edit point in points {
    if minutes.has(point.minute) { point.levels[moon.color] = wanted[moon.color][point.minute] }
  }
}

// Returns the design's plain fit, unless a fit with points set aside for moons beats it.
pub fn refit_for_moons(design: Design, take plain: List<Point>) -> List<Point> {
  moons = find_all(design.curves, design.limit)
  if moons.is_empty() { return plain }

  var best = Attempt.of(design, moons, plain)
  for chosen in choices(moons, best.missed_moons) {
    if best.keeps_every_moon() { break }
    budget = PointCount.of(design.points - points_per_light * chosen.size) else continue

    var points = search.fit(Design { ..design_without(design, chosen), points: budget })
    for moon in chosen { add(moon, design.curves, edit points) }

    attempt = Attempt.of(design, moons, points)
    if attempt.beats(best) { best = attempt }

    // A moon's point can split a fade, which may then round down by another 0.1%. Tuning can win
    // that back, but it may also lose the moon again, so it has to compete.
    if attempt.worst_error > max_error + 1 { continue }
    aims = Target.of(design.curves, design.limit)
    tuned = Attempt.of(design, moons, tuner.tune(aims, points, design.points))
    if tuned.beats(best) { best = tuned }
  }

  best.points
}

// Which moons to set points aside for, likeliest first.
fn choices(moons: [Light], missed: [Light]) -> List<List<Light>> {
  missed_first = missed + moons.filter(moon => not missed.has(moon))
  combined = if moons.size <= max_combined_moons { missed_first[..] } else { missed_first[..1] }
  var found: List<List<Light>> = [[]]
  for moon in combined { found.append(found.map(chosen => chosen + [moon])) }
  found.push_unique(missed)
  found.push_unique(missed_first)
  found.filter(chosen => not chosen.is_empty())
}

// A moon is owed if `pack` plays the rest of the design in three fewer points, within 10% and with
// no light lost. If any is, this returns the schedules that keep every such moon within 10%.
// `usual` has been through `refit_for_moons`, and `other` is a schedule that might replace it.
pub fn keeping_owed_moons(
  design: Design,
  usual: [Point],
  other: [Point],
  pack: fn(Design) -> List<Point>,
) -> List<List<Point>> {
  moons = find_all(design.curves, design.limit)
  budget = PointCount.of(design.points - points_per_light) else return []
  if moons.size > max_combined_moons { return [] }

  // If a moon is owed, refitting has found at least this much. Asking saves packing for each one.
  found = Attempt.of(design, moons, usual)
  if not (found.keeps_every_moon() or found.plays_everything()) { return [] }

  var owed = List<Light>(), attempts: List<Attempt> = [Attempt.of(design, moons, other)]
  for moon in moons {
    rest = Design { ..design_without(design, [moon]), points: budget }
    var points = pack(rest)
    if not Attempt.of(rest, [], points).plays_everything() { continue }

    add(moon, design.curves, edit points)
    owed.push(moon)
    attempts.push(Attempt.of(design, moons, points))
  }

  if owed.is_empty() { return [] }
  (attempts + [found])
    .filter(attempt => attempt.is_close() and not owed.any(moon => attempt.missed_moons.has(moon)))
    .map(attempt => attempt.points)
}

// Whether points that kept every moon within 10% no longer do once they're changed. A new point
// splits a fade, which may then round down past the error that comes with a moon.
pub fn costs_moons(design: Design, points: [Point], changed: [Point]) -> Bool {
  moons = find_all(design.curves, design.limit)
  not moons.is_empty()
    and Attempt.of(design, moons, points).keeps_every_moon()
    and not Attempt.of(design, moons, changed).keeps_every_moon()
}

// Points, and how well they play a design.
type Attempt {
  points: List<Point>,
  worst_error: Level,  // apart from dimming
  lost_count: Int,     // of the lights as written, so even one that the limit puts out
  missed_moons: List<Light>,
}

fn Attempt.of(design: Design, moons: [Light], take points: List<Point>) -> Attempt {
  played = schedule.play(points)
  Attempt {
    points,
    worst_error: audit.worst_miss(target.dimmed_day(design.curves, design.limit), played).error,
    lost_count: lost_lights(design.curves, played).size,
    missed_moons: moons.filter(moon => moon.falls_short(design.curves, played)),
  }
}

fn Attempt.is_close(self) -> Bool { @worst_error <= max_error }

fn Attempt.keeps_every_moon(self) -> Bool { @is_close() and @missed_moons.is_empty() }

fn Attempt.plays_everything(self) -> Bool { @is_close() and @lost_count == 0 }

fn Attempt.beats(self, other: Attempt) -> Bool {
  @is_close() and (not other.is_close() or @faults() < other.faults())
}

// Gravest first.
fn Attempt.faults(self) -> (Bool, Int, Int, Int) {
  (not @missed_moons.is_empty(), @lost_count, @missed_moons.size, @worst_error)
}
