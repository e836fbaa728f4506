// Keeps a design's flashes from costing the rest of its day. The search goes by the worst error, so
// it gives up a whole day for one bright minute. Its points are therefore compared with those for
// the calm design, which has its flashes dark, and the calm ones are used if they're better.

import ./day { Day, Level, PointCount, day_minutes }
import ./design { Design }
import ./light { Light, design_without, lights_in, lost_though_allowed, points_per_light }
import ./moon
import ./schedule { Point }
import ./search { max_error }
import ./spare { Patch }
import ./target

const max_flash_minutes = 15
const max_dim_peak = 100

fn is_flash(light: Light, written: Day) -> Bool {
  light.lit.minutes().size <= max_flash_minutes
    and light.lit.highest_in(written[light.color]) > max_dim_peak
}

// A design, with its light sorted into flashes and the rest.
type Storm {
  design: read Design,
  dimmed: Day,
  flashes: List<Light>,
  others: List<Light>,
  is_flashing: List<Bool>,           // for each minute
  calm_points: List<Point>? = none,  // what `pack` made of the calm design, once that was needed
}

// What's wrong with a schedule, apart from the flashes.
type Harm {
  worst_error: Level,     // outside the flashes' minutes, and apart from dimming
  is_warned: List<Bool>,  // for each of the other stretches
}

// The calm design's own schedule.
type Baseline { points: List<Point>, harm: Harm }

// Points that do no more harm than the calm design's allow.
type Calmer { points: List<Point>, allowed: Harm }

// Returns at most the design's number of points, in order of time.
pub fn propose(design: Design) -> List<Point> {
  // A moon that's owed comes with a worst error of at most 10%, which a dropped flash would pass.
  // If no schedule keeps both rules, the moon's comes first.
  tamed(design, (storm, usual, calmer) => {
    moonlit = moon.keeping_owed_moons(design, usual, calmer.points, rest => {
      tamed(rest, (_, _, calmer_rest) => calmer_rest.points)
    })

    harmless = moonlit.first_where(points => storm.allows(points, calmer.allowed))
    harmless else moonlit.first() else calmer.points
  })
}

// Packs a design, and asks `choose` what to use whenever its flashes cost too much.
fn tamed(design: Design, choose: fn(Storm, [Point], Calmer) -> List<Point>) -> List<Point> {
  var storm = Storm.of(design), points = pack(design)
  if storm.calmer_than(points) is some(calmer) { points = choose(storm, points, calmer) }

  // Mending comes last, so that it can't sway the choice of a schedule that needs none. But the
  // calm design is mended too, so the two have to be compared again.
  mended = mend(design, points)
  calmer = storm.calmer_once_mended(points, mended) else return mended
  choose(storm, mended, calmer)
}

// Returns none if the usual points' flashes cost the rest of the day no more than they may.
fn Storm.calmer_than(edit self, usual: [Point]) -> Calmer? {
  calm = try @calm_if_better(usual, (_, points) => points)
  var points = @with_lent_points(calm, (_, stormy) => stormy)

  // New points can leave an old one idle, which may make room for more.
  missed = spare.most_missed_first(@design, @others + @flashes)
  while @spend_spare_points(edit points, missed, calm.allowed()) {}
  Calmer { points, allowed: calm.allowed() }
}

// The same for mended points. Flashes are only dropped if nothing milder will do.
fn Storm.calmer_once_mended(edit self, unmended: [Point], mended: [Point]) -> Calmer? {
  calm = try @calm_if_better(mended, mend)
  allowed = calm.allowed()
  var points = @mended_within(unmended, allowed)
  if not @allows(points, allowed) and @pack_with_room_for_lost_light(mended) is some(roomy) {
    points = @mended_within(roomy, allowed)
  }

  if not @allows(points, allowed) {
    points = @mended_within(@with_lent_points(calm, mend), allowed)
  }

  Calmer { points, allowed }
}

fn Storm.mended_within(self, points: [Point], allowed: Harm) -> List<Point> {
  search.mend(@design, points, lit => @allows(lit, allowed))
}

// Packs the design again, with the flashes that these points play, and with points set aside for
// the other light that they leave off. Returns none if there's no such light, or too much.
fn Storm.pack_with_room_for_lost_light(self, points: [Point]) -> List<Point>? {
  lost = lost_though_allowed(@design.curves, @dimmed, schedule.play(points))
  dropped = lost.filter(light => is_flash(light, @design.curves))
  if dropped.size == lost.size { return none }

  budget = try PointCount.of(@design.points - points_per_light * (lost.size - dropped.size))
  pack(Design { ..design_without(@design, dropped), points: budget })
}

// The calm design's schedule after `finish`, unless these points do no more harm than it allows.
fn Storm.calm_if_better(
  edit self,
  stormy: [Point],
  finish: fn(Design, [Point]) -> List<Point>,
) -> Baseline? {
  if @flashes.is_empty() { return none }

  // This much is allowed however well the calm design does, which saves packing it.
  harm = @harm_of(stormy, @dimmed)
  if harm.worst_error <= max_error and not harm.is_warned.has(true) { return none }

  calm_design = design_without(@design, @flashes)
  packed = @calm_points.take() else pack(calm_design)
  points = finish(calm_design, packed)
  @calm_points = packed

  calm_dimmed = target.dimmed_day(calm_design.curves, @design.limit)
  calm = Baseline { harm: @harm_of(points, calm_dimmed), points }
  if harm.is_within(calm.allowed()) { none } else { calm }
}

fn Baseline.allowed(self) -> Harm {
  Harm { ..@harm, worst_error: max(@harm.worst_error, max_error) }
}

fn pack(design: Design) -> List<Point> {
  search.finish(design, moon.refit_for_moons(design, search.fit(design)))
}

fn mend(design: Design, points: [Point]) -> List<Point> { search.mend(design, points, _ => true) }

fn Storm.of(design: Design) -> Storm {
  var flashes = List<Light>(), others = List<Light>(), is_flashing = List.filled(day_minutes, false)
  for light in lights_in(design.curves) {
    if is_flash(light, design.curves) {
      flashes.push(light)
      for minute in light.lit.minutes() { is_flashing[minute] = true }
    } else {
      others.push(light)
    }
  }

  dimmed = target.dimmed_day(design.curves, design.limit)
  Storm { design, dimmed, flashes, others, is_flashing }
}

// `dimmed` is the dimmed design that the points are for, since a flash can dim the other colors.
fn Storm.harm_of(self, points: [Point], dimmed: Day) -> Harm {
  played = schedule.play(points)
  var worst_error = 0
  for color, curve in played {
    for minute, level in curve {
      if not @is_flashing[minute] {
        worst_error = max(worst_error, (level - dimmed[color][minute]).abs())
      }
    }
  }

  is_warned = @others.map(light => light.falls_short(dimmed, played))
  Harm { worst_error, is_warned }
}

fn Storm.allows(self, points: [Point], allowed: Harm) -> Bool {
  @harm_of(points, @dimmed).is_within(allowed)
}

fn Harm.is_within(self, allowed: Harm) -> Bool {
  for index, is_warned in @is_warned {
    if is_warned and not allowed.is_warned[index] { return false }
  }

  @worst_error <= allowed.worst_error
}

// A curved day uses every point that it's given, so none would ever be spare for a flash. This
// packs the design with as many of its most missed flashes as play well and do no more harm than is
// allowed. Each try is a search, so it doubles their number until that fails, and then bisects.
fn Storm.with_lent_points(
  self,
  calm: Baseline,
  finish: fn(Design, [Point]) -> List<Point>,
) -> List<Point> {
  // An exact day lends the flashes no points, and one that's already far out has none to lend.
  if calm.harm.worst_error > max_error { return calm.points }
  allowed = if calm.harm.worst_error == 0 { calm.harm } else { calm.allowed() }

  flashes = spare.most_missed_first(@design, @flashes)
  var best = calm.points, kept = 0, too_many = flashes.size
  while kept + 1 < too_many {
    count = min(2 * kept + 1, (kept + too_many) / 2)
    stormy = design_without(@design, flashes[count..])
    points = finish(stormy, pack(stormy))
    played = schedule.play(points)
    are_kept = not flashes[..count].any(flash => flash.falls_short(@dimmed, played))
    if are_kept and @allows(points, allowed) {
      (best, kept) = (points, count)
    } else {
      too_many = count
    }
  }

  best
}

// Turns on the first of these lights that fit in the spare points and do no more harm than is
// allowed. Returns false if there are none.
fn Storm.spend_spare_points(
  self,
  edit points: List<Point>,
  lights: [Light],
  allowed: Harm,
) -> Bool {
  patches = lights.map(light => Patch.peaked(light, @dimmed))
  points = spare.patched(@design, @dimmed, points, patches, lit => {
    if @allows(lit, allowed) { lit } else { none }
  }) else return false

  true
}
