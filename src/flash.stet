// Keeps a design's flashes from costing the rest of its day. A fit goes by the worst error, so
// it gives up a whole day for one bright minute. Its points are therefore compared with those for
// the calm design, which has its flashes dark, and the calm ones are used if they're better.

import ./day { Day, Level, PointCount, day_minutes }
import ./design { Design }
import ./light { Light, design_without, lights_in, lost_though_allowed, points_per_light }
import ./schedule { Point }
import ./search { max_error }
import ./spare { Patch }
import ./target

const max_flash_minutes = 15
const max_dim_peak = 100

fn is_flash(light: Light, written: Day) -> Bool {
  light.lit.minutes().size <= max_flash_minutes
    and light.lit.highest_in(written[light.color]) > max_dim_peak
}

// A design, with its light sorted into flashes and the rest.
pub type Storm {
  pub readonly design: read Design,
  dimmed: Day,
  flashes: List<Light>,
  others: List<Light>,
  is_flashing: List<Bool>,          // for each minute
  calm_draft: List<Point>? = none,  // the calm design's draft, once that was needed
}

// What's wrong with a schedule, apart from the flashes.
pub type Harm {
  worst_error: Level,       // outside the flashes' minutes, and apart from dimming
  falls_short: List<Bool>,  // whether each other light stays off, or below half its peak
}

// The calm design's own schedule.
type Baseline { points: List<Point>, harm: Harm }

// Points that do no more harm than the calm design's allow.
pub data Calmer { points: List<Point>, allowed: Harm }

// How far the search has taken the points that are being judged. A schedule that they're compared
// with is taken just as far.
type Progress = drafted | mended

fn Progress.applied_to(self, design: Design, draft: [Point]) -> List<Point> {
  match self {
    :drafted => draft
    :mended => search.mend(design, draft, _ => true)
  }
}

// Returns none if a draft's flashes cost the rest of the day no more than they may.
pub fn Storm.calmer_than_draft(edit self, draft: [Point]) -> Calmer? {
  calm = try @calm_if_better(draft, :drafted)
  var points = @with_lent_points(calm, :drafted)

  // New points can leave an old one idle, which may make room for more.
  missed = spare.most_missed_first(@design, @others + @flashes)
  while @spend_spare_points(edit points, missed, calm.allowed()) {}
  Calmer { points, allowed: calm.allowed() }
}

// The same for mended points. Flashes are only dropped if nothing milder will do.
pub fn Storm.calmer_than_mended(edit self, unmended: [Point], mended: [Point]) -> Calmer? {
  calm = try @calm_if_better(mended, :mended)
  allowed = calm.allowed()
  var points = @mended_within(unmended, allowed)
  if not @allows(points, allowed) and @draft_with_room_for_lost_light(mended) is some(roomy) {
    points = @mended_within(roomy, allowed)
  }

  if not @allows(points, allowed) {
    points = @mended_within(@with_lent_points(calm, :mended), allowed)
  }

  Calmer { points, allowed }
}

fn Storm.mended_within(self, points: [Point], allowed: Harm) -> List<Point> {
  search.mend(@design, points, lit => @allows(lit, allowed))
}

// Drafts the design again, with the flashes that these points play, and with points set aside for
// the other light that they leave off. Returns none if there's no such light, or too much.
fn Storm.draft_with_room_for_lost_light(self, points: [Point]) -> List<Point>? {
  lost = lost_though_allowed(@design.curves, @dimmed, schedule.play(points))
  dropped = lost.filter(light => is_flash(light, @design.curves))
  if dropped.size == lost.size { return none }

  budget = try PointCount.of(@design.points - points_per_light * (lost.size - dropped.size))
  search.draft(Design { ..design_without(@design, dropped), points: budget })
}

// The calm design's schedule, unless these points do no more harm than it allows.
fn Storm.calm_if_better(edit self, stormy: [Point], progress: Progress) -> Baseline? {
  if @flashes.is_empty() { return none }

  // This much is allowed however well the calm design does, which saves drafting it.
  harm = @harm_of(stormy, @dimmed)
  if harm.worst_error <= max_error and not harm.falls_short.has(true) { return none }

  calm_design = design_without(@design, @flashes)
  draft = @calm_draft.take() else search.draft(calm_design)
  points = progress.applied_to(calm_design, draft)
  @calm_draft = draft

  calm_dimmed = target.dimmed_day(calm_design.curves, @design.limit)
  calm = Baseline { harm: @harm_of(points, calm_dimmed), points }
  if harm.is_within(calm.allowed()) { none } else { calm }
}

fn Baseline.allowed(self) -> Harm {
  Harm { ..@harm, worst_error: max(@harm.worst_error, max_error) }
}

pub fn Storm.of(design: Design) -> Storm {
  var flashes = List<Light>(), others = List<Light>(), is_flashing = List.filled(day_minutes, false)
  for light in lights_in(design.curves) {
    if is_flash(light, design.curves) {
      flashes.push(light)
      for minute in light.lit.minutes() { is_flashing[minute] = true }
    } else {
      others.push(light)
    }
  }

  dimmed = target.dimmed_day(design.curves, design.limit)
  Storm { design, dimmed, flashes, others, is_flashing }
}

// `dimmed` is the dimmed design that the points are for, since a flash can dim the other colors.
fn Storm.harm_of(self, points: [Point], dimmed: Day) -> Harm {
  played = schedule.play(points)
  var worst_error = 0
  for color, curve in played {
    for minute, level in curve {
      if not @is_flashing[minute] {
        worst_error = max(worst_error, (level - dimmed[color][minute]).abs())
      }
    }
  }

  falls_short = @others.map(light => light.falls_short(dimmed, played))
  Harm { worst_error, falls_short }
}

pub fn Storm.allows(self, points: [Point], allowed: Harm) -> Bool {
  @harm_of(points, @dimmed).is_within(allowed)
}

fn Harm.is_within(self, allowed: Harm) -> Bool {
  for index, falls_short in @falls_short {
    if falls_short and not allowed.falls_short[index] { return false }
  }

  @worst_error <= allowed.worst_error
}

// A curved day uses every point that it's given, so none would ever be spare for a flash. This
// drafts the design with as many of its most missed flashes as play well and do no more harm than
// is allowed. Each try is a search, so it doubles their number until that fails, and then bisects.
fn Storm.with_lent_points(self, calm: Baseline, progress: Progress) -> List<Point> {
  // An exact day lends the flashes no points, and one that's already far out has none to lend.
  if calm.harm.worst_error > max_error { return calm.points }
  allowed = if calm.harm.worst_error == 0 { calm.harm } else { calm.allowed() }

  flashes = spare.most_missed_first(@design, @flashes)
  var best = calm.points, kept = 0, too_many = flashes.size
  while kept + 1 < too_many {
    count = min(2 * kept + 1, (kept + too_many) / 2)
    stormy = design_without(@design, flashes[count..])
    points = progress.applied_to(stormy, search.draft(stormy))
    played = schedule.play(points)
    are_kept = not flashes[..count].any(flash => flash.falls_short(@dimmed, played))
    if are_kept and @allows(points, allowed) {
      (best, kept) = (points, count)
    } else {
      too_many = count
    }
  }

  best
}

// Turns on the first of these lights that fit in the spare points and do no more harm than is
// allowed. Returns false if there are none.
fn Storm.spend_spare_points(
  self,
  edit points: List<Point>,
  lights: [Light],
  allowed: Harm,
) -> Bool {
  patches = lights.map(light => Patch.peaked(light, @dimmed))
  points = spare.patched(@design, @dimmed, points, patches, lit => {
    if @allows(lit, allowed) { lit } else { none }
  }) else return false

  true
}
