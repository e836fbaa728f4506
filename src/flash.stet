// Keeps a design's flashes from costing the rest of its day. The search goes by the worst error, so
// it gives up a whole day for one bright minute. Its points are therefore compared with those for
// the calm design, which has its flashes dark, and the calm ones are used if they're better.

import ./audit { Stretch }
import ./day { Day, Level, Minute, after, day_minutes }
import ./design { Design }
import ./schedule { Point }
import ./search { max_error }
import ./target { Target }
import ./tuner

const max_flash_minutes = 15
const max_dim_peak = 100

// A stretch of one color's light.
type Light { color: Size, lit: Stretch }

fn Light.is_flash(self, wanted: Day) -> Bool {
  @lit.minutes().size <= max_flash_minutes and @lit.highest_in(wanted[@color]) > max_dim_peak
}

fn Light.falls_short(self, dimmed: Day, played: Day) -> Bool {
  @lit.falls_short(dimmed[@color], played[@color])
}

// A design, with its light sorted into flashes and the rest.
type Storm {
  design: read Design,
  dimmed: Day,
  flashes: List<Light>,
  others: List<Light>,
  is_flashing: List<Bool>,  // for each minute
}

// What's wrong with a schedule, apart from the flashes.
type Harm {
  worst_error: Level,     // outside the flashes' minutes, and apart from dimming
  is_warned: List<Bool>,  // for each of the other stretches
}

// Points that do no more harm than the calm design's allow.
type Calmer { points: List<Point>, allowed: Harm }

// Returns at most the design's number of points, in order of time.
pub fn propose(design: Design) -> List<Point> {
  usual = pack(design)
  storm = Storm.of(design)
  calmer = storm.calmer_than(usual) else return usual

  // A moon that's owed comes with a worst error of at most 10%, which a dropped flash would pass.
  // If no schedule keeps both rules, the moon's comes first.
  moonlit = search.keeping_owed_moons(design, usual, calmer.points, rest => {
    points = pack(rest)
    Storm.of(rest).calmer_than(points)?.points else points
  })

  harmless =
    moonlit.first_where(points => storm.harm_of(points, storm.dimmed).is_within(calmer.allowed))
  harmless else moonlit.first() else calmer.points
}

// Returns none if the usual points' flashes cost the rest of the day no more than they may.
fn Storm.calmer_than(self, usual: [Point]) -> Calmer? {
  if @flashes.is_empty() { return none }

  // This much is allowed however well the calm design does, which saves packing it.
  harm = @harm_of(usual, @dimmed)
  if harm.worst_error <= max_error and not harm.is_warned.has(true) { return none }

  calm_design = without(@design, @flashes)
  var points = pack(calm_design)
  calm = @harm_of(points, target.dimmed_day(calm_design.curves, @design.limit))
  allowed = Harm { ..calm, worst_error: max(calm.worst_error, max_error) }
  if harm.is_within(allowed) { return none }

  // An exact day lends the flashes no points, and one that's already far out has none to lend.
  if calm.worst_error <= max_error {
    lent = if calm.worst_error == 0 { calm } else { allowed }
    if @pack_with_some_flashes(lent) is some(stormy) { points = stormy }
  }

  // New points can leave an old one idle, which may make room for more.
  missed = @most_missed_first(@others + @flashes)
  while @spend_spare_points(edit points, missed, allowed) {}
  Calmer { points, allowed }
}

fn pack(design: Design) -> List<Point> { search.finish(design, search.propose(design)) }

fn without(design: Design, flashes: [Light]) -> Design {
  var curves = copy design.curves
  for flash in flashes {
    for minute in flash.lit.minutes() { curves[flash.color][minute] = 0 }
  }

  Design { ..design, curves }
}

fn Storm.of(design: Design) -> Storm {
  var flashes = List<Light>(), others = List<Light>(), is_flashing = List.filled(day_minutes, false)
  for color, curve in design.curves {
    for lit in audit.lit_stretches(curve) {
      light = Light { color, lit }
      if light.is_flash(design.curves) {
        flashes.push(light)
        for minute in lit.minutes() { is_flashing[minute] = true }
      } else {
        others.push(light)
      }
    }
  }

  dimmed = target.dimmed_day(design.curves, design.limit)
  Storm { design, dimmed, flashes, others, is_flashing }
}

// `dimmed` is the dimmed design that the points are for, since a flash can dim the other colors.
fn Storm.harm_of(self, points: [Point], dimmed: Day) -> Harm {
  played = schedule.play(points)
  var worst_error = 0
  for color, curve in played {
    for minute, level in curve {
      if not @is_flashing[minute] {
        worst_error = max(worst_error, (level - dimmed[color][minute]).abs())
      }
    }
  }

  is_warned = @others.map(light => light.falls_short(dimmed, played))
  Harm { worst_error, is_warned }
}

fn Harm.is_within(self, allowed: Harm) -> Bool {
  for index, is_warned in @is_warned {
    if is_warned and not allowed.is_warned[index] { return false }
  }

  @worst_error <= allowed.worst_error
}

fn Storm.most_missed_first(self, lights: [Light]) -> List<Light> {
  aims = Target.of(@design.curves, @design.limit).colors
  costs = lights.map(light => (tuner.cost_of_losing(aims[light.color], light.lit), light))
  costs.sorted_by(((cost, _)) => -cost).map(((_, light)) => light)
}

// A curved day uses every point that it's given, so none would ever be spare for a flash. This
// packs the design with as many of its most missed flashes as play well and do no more harm than is
// allowed. Each try is a search, so it doubles their number until that fails, and then bisects.
fn Storm.pack_with_some_flashes(self, allowed: Harm) -> List<Point>? {
  flashes = @most_missed_first(@flashes)
  var best: List<Point>? = none, kept = 0, too_many = flashes.size
  while kept + 1 < too_many {
    count = min(2 * kept + 1, (kept + too_many) / 2)
    points = pack(without(@design, flashes[count..]))
    played = schedule.play(points)
    are_kept = not flashes[..count].any(flash => flash.falls_short(@dimmed, played))
    if are_kept and @harm_of(points, @dimmed).is_within(allowed) {
      (best, kept) = (points, count)
    } else {
      too_many = count
    }
  }

  best
}

// Turns on the first of these lights that fit in the spare points and do no more harm than is
// allowed. Returns false if there are none.
fn Storm.spend_spare_points(
  self,
  edit points: List<Point>,
  lights: [Light],
  allowed: Harm,
) -> Bool {
  lit = @with_lights(points, lights) else return false
  if @harm_of(lit, @dimmed).is_within(allowed) {
    points = lit
    return true
  }

  // Judging each light by itself would take a playback for each, and there may be thousands.
  half = lights.size / 2
  half > 0
    and (@spend_spare_points(edit points, lights[..half], allowed)
      or @spend_spare_points(edit points, lights[half..], allowed))
}

// Gives each light that's off a point on either side and one at its peak, for as long as they fit.
// Returns none if none does. Nothing is tuned, since that would bend the day towards a flash.
fn Storm.with_lights(self, points: [Point], lights: [Light]) -> List<Point>? {
  played = schedule.play(points)
  var minutes = Set.of(points.map(point => point.minute)), chosen = List<Light>()
  for light in lights {
    (lit, dimmed) = (light.lit, @dimmed[light.color])
    if lit.highest_in(played[light.color]) > 0 or lit.highest_in(dimmed) == 0 { continue }

    needed = [after(lit.first, -1), lit.peak_in(dimmed), after(lit.last, 1)]
    if minutes.size + needed.count(minute => not minutes.has(minute)) <= @design.points {
      minutes.extend(needed)
      chosen.push(light)
    }
  }

  if chosen.is_empty() { return none }

  var levels: Day = copy played
  for light in chosen {
    for minute in light.lit.minutes() { levels[light.color][minute] = @dimmed[light.color][minute] }
  }

  schedule.without_idle_points(minutes.keys().sorted().map(minute => @point_at(levels, minute)))
}

// To make room under the limit, colors are lowered to the dimmed design. None is ever raised, which
// could light its darkness.
fn Storm.point_at(self, levels: Day, minute: Minute) -> Point {
  is_over = audit.combined(levels, minute) > @design.limit
  Point {
    minute,
    levels: List.filled_by(levels.size, color => {
      if is_over {
        min(levels[color][minute], @dimmed[color][minute])
      } else {
        levels[color][minute]
      }
    }),
  }
}
