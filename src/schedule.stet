// The points that the controller stores, and the rules that they have to keep.

import ./day { Brightness, Curve, Day, Level, Minute, after, day_minutes, fade, span_between }

pub data Point { minute: Minute, levels: List<Level> }

// The last point fades into the first, so that the day joins up across midnight.
pub fn next_index(index: Size, count: Size) -> Size {
  claim if index < count { result == (index + 1) % count }

  if index + 1 == count { 0 } else { index + 1 }
}

pub fn previous_index(index: Size, count: Size) -> Size {
  require count > 0

  if index == 0 { count - 1 } else { index - 1 }
}

// The levels that points in order of time play in one minute.
pub fn point_at(points: [Point], minute: Minute) -> Point {
  index = previous_index(points.partition_point(point => point.minute <= minute), points.size)
  point_in_fade(points, index, minute)
}

// The levels that are played in a minute of the fade that starts at points[index].
pub fn point_in_fade(points: [Point], index: Size, minute: Minute) -> Point {
  from = points[index]
  to = points[next_index(index, points.size)]
  span = span_between(from.minute, to.minute)
  levels = List.filled_by(from.levels.size, color => {
    fade(from.levels[color], to.levels[color], span, after(minute, -from.minute))
  })

  Point { minute, levels }
}

// Makes sure that points in order of time have one at this minute, on the fade that it splits.
pub fn split_at(edit points: List<Point>, minute: Minute) {
  if points.any(point => point.minute == minute) { return }
  point = point_at(points, minute)
  points.insert(points.count(other => other.minute < minute), point)
}

// Whether the day would play just the same without this point.
pub fn is_idle(points: [Point], index: Size) -> Bool {
  if points.size == 1 { return false }

  (from, middle) = (points[previous_index(index, points.size)], points[index])
  to = points[next_index(index, points.size)]
  first = span_between(from.minute, middle.minute)
  second = span_between(middle.minute, to.minute)
  for color, level in middle.levels {
    for elapsed in 0..first + second {
      played = if elapsed < first {
        fade(from.levels[color], level, first, elapsed)
      } else {
        fade(level, to.levels[color], second, elapsed - first)
      }

      without = fade(from.levels[color], to.levels[color], first + second, elapsed)
      if played != without { return false }
    }
  }

  true
}

pub fn without_idle_points(take points: List<Point>) -> List<Point> {
  claim every point in result { (old points).has(point) }

  for index in 0..points.size {
    if is_idle(points, index) {
      points.remove(index)
      return without_idle_points(points)
    }
  }

  points
}

// The day that points in order of time are meant to play.
pub fn play(points: [Point]) -> Day {
  // No color goes below all of its points, or above them.
  claim result.size == points[0].levels.size and every color, curve in result {
    every level in curve {
      (any point in points { level_of(point, color) <= level })
        and any point in points { level <= level_of(point, color) }
    }
  }

  minutes = List.filled_by(day_minutes, minute => point_at(points, minute))
  List.filled_by(points[0].levels.size, color => minutes.map(point => point.levels[color]))
}

// Dims all the colors in proportion if they add up to more than the limit, which keeps their mix.
pub fn dim_to_limit(levels: [Level], limit: Brightness) -> List<Level> {
  claim result.size == levels.size and result.sum() <= limit
  claim if levels.sum() <= limit { result == levels }
  claim every color, level in levels { result[color] <= level }

  total = levels.sum()
  if total <= limit { return levels }

  var dimmed = List<Level>()
  for color, level in levels {
    invariant dimmed.sum() * total <= levels[..color].sum() * limit

    dimmed.push(level * limit / total)
  }

  dimmed
}

spec fn level_of(point: Point, color: Int) -> Int { point.levels.get(color) else 0 }

// What the controller plays for one color, `elapsed` minutes into a fade.
spec fn faded(from: Point, to: Point, color: Int, elapsed: Int) -> Int {
  span = span_between(from.minute, to.minute)
  (level_of(from, color) * (span - elapsed) + level_of(to, color) * elapsed) / span
}

spec fn keeps_color_dark(wanted: Curve, color: Int, from: Point, to: Point) -> Bool {
  every elapsed in 0..span_between(from.minute, to.minute) {
    if wanted[after(from.minute, elapsed)] == 0 { faded(from, to, color, elapsed) == 0 }
  }
}

spec fn keeps_darkness(wanted: Day, from: Point, to: Point) -> Bool {
  every color, curve in wanted { keeps_color_dark(curve, color, from, to) }
}

spec fn keeps_limit(limit: Int, from: Point, to: Point) -> Bool {
  every elapsed in 0..span_between(from.minute, to.minute) {
    range_list(0, from.levels.size).sum(color => faded(from, to, color, elapsed)) <= limit
  }
}

// No fade lights a dark minute or passes the limit, including the one across midnight.
pub spec fn is_safe(wanted: Day, limit: Int, points: [Point]) -> Bool {
  every index, point in points {
    next = points[if index + 1 < points.size { index + 1 } else { 0 }]
    keeps_darkness(wanted, point, next) and keeps_limit(limit, point, next)
  }
}

// Rounding down is what makes it enough to keep the limit at the points. If the controller rounded
// to the nearest level, colors that cross over could pass the limit together.
proof fn limit_holds_between(limit: Int, from: Point, to: Point) {
  require from.levels.size == to.levels.size, from.levels.sum() <= limit, to.levels.sum() <= limit
  claim keeps_limit(limit, from, to)

  prove every elapsed in 0..span_between(from.minute, to.minute) {
    range_list(0, from.levels.size).sum(color => faded(from, to, color, elapsed)) <= limit
  } by {
    sum_of_fades(from, to, elapsed, from.levels.size)
  }
}

// The first few colors' fades add up to no more than a fade between their totals.
proof fn sum_of_fades(from: Point, to: Point, elapsed: Int, colors: Int) {
  require 0 <= colors <= from.levels.size, from.levels.size == to.levels.size
  require 0 <= elapsed <= span_between(from.minute, to.minute)

  spec span = span_between(from.minute, to.minute)
  claim range_list(0, colors).sum(color => faded(from, to, color, elapsed)) * span
    <= from.levels[..colors].sum() * (span - elapsed) + to.levels[..colors].sum() * elapsed

  if colors > 0 { sum_of_fades(from, to, elapsed, colors - 1) }
}

// A fade stays dark if it's off at both ends, or is a dimmer copy of one that stays dark.
proof fn dimmer_stays_dark(
  wanted: Curve,
  color: Int,
  from: Point,
  to: Point,
  dimmer_from: Point,
  dimmer_to: Point,
) {
  require dimmer_from.minute == from.minute, dimmer_to.minute == to.minute
  require level_of(dimmer_from, color) <= level_of(from, color)
  require level_of(dimmer_to, color) <= level_of(to, color)
  require keeps_color_dark(wanted, color, from, to)
    or level_of(dimmer_from, color) + level_of(dimmer_to, color) == 0
  claim keeps_color_dark(wanted, color, dimmer_from, dimmer_to)
}

// Lowers the levels of any points that a search proposes, until no fade lights a dark minute or
// passes the limit. A color that would leak is turned off at both ends of that fade.
pub fn make_safe(wanted: Day, limit: Brightness, proposed: [Point]) -> List<Point> {
  require every point in proposed { point.levels.size == wanted.size }

  claim result.size == proposed.size
  claim every index, point in result {
    point.minute == proposed[index].minute and point.levels.size == wanted.size
  }

  claim is_safe(wanted, limit, result)

  // It doesn't get there by turning everything off: points that keep the rules are left alone.
  claim if every index, point in proposed {
    point.levels.sum() <= limit
      and keeps_darkness(wanted, point, proposed[next_index(index, proposed.size)])
  } {
    result == proposed
  }

  // Nor does it touch a color that's never dark, in a point that's within the limit.
  claim every index, point in proposed {
    every color, curve in wanted {
      if point.levels.sum() <= limit and not curve.has(0) {
        result[index].levels.get(color) == point.levels[color]
      }
    }
  }

  dimmed = proposed.map(point => Point { ..point, levels: dim_to_limit(point.levels, limit) })
  safe = List.filled_by(dimmed.size, index => {
    previous = dimmed[previous_index(index, dimmed.size)]
    without_leaks(wanted, previous, dimmed[index], dimmed[next_index(index, dimmed.size)])
  })

  prove every index in 0..safe.size {
    keeps_limit(limit, safe[index], safe[next_index(index, safe.size)])
  } by {
    limit_holds_between(limit, safe[index], safe[next_index(index, safe.size)])
  }

  prove every index in 0..safe.size {
    keeps_darkness(wanted, safe[index], safe[next_index(index, safe.size)])
  } by {
    spec next = next_index(index, safe.size)
    prove every color in 0..wanted.size {
      keeps_color_dark(wanted[color], color, safe[index], safe[next])
    } by {
      dimmer_stays_dark(wanted[color], color, dimmed[index], dimmed[next], safe[index], safe[next])
    }
  }

  safe
}

fn without_leaks(wanted: Day, previous: Point, point: Point, next: Point) -> Point {
  claim result.minute == point.minute and result.levels.size == point.levels.size
  claim result.levels.sum() <= point.levels.sum()
  claim every color, level in result.levels {
    stays_on = keeps_color_dark(wanted[color], color, previous, point)
      and keeps_color_dark(wanted[color], color, point, next)
    level == if stays_on { point.levels[color] } else { 0 }
  }

  var levels = List<Level>()
  for color, level in point.levels {
    must_be_off =
      leaks(wanted[color], color, previous, point) or leaks(wanted[color], color, point, next)
    levels.push(if must_be_off { 0 } else { level })
  }

  Point { minute: point.minute, levels }
}

fn leaks(wanted: Curve, color: Size, from: Point, to: Point) -> Bool {
  claim result == not keeps_color_dark(wanted, color, from, to)

  span = span_between(from.minute, to.minute)
  for elapsed in 0..span {
    is_lit = fade(from.levels[color], to.levels[color], span, elapsed) > 0
    if is_lit and wanted[after(from.minute, elapsed)] == 0 { return true }
  }

  false
}

// Whether a playback is exactly the fades between these points, including the one across midnight.
pub fn is_played_by(points: [Point], played: Day) -> Bool {
  require every point in points { point.levels.size == played.size }

  claim result == every index, from in points {
    every color, curve in played {
      plays_fade(curve, color, from, points[next_index(index, points.size)])
    }
  }

  for index, from in points {
    to = points[next_index(index, points.size)]
    span = span_between(from.minute, to.minute)
    for color, curve in played {
      for elapsed in 0..=span {
        planned = fade(from.levels[color], to.levels[color], span, elapsed)
        if curve[after(from.minute, elapsed)] != planned { return false }
      }
    }
  }

  true
}

spec fn plays_fade(curve: Curve, color: Int, from: Point, to: Point) -> Bool {
  every elapsed in 0..=span_between(from.minute, to.minute) {
    curve[after(from.minute, elapsed)] == faded(from, to, color, elapsed)
  }
}

// There's no jump at midnight: from 23:59 to 00:00, a color moves by at most one minute's share of
// the way from the day's last point to its first.
pub proof fn joins_at_midnight(points: [Point], played: Day, color: Size) {
  require points.size > 0, points[0].minute <= points[points.size - 1].minute
  require every point in points { point.levels.size == played.size }
  require color < played.size, is_played_by(points, played)

  spec first = points[0]
  spec last = points[points.size - 1]
  spec span = 1440 - last.minute + first.minute
  claim (played[color][0] - played[color][1439]).abs()
    <= (first.levels[color] - last.levels[color]).abs().ceil_div(span)

  prove played[color][1439] == faded(last, first, color, 1439 - last.minute)
  prove played[color][0] == faded(last, first, color, 1440 - last.minute)
}

// Whether these have the same times and colors, and the first has no level above the second's.
pub spec fn is_dimmer_copy(dimmer: [Point], points: [Point]) -> Bool {
  dimmer.size == points.size and every index, point in points {
    dimmer[index].minute == point.minute
      and dimmer[index].levels.size == point.levels.size
      and every color, level in point.levels { dimmer[index].levels[color] <= level }
  }
}

pub spec fn is_never_brighter(dimmer: Day, played: Day) -> Bool {
  dimmer.size == played.size and every color in 0..played.size {
    every minute in 0..day_minutes { dimmer[color][minute] <= played[color][minute] }
  }
}

// Which of the fades up to points[end] a minute is in, if it's between the first point and that
// one.
spec fn fade_before(points: [Point], end: Int, minute: Int) -> Int {
  require 0 < end < points.size, points[0].minute <= minute < points[end].minute
  claim 0 <= result < end and points[result].minute <= minute < points[result + 1].minute

  if points[end - 1].minute <= minute { end - 1 } else { fade_before(points, end - 1, minute) }
}

proof fn lower_fade(
  color: Int,
  elapsed: Int,
  low_from: Point,
  low_to: Point,
  from: Point,
  to: Point,
) {
  require low_from.minute == from.minute, low_to.minute == to.minute
  require level_of(low_from, color) <= level_of(from, color)
  require level_of(low_to, color) <= level_of(to, color)
  require 0 <= elapsed <= span_between(from.minute, to.minute)
  claim faded(low_from, low_to, color, elapsed) <= faded(from, to, color, elapsed)
}

// On the same times, lower points play no higher in any minute, since every minute is in some fade.
pub proof fn dimmer_plays_dimmer(dimmer: [Point], dim_day: Day, points: [Point], played: Day) {
  require points.size > 0, points[0].minute <= points[points.size - 1].minute
  require every point in points { point.levels.size == played.size }
  require is_dimmer_copy(dimmer, points), dim_day.size == played.size
  require is_played_by(dimmer, dim_day), is_played_by(points, played)
  claim is_never_brighter(dim_day, played)

  prove every color in 0..played.size {
    every minute in 0..day_minutes { dim_day[color][minute] <= played[color][minute] }
  } by {
    spec last = points.size - 1
    spec index = if points[0].minute <= minute < points[last].minute {
      fade_before(points, last, minute)
    } else {
      last
    }

    spec next = next_index(index, points.size)
    spec elapsed = after(minute, -points[index].minute)
    lower_fade(color, elapsed, dimmer[index], dimmer[next], points[index], points[next])
  }
}
