// The points that the controller stores, and the rules that they have to keep.

import ./day { Brightness, Curve, Day, Level, Minute, after, fade, max_points, span_between }

pub data Point { minute: Minute, levels: List<Level> }

// Points in order of time, each with a level for every color.
pub spec fn is_well_formed(points: [Point], colors: Int) -> Bool {
  1 <= points.size <= max_points
    and every point in points { point.levels.size == colors }
    and every index in 1..points.size { points[index - 1].minute < points[index].minute }
}

// The last point fades into the first, so that the day joins up across midnight.
pub fn next_index(index: Size, count: Size) -> Size {
  if index + 1 == count { 0 } else { index + 1 }
}

pub fn previous_index(index: Size, count: Size) -> Size {
  require count > 0

  if index == 0 { count - 1 } else { index - 1 }
}

// Dims all the colors in proportion if they add up to more than the limit, which keeps their mix.
pub fn dim_to_limit(levels: [Level], limit: Brightness) -> List<Level> {
  total = levels.sum()
  if total <= limit { return levels }

  var dimmed = List<Level>()
  for level in levels { dimmed.push(level * limit / total) }
  dimmed
}

// Lowers the levels of any points that a search proposes, until no fade lights a dark minute or
// passes the limit. A color that would leak is turned off at both ends of that fade.
pub fn make_safe(wanted: Day, limit: Brightness, proposed: [Point]) -> List<Point> {
  dimmed = proposed.map(point => Point { ..point, levels: dim_to_limit(point.levels, limit) })
  List.filled_by(dimmed.size, index => {
    previous = dimmed[previous_index(index, dimmed.size)]
    without_leaks(wanted, previous, dimmed[index], dimmed[next_index(index, dimmed.size)])
  })
}

fn without_leaks(wanted: Day, previous: Point, point: Point, next: Point) -> Point {
  var levels = List<Level>()
  for color, level in point.levels {
    must_be_off =
      leaks(wanted[color], color, previous, point) or leaks(wanted[color], color, point, next)
    levels.push(if must_be_off { 0 } else { level })
  }

  Point { minute: point.minute, levels }
}

fn leaks(wanted: Curve, color: Size, from: Point, to: Point) -> Bool {
  span = span_between(from.minute, to.minute)
  for elapsed in 0..span {
    is_lit = fade(from.levels[color], to.levels[color], span, elapsed) > 0
    if is_lit and wanted[after(from.minute, elapsed)] == 0 { return true }
  }

  false
}

// Whether a playback is exactly the fades between these points, including the one across midnight.
pub fn is_played_by(points: [Point], played: Day) -> Bool {
  for index, from in points {
    to = points[next_index(index, points.size)]
    span = span_between(from.minute, to.minute)
    for color, curve in played {
      for elapsed in 0..=span {
        planned = fade(from.levels[color], to.levels[color], span, elapsed)
        if curve[after(from.minute, elapsed)] != planned { return false }
      }
    }
  }

  true
}
