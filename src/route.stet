// Chooses the times of the points.
//
// A tolerance puts a corridor around each color's curve. A fade between two minutes is allowed if
// every color stays in its corridor, and a route is a chain of such fades that goes once round the
// clock. The tolerance is narrowed for as long as there's a route with few enough points.

import ./day { Level, Minute, PointCount, Span, after, day_minutes, full_level }
import ./target { Aim, Target }

// A route is a loop, so it has to be tried from several starts. More than this many gains little.
const max_starts = 32

// The levels that a color may have in one minute. `low` is negative if there's room to spare.
type Corridor { low: Int, level: Level, high: Int }

// Returns at most `budget` different minutes, in order.
pub fn choose_times(target: Target, budget: PointCount) -> List<Minute> {
  // With the widest tolerance, every color may stay off all day, which takes one point.
  var best: List<Minute> = [0], low = 0, high = full_level
  while low < high {
    tolerance = (low + high) / 2
    times = route_within(target, tolerance)
    if times.size <= budget {
      best = times
      high = tolerance
    } else {
      low = tolerance + 1
    }
  }

  best.sorted()
}

fn route_within(target: Target, tolerance: Int) -> List<Minute> {
  corridors = target.colors.map(aims => aims.map(aim => corridor_around(aim, tolerance)))
  fades = List.filled_by(day_minutes, start => allowed_fades(corridors, start))

  // Where the longest fade is shortest, a route needs a point before that fade ends. Starting there
  // means that no point is spent on midnight.
  longest = fades.map(spans => spans.last() else panic("a one-minute fade is always allowed"))
  tightest = longest.find_min_by(span => span) else panic("a day has minutes")
  reach = longest[tightest]
  var best = shortest_route(fades, tightest)
  for offset in 1..=reach by reach.ceil_div(max_starts) {
    times = shortest_route(fades, after(tightest, offset))
    if times.size < best.size { best = times }
  }

  best
}

fn corridor_around(aim: Aim, tolerance: Int) -> Corridor {
  slack = (F64(tolerance) / aim.weight).ceil().to_int() else panic("a weight is at least 1")
  high = if aim.is_dark { 0 } else { aim.level + slack }
  Corridor { low: aim.level - slack, level: aim.level, high }
}

// The spans of the fades that may begin at `start`, shortest first. Each color either fades
// straight between its target levels, or is off throughout, as it has to be next to darkness.
fn allowed_fades(corridors: [List<Corridor>], start: Minute) -> List<Span> {
  var is_allowed = List.filled(day_minutes + 1, true)
  for color in corridors {
    first = color[start]
    var can_be_off = first.low <= 0

    // The slopes that have stayed in the corridor so far. The controller rounds down, so a fade
    // only leaves at the top when it reaches high + 1.
    var min_slope = -F64.infinity(), too_steep = F64.infinity()
    for span in 1..is_allowed.size {
      here = color[after(start, span)]
      min_slope = max(min_slope, F64(here.low - first.level) / F64(span))
      too_steep = min(too_steep, F64(here.high + 1 - first.level) / F64(span))
      can_be_off = can_be_off and here.low <= 0
      if can_be_off { continue }
      if min_slope >= too_steep {
        is_allowed.truncate(span)
        break
      }

      slope = F64(here.level - first.level) / F64(span)
      if not (min_slope <= slope < too_steep) { is_allowed[span] = false }
    }
  }

  var spans = List<Span>()
  for span in 1..is_allowed.size {
    if is_allowed[span] { spans.push(span) }
  }

  spans
}

// The fewest points that lead from `start` round to `start` again.
fn shortest_route(fades: [List<Span>], start: Minute) -> List<Minute> {
  // Both lists are indexed by the minutes since `start`. One-minute fades are always allowed, since
  // they have nothing between their ends.
  var fewest = List.filled_by(day_minutes + 1, elapsed => elapsed)
  var came_from = List.filled_by(day_minutes + 1, elapsed => elapsed - 1)
  for from in 0..day_minutes {
    for span in fades[after(start, from)] {
      to = from + span
      if to > day_minutes { break }
      if fewest[from] + 1 < fewest[to] {
        fewest[to] = fewest[from] + 1
        came_from[to] = from
      }
    }
  }

  var times = List<Minute>(), at = day_minutes
  while at > 0 {
    at = came_from[at]
    times.push(after(start, at))
  }

  times
}
