// Chooses where the points go.
//
// A tolerance puts a corridor around each color's curve. A fade between two minutes is allowed if
// every color stays in its corridor, and a route is a chain of such fades that goes once round the
// clock. The tolerance is widened until there's a route with few enough points.

import ./day { Level, Minute, PointCount, Span, after, day_minutes }
import ./schedule { Point }
import ./target { Aim, Target }

// A route is a loop, so it has to be tried from several starts. While the tolerance is being
// widened, more than this many gains little.
const max_starts = 32

// Where a route's points sit. Turning a color off wherever its corridor allows lets colors whose
// darkness ends at slightly different times share one point. But it also rules out the fades that
// need that color on, which in a wide corridor can be all the good ones.
type Placement = on_curves | off_if_allowed

// The levels that a color may have in one minute, and the one that a point there would give it.
type Corridor { low: Int, level: Level, high: Int }

// Returns one or two routes of at most `budget` points, in order of time. No route on the curves
// keeps to a narrower tolerance than the last, so if any plays the target exactly, that one does.
pub fn choose(target: Target, budget: PointCount) -> List<List<Point>> {
  var tolerance = 0, too_narrow = List<Int>()
  var points = route_within(target, tolerance, :on_curves)

  // A wider tolerance sometimes needs more points, so a binary search could miss a close fit. This
  // ends, since at 100% every color may stay off all day, which takes one point.
  while points.size > budget {
    too_narrow.push(tolerance)
    tolerance += 1 + tolerance / 8
    points = route_within(target, tolerance, :off_if_allowed)
  }

  // Points on the curves may do better. If they can't keep to a tolerance, they can't to any below.
  var closest: List<Point>? = none
  for narrower in reverse too_narrow {
    closer = route_within(target, narrower, :on_curves)
    if closer.size > budget { break }
    closest = closer
  }

  if closest is some(on_curves) { [points, on_curves] } else { [points] }
}

fn route_within(target: Target, tolerance: Int, placement: Placement) -> List<Point> {
  corridors = target.colors.map(aims => aims.map(aim => corridor_around(aim, tolerance, placement)))

  // A color that's off at every point allows every fade, and is the slowest kind to look through.
  lit = corridors.filter(color => color.any(corridor => corridor.level > 0))
  fades = List.filled_by(day_minutes, start => allowed_fades(lit, start))

  // A route on the curves may have no choice of minutes, so none of its starts may be skipped.
  starts = possible_starts(fades)
  stride = if placement is :on_curves { 1 } else { starts.size.ceil_div(max_starts) }
  var best = shortest_route(fades, starts[0])
  for index in stride..starts.size by stride {
    if best.size == 1 { break }
    times = shortest_route(fades, starts[index])
    if times.size < best.size { best = times }
  }

  best.sorted().map(minute => Point { minute, levels: corridors.map(color => color[minute].level) })
}

fn corridor_around(aim: Aim, tolerance: Int, placement: Placement) -> Corridor {
  slack = (F64(tolerance) / aim.weight).ceil().to_int() else panic("a weight is at least 1")
  low = aim.level - slack
  high = if aim.is_dark { 0 } else { aim.level + slack }
  is_off = placement is :off_if_allowed and low <= 0
  Corridor { low, level: if is_off { 0 } else { aim.level }, high }
}

// The spans of the fades that may begin at `start`, shortest first.
fn allowed_fades(corridors: [List<Corridor>], start: Minute) -> List<Span> {
  var is_allowed = List.filled(day_minutes + 1, true)
  for color in corridors {
    first = color[start]

    // The slopes that have stayed in the corridor so far. The controller rounds down, so a fade
    // only leaves at the top when it reaches high + 1.
    var min_slope = -F64.infinity(), too_steep = F64.infinity()
    for span in 1..is_allowed.size {
      here = color[after(start, span)]
      min_slope = max(min_slope, F64(here.low - first.level) / F64(span))
      too_steep = min(too_steep, F64(here.high + 1 - first.level) / F64(span))
      if min_slope >= too_steep {
        is_allowed.truncate(span)
        break
      }

      slope = F64(here.level - first.level) / F64(span)
      if not (min_slope <= slope < too_steep) { is_allowed[span] = false }
    }
  }

  var spans = List<Span>()
  for span in 1..is_allowed.size {
    if is_allowed[span] { spans.push(span) }
  }

  spans
}

// Every route has a point at one of these minutes. They're the starts of the fades that can be
// playing at the tightest time of day, where such starts are fewest.
fn possible_starts(fades: [List<Span>]) -> List<Minute> {
  longest = fades.map(spans => spans.last() else panic("a one-minute fade is always allowed"))
  var start_counts = List.filled(day_minutes, 0)
  for start, span in longest {
    for elapsed in 0..span { start_counts[after(start, elapsed)] += 1 }
  }

  tightest = start_counts.find_min_by(count => count) else panic("a day has minutes")
  minutes = List.filled_by(day_minutes, minute => Minute(minute))
  minutes.filter(start => after(tightest, -start) < longest[start])
}

// The fewest points that lead from `start` round to `start` again.
fn shortest_route(fades: [List<Span>], start: Minute) -> List<Minute> {
  // Both lists are indexed by the minutes since `start`. One-minute fades are always allowed, since
  // they have nothing between their ends.
  var fewest = List.filled_by(day_minutes + 1, elapsed => elapsed)
  var came_from = List.filled_by(day_minutes + 1, elapsed => elapsed - 1)
  for from in 0..day_minutes {
    for span in fades[after(start, from)] {
      to = from + span
      if to > day_minutes { break }
      if fewest[from] + 1 < fewest[to] {
        fewest[to] = fewest[from] + 1
        came_from[to] = from
      }
    }
  }

  var times = List<Minute>(), at = day_minutes
  while at > 0 {
    at = came_from[at]
    times.push(after(start, at))
  }

  times
}
