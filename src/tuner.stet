// Improves a route by small moves. A route's points sit on the curves, so its fades all cut the
// inside of each bend. Letting the points leave the curves spreads the error to both sides.

import ./day { Level, Minute, PointCount, Span, after, fade, full_level, span_between }
import ./light { Light, lost_lights }
import ./schedule { Point, next_index, previous_index }
import ./target { Aim, Target }

const level_steps = [16, -16, 4, -4, 1, -1]
const minute_steps = [16, -16, 4, -4, 1, -1]

// A minute costs a high power of its error. Their sum is ruled by the worst minutes, but unlike a
// maximum it still rewards a move that only helps the others.
const error_power = 8

// Tuning stops when a pass over all the points leaves this share of the cost.
const settled_share = 0.995

// More than there are minutes in all the colors together, so that no gain elsewhere can pay for
// one minute that's over the ceiling.
const over_ceiling_factor = 1_000_000.0

type Tuner {
  target: read Target,
  points: List<Point>,  // in order round the clock, but one may have been moved across midnight
  ceiling: F64,         // the route's own worst weighted error, which tuning mustn't pass
}

// Returns the points in order of time, with more of them if that helps and the budget has room, and
// none that's idle. The points that it starts from have to keep the darkness, as a route's do.
pub fn tune(target: Target, take points: List<Point>, budget: PointCount) -> List<Point> {
  ceiling = worst_error(target, points)
  var tuner = Tuner { target, points, ceiling }
  tuner.settle()
  while tuner.points.size < budget and (tuner.light_lost_stretch(budget) or tuner.add_point()) {}
  tuner.settle()
  schedule.without_idle_points(tuner.points.sorted_by(point => point.minute))
}

// The worst weighted error of points that are in order round the clock.
pub fn worst_error(target: Target, take points: List<Point>) -> F64 {
  tuner = Tuner { target, points, ceiling: F64.infinity() }
  var worst = 0.0
  for index in 0..tuner.points.size { worst = max(worst, tuner.worst_in(index).error) }
  worst
}

fn Tuner.settle(edit self) {
  loop {
    cost_before = @total_cost()
    for index in 0..@points.size { @tune_point(index) }
    if @total_cost() >= cost_before * settled_share { return }
  }
}

// A route leaves off all the light that's within its tolerance, however wide other light has made
// that. One more point can't bring a stretch back, since it needs a dark one on each side, so this
// adds all three to the costliest. Returns false if they don't fit in the budget, or don't gain.
fn Tuner.light_lost_stretch(edit self, budget: PointCount) -> Bool {
  var points = @points.sorted_by(point => point.minute)

  // Tuning only aims for the dimmed design, so the light that it misses is that design's.
  dimmed = @target.levels()
  all_lost = lost_lights(dimmed, schedule.play(points))
  lost = all_lost.max_by(light => cost_of_losing(@target, light)) else return false
  peak = lost.peak_in(dimmed)

  // A lone point plays the same wherever it is, so it can be one of the three.
  if points.size == 1 { points[0].minute = peak }
  minutes = [peak, after(lost.lit.first, -1), after(lost.lit.last, 1)]
  for minute in minutes { schedule.split_at(edit points, minute) }
  if points.size > budget { return false }

  indexes = minutes.map(minute => points.count(point => point.minute < minute))
  cost_before = @total_cost()
  unlit = replace(edit @points, points)
  for index in indexes { @tune_point(index) }
  if @points[indexes[0]].levels[lost.color] > 0 and @total_cost() < cost_before { return true }
  @points = unlit
  false
}

// How much a light is missed if it stays off.
pub fn cost_of_losing(target: Target, light: Light) -> F64 {
  aims = target.colors[light.color]
  light.lit.minutes().sum(minute => aims[minute].error_of(0).powi(error_power))
}

// Splits the worst fade that gains from it, at its worst minute. Returns false if none gains.
fn Tuner.add_point(edit self) -> Bool {
  cost_before = @total_cost()
  worst = List.filled_by(@points.size, index => @worst_in(index))
  for index in List.filled_by(worst.size, index => index).sorted_by(index => -worst[index].error) {
    if @span(index) == 1 or worst[index].error == 0.0 { continue }

    unsplit = copy @points
    minute = after(@points[index].minute, max(worst[index].elapsed, 1))
    @points.insert(index + 1, schedule.point_in_fade(@points, index, minute))
    for near in [index + 1, index, next_index(index + 1, @points.size)] { @tune_point(near) }

    // The cost can also fall because a neighbor moved, or just by being added up in another order.
    if @total_cost() < cost_before and not schedule.is_idle(@points, index + 1) { return true }
    @points = unsplit
  }

  false
}

fn Tuner.tune_point(edit self, index: Size) {
  var cost = @tune_levels(index)
  for step in minute_steps {
    while @has_room(index, step) {
      unmoved = copy @points[index]
      @points[index].minute = after(unmoved.minute, step)
      moved_cost = @tune_levels(index)
      if moved_cost >= cost {
        @points[index] = unmoved
        break
      }

      cost = moved_cost
    }
  }
}

// Whether a point can move without reaching its neighbor.
fn Tuner.has_room(self, index: Size, step: Int) -> Bool {
  fade_index = if step > 0 { index } else { previous_index(index, @points.size) }
  step.abs() < @span(fade_index)
}

// Returns the cost of the two fades that meet at the point.
fn Tuner.tune_levels(edit self, index: Size) -> F64 {
  var cost = 0.0
  for color in 0..@target.colors.size { cost += @tune_level(index, color) }
  cost
}

fn Tuner.tune_level(edit self, index: Size, color: Size) -> F64 {
  other_colors = @points[index].levels.sum() - @points[index].levels[color]
  var cost = @cost_around(index, color)
  for step in level_steps {
    loop {
      unmoved = @points[index].levels[color]
      level = stepped(unmoved, step)
      if other_colors + level > @target.limit { break }

      @points[index].levels[color] = level
      moved_cost = @cost_around(index, color)
      if moved_cost >= cost {
        @points[index].levels[color] = unmoved
        break
      }

      cost = moved_cost
    }
  }

  cost
}

// Steps over 0.1%. A fade from there to 0 rounds down to darkness, so the search would leave it in
// points that a keeper expects to read as off.
fn stepped(level: Level, step: Int) -> Level {
  if level + step <= 1 { 0 } else { min(level + step, full_level) }
}

fn Tuner.total_cost(self) -> F64 {
  var cost = 0.0
  for index in 0..@points.size {
    for color in 0..@target.colors.size { cost += @fade_cost(index, color) }
  }

  cost
}

fn Tuner.cost_around(self, index: Size, color: Size) -> F64 {
  @fade_cost(previous_index(index, @points.size), color) + @fade_cost(index, color)
}

// The cost of one color in the fade that starts at a point.
fn Tuner.fade_cost(self, index: Size, color: Size) -> F64 {
  var cost = 0.0
  @each_error(index, color, (_, error) => {
    cost += error.powi(error_power) * if error > @ceiling { over_ceiling_factor } else { 1.0 }
  })

  cost
}

// The worst weighted error in a fade, and how far into the fade it is.
type Worst { error: F64, elapsed: Int }

fn Tuner.worst_in(self, index: Size) -> Worst {
  var worst = Worst { error: 0.0, elapsed: 0 }
  for color in 0..@target.colors.size {
    @each_error(index, color, (elapsed, error) => {
      if error > worst.error { worst = Worst { error, elapsed } }
    })
  }

  worst
}

fn Tuner.each_error(self, index: Size, color: Size, visit: fn(Int, F64)) {
  aims = @target.colors[color]
  start = @points[index].minute
  from = @points[index].levels[color]
  to = @points[next_index(index, @points.size)].levels[color]
  span = @span(index)
  for elapsed in 0..span {
    visit(elapsed, aims[after(start, elapsed)].error_of(fade(from, to, span, elapsed)))
  }
}

fn Tuner.span(self, index: Size) -> Span {
  span_between(@points[index].minute, @points[next_index(index, @points.size)].minute)
}
