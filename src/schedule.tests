import ./audit { Audit }
import ./day { day_minutes }
import ./image
import ./legacy
import ./schedule_helpers { in_order, point }

// A curve that's lit from `on` until just before `off`.
fn lit_between(on: Minute, off: Minute) -> Curve {
  List.filled_by(day_minutes, minute => {
    Level(if after(minute, -on) < span_between(on, off) { 500 } else { 0 })
  })
}

test "dimming keeps the mix of colors, and leaves alone what fits" {
  expect dim_to_limit([900, 300, 0], 1200) == [900, 300, 0]
  expect dim_to_limit([900, 300, 0], 600) == [450, 150, 0]
  expect dim_to_limit([1, 1], 0) == [0, 0]
}

test "only the color that would leak is turned off, and only around that fade" {
  wanted: Day = [lit_between(400, 1200), lit_between(0, 0)]
  proposed = [point(500, [500, 500]), point(800, [500, 500]), point(1100, [500, 500])]
  expect make_safe(wanted, 1000, proposed)
    == [point(500, [0, 500]), point(800, [500, 500]), point(1100, [0, 500])]
}

test "one dark minute at midnight is enough to turn a fade off" {
  wanted: Day = [lit_between(1, 0)]
  expect make_safe(wanted, 1000, [point(700, [500])]) == [point(700, [0])]
}

test "a playback that differs in one minute around midnight isn't the schedule's" {
  points = [point(100, [0]), point(1300, [800])]
  var played = legacy.play(image.encode(points))
  expect is_played_by(points, played)

  played[0][each(1439, 0, 100)] += 1
  expect not is_played_by(points, played)
}

type Limit = Int where 0 <= it <= 3000

test "any points, once made safe, keep the rules in the old reader" (
  lit: [(Minute, Minute); 3],
  first: (Minute, [Level; 3]),
  others: List<(Minute, [Level; 3])>,
  limit: Limit,
) {
  wanted: Day = lit.map(((on, off)) => lit_between(on, off))
  points = make_safe(wanted, limit, in_order([first] + others.first_items(254), colors: 3))
  played = legacy.play(image.encode(points))
  found = Audit.of(wanted, played)
  expect found.leak_minutes == 0 and found.peak <= limit
  expect is_played_by(points, played)
  expect play(points) == played
}
