import ./audit { Audit }
import ./design { Design }
import ./design_helpers { design_of }
import ./packer
import ./route

// This fails if the points break a rule, since it doesn't make them safe first.
fn audit_of(wanted: Design, points: [Point]) -> Audit { packer.checked(wanted, points).audit }

fn tuned(wanted: Design, points: [Point]) -> List<Point> {
  tune(Target.of(wanted.curves, wanted.limit), points, wanted.points)
}

fn point(minute: Int, level: Level) -> Point { Point { minute, levels: [level] } }

const arch = "color white\n08:00 0\n13:00 90 smooth\n18:00 0 smooth"

test "tuning lowers a route's worst error on a smooth curve" {
  wanted = design_of(each(6, 10), arch, limit: 100)
  rough = route.choose(Target.of(wanted.curves, wanted.limit), wanted.points)[0]
  expect audit_of(wanted, tuned(wanted, rough)).worst.error < audit_of(wanted, rough).worst.error
}

test "a lone point settles halfway between the extremes" {
  wanted = design_of(1, "color a\n00:00 20\n12:00 60", limit: 100)
  expect tuned(wanted, [point(0, 200)])[0].levels == [400]
}

test "a point can move across midnight" {
  wanted = design_of(3, "color a\n22:00 0\n23:50 100\n02:00 0", limit: 100)
  expect tuned(wanted, [point(10, 846), point(120, 0), point(1320, 0)])
    == [point(120, 0), point(1320, 0), point(1430, 1000)]
}

test "a level isn't raised past the limit, though that would follow the curve better" {
  wanted = design_of(3, "color a\n08:00 0\n09:00 60\n17:00 60\n18:00 0", limit: 60)
  points = tuned(wanted, [point(480, 0), point(780, 300), point(1080, 0)])
  expect audit_of(wanted, points).peak == 600
}

test "spare points go where the error is" {
  wanted = design_of(9, arch, limit: 100)
  rough = route.choose(Target.of(wanted.curves, wanted.limit), 3)[0]
  points = tuned(wanted, rough)
  expect points.size == 9 and points.all(each => 480 <= each.minute <= 1080)
  expect audit_of(wanted, points).worst.error * 3 < audit_of(wanted, rough).worst.error
}

test "an exact schedule is left alone" {
  exact = [point(480, 0), point(780, 900), point(1080, 0)]
  expect tuned(design_of(9, "color a\n08:00 0\n13:00 90\n18:00 0", limit: 100), exact) == exact
}
