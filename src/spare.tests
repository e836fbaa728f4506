import ./design_helpers { Daylight, Glow, LimitPercent, key_text, light_keys }
import ./model { Budget, Sketch }
import ./model_report
import ./packer
import ./schedule_helpers { point, safe_points }
import ./search
import ./to_model

// This fails if the points light a dark minute, pass the limit or are too many.
fn played_after(wanted: Design, points: [Point]) -> Day {
  packer.checked(wanted, with_lost_light(wanted, points, _ => true)).played
}

const two_moons = """
  color short
  20:00 0
  20:01 0.1
  21:00 0.1
  21:01 0
  color long
  23:00 0
  23:01 0.1
  01:00 0.1
  01:01 0
  """

test "faint light is as written with four points, and half lit with three, most missed first" {
  (spare, totals) = each((2, [0, 0]), (3, [0, 62]), (5, [32, 120]), (6, [60, 120]))
  wanted = design.parse(
    "points {3 + spare}\nlimit 100\n{two_moons}\ncolor blue\n8:00 0\n12:00 96\n16:00 0"
  )
  daytime = [point(480, [0, 0, 0]), point(720, [0, 0, 960]), point(960, [0, 0, 0])]
  played = played_after(wanted, daytime)
  expect played[..2].map(curve => curve.sum()) == totals and played[2] == wanted.curves[2]
}

test "light comes on even if the steady colors need all of the limit on either side" {
  glows = "color a\n0:00 0.1\ncolor b\n0:00 0.1\ncolor c\n0:00 0.1"
  red = "color red\n11:00 0\n11:01 0.1\n11:59 0.1\n12:00 0.2\n12:01 0.1\n12:59 0.1\n13:00 0"
  wanted =
    design.parse("points 4\nlimit 50.4\n{glows}\n{red}\ncolor blue\n11:59 50\n12:00 100\n12:01 50")
  played = played_after(wanted, [point(0, [1, 1, 1, 0, 501])])
  expect played[3][720] == 1 and played[0][720] == 0 and played[0].sum() == 1439
}

// No light that the limit allows stays off while three points go unused.
fn expect_spare_points_used(wanted: Design, points: [Point]) {
  (dimmed, played) = (to_model.dimmed_curves(wanted), packer.checked(wanted, points).played)
  for color, curve in to_model.curves(wanted.curves) {
    for stretch in model_report.stretches(curve) {
      expect wanted.points - points.size < 3
        or stretch.any(minute => played[color][minute] > 0)
        or stretch.all(minute => dimmed[color][minute] == 0)
    }
  }
}

// The search seldom leaves bright light off with points to spare, so these schedules are drawn.
test "any schedule's spare points turn its light on, and keep its steady color lit" (
  sketch: Sketch,
  first: (Minute, [Level?; 4]),
  others: List<(Minute, [Level?; 4])>,
) {
  set_time_limit(120s)
  wanted = design.parse("{sketch.text()}color glow\n00:00 0.1")
  drawn = ([first] + others.first_items(sketch.points / 3)).map(((minute, levels)) => {
    var stored: [Level; 4] = [0; 4]
    for color, level in levels { stored[color] = level else 0 }
    (minute, stored)
  })

  held = steady.keep_lit(wanted, safe_points(wanted, drawn))
  points = with_lost_light(wanted, held, _ => true)
  expect_spare_points_used(wanted, points)

  (dimmed, played) = (to_model.dimmed_curves(wanted), packer.checked(wanted, points).played)
  glow = played.size - 1
  for minute, level in played[glow] { expect dimmed[glow][minute] <= level <= 1 }
}

type Hold = Int where 1 <= it <= 200
type Trace = Int where 1 <= it <= 2

// Faint light that's switched on for a while, at any time of day.
type Glimmer { start: Minute, hold: Hold, level: Trace }

fn Glimmer.keys(self) -> Text { light_keys(@start, 1, @hold, @level) }

test "no light that the limit allows stays off while three points go unused, however faint" (
  daylight: Daylight,
  glimmers: [Glimmer; 2],
  glow: Glow?,
  short_by: Budget,
  percent: LimitPercent?,
) {
  set_time_limit(120s)
  var colors = "color day\n{Daylight { ..daylight, is_smooth: true }.keys()}"
  for index, glimmer in glimmers { colors.add("color {index}\n{glimmer.keys()}") }
  if glow is some(light) { colors.add("color steady\n{key_text(0, light.level())}") }

  roomy = design.parse("points 255\nlimit 500\n{colors}")
  limited = Design { ..roomy, limit: audit.peak(roomy.curves) * (percent else 100) / 100 }

  // A curved day leaves the most points over when it's a few short of being exact.
  points = max(search.choose_points(limited).size - short_by, 1)
  wanted = Design { ..limited, points }
  expect_spare_points_used(wanted, search.choose_points(wanted))
}
