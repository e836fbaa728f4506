import ./day { Level, Minute }
import ./model { Sketch }
import ./model_report
import ./schedule_helpers { safe_points }

fn summary_of(wanted: Design, points: [Point]) -> Text {
  summary(wanted, points, packer.older(wanted), packer.checked(wanted, points), [])
}

// The search seldom plays a color far too low, so these schedules are drawn and not searched for.
test "any schedule is warned of just the light that's off, below half or far too bright" (
  sketch: Sketch,
  first: (Minute, [Level; 3]),
  others: List<(Minute, [Level; 3])>,
) {
  wanted = design.parse(sketch.text())
  points = safe_points(wanted, [first] + others.first_items(sketch.points - 1))
  expect summary_of(wanted, points)
    == model_report.summary(sketch, packer.checked(wanted, points).image)
}

test "exactly half of the peak that the limit allows is only warned of for its light" {
  wanted = design.parse("points 3\nlimit 40\ncolor a\n22:00 0\n00:00 90\n02:00 0")
  level: Level = each(199, 200)
  points = [
    Point { minute: 0, levels: [level] },
    Point { minute: 120, levels: [0] },
    Point { minute: 1320, levels: [0] },
  ]

  last = if level == 200 {
    "The color a gets 32.0% of its light, from 22:01 to 01:59. It needs more points."
  } else {
    "The color a peaks at 19.9%, not 40.0%, from 22:01 to 01:59. It needs more points."
  }

  expect summary_of(wanted, points).ends_with("\n\n{last}\n")
}

test "exactly half of a stretch's light gets no warning" {
  wanted = design.parse("points 3\nlimit 100\ncolor a\n23:58 0\n23:59 90\n00:00 90\n00:01 0")
  level: Level = each(899, 900)
  points = [
    Point { minute: 0, levels: [level] },
    Point { minute: 1, levels: [0] },
    Point { minute: 1439, levels: [0] },
  ]

  warning = "The color a gets 49.9% of its light, from 23:59 to 00:00. It needs more points."
  expect warnings(wanted, packer.checked(wanted, points)).join("")
    == if level == 900 { "" } else { warning }
}
