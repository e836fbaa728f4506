import ./design

fn target_of(text: Str) -> Target {
  parsed = design.parse("points 4\n{text}")
  Target.of(parsed.curves, parsed.limit)
}

test "the target is dimmed only in the minutes that are over the limit" {
  target = target_of("limit 90\ncolor a\n0:00 0\n12:00 100\ncolor b\n0:00 20")
  expect target.colors.map(aims => aims[360].level) == [500, 200]
  expect target.colors.map(aims => aims[720].level) == [750, 150]
}

test "errors in moonlight weigh more, but not those at the start of dawn" {
  keys = "7:00 0\n9:00 80\n19:00 0\n22:00 0\n0:00 2\n2:00 0"
  aims = target_of("limit 100\ncolor blue\n{keys}").colors[0]
  expect aims[0] == Aim { level: 20, weight: 5.0, is_dark: false }
  expect aims[421] == Aim { level: 6, weight: 1.0, is_dark: false }
  expect aims[270] == Aim { level: 0, weight: 10.0, is_dark: true }
}
