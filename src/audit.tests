// A curve that's dark apart from these minutes.
fn lit_at(minutes: [(Minute, Level)]) -> Curve {
  var curve = List.filled(day_minutes, Level(0))
  for (minute, level) in minutes { curve[minute] = level }
  curve
}

test "a perfect playback has no error" {
  wanted: Day = [lit_at([(600, 500)]), lit_at([(600, 300), (700, 700)])]
  perfect = Miss { error: 0, color: 0, minute: 0 }
  expect Audit.of(wanted, wanted)
    == Audit { worst: perfect, mean_error: 0.0, leak_minutes: 0, peak: 800 }
}

test "the worst error is found in any color and minute, whether too bright or too dim" {
  minute: Minute = each(0, 720, 1439)
  wanted: Day = [lit_at([(5, 100)]), lit_at([(minute, 500)])]
  played: Day = [lit_at([(5, 139)]), lit_at([(minute, each(460, 540))])]
  expect worst_miss(wanted, played) == Miss { error: 40, color: 1, minute }
}

test "a tie goes to the earliest minute" {
  wanted: Day = [lit_at([(9, 50)]), lit_at([(8, 50)])]
  expect worst_miss(wanted, [lit_at([]), lit_at([])]) == Miss { error: 50, color: 1, minute: 8 }
}

test "the faintest light in one dark color is a leak, and each minute counts once" {
  wanted: Day = [lit_at([(1439, 500)]), lit_at([])]
  played: Day = [lit_at([(0, 1), (1439, 500)]), lit_at([(0, 1), (1439, 1)])]
  expect Audit.of(wanted, played).leak_minutes == 2
}

test "the mean error is over all colors and minutes" {
  wanted: Day = [lit_at([(1, 720)]), lit_at([])]
  expect Audit.of(wanted, [lit_at([]), lit_at([(2, 720)])]).mean_error == 0.5
}

test "a stretch of light is lost only if none of it is played" {
  wanted = lit_at([(0, 20), (600, 500), (601, 500), (1439, 20)])
  expect lost_stretches(wanted, lit_at([(601, 1)])) == [Stretch { first: 1439, last: 0 }]
  expect lost_stretches(wanted, lit_at([(0, 1)])) == [Stretch { first: 600, last: 601 }]
  expect lost_stretches(lit_at([]), lit_at([])) == []
  expect lost_stretches(List.filled(day_minutes, Level(5)), lit_at([]))
    == [Stretch { first: 0, last: 1439 }]
}
