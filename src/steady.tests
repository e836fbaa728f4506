import ./day { Minute }
import ./design_helpers { DayBudget, Daylight, Faint, Glow, LimitPercent }
import ./design_helpers { example_text, key_text, light_keys }
import ./model { Budget }
import ./schedule_helpers { error_apart_from_dimming, packed }
import ./to_model

test "a steady night light of 0.2% doesn't swing" {
  blue = "color blue\n08:00 0\n14:00 80 smooth\n20:00 0 smooth"
  wanted = design.parse("points {each(3, 5)}\nlimit 300\n{blue}\ncolor night\n00:00 0.2")
  expect packed(wanted).played[1].all(level => level == 2)
}

// With no room under the limit, a color that overshoots its curve competes with the steady ones.
test "any steady colors are played at just their levels, beside any day" (
  daylight: [Daylight; 2],
  faint: Faint,
  other: Level,
  points: DayBudget,
  has_room: Bool,
) {
  set_time_limit(120s)
  var colors = ""
  for index, color in daylight { colors.add("color day {index}\n{color.keys()}") }
  for index, level in [Level(faint), other] {
    colors.add("color steady {index}\n{key_text(0, level)}")
  }

  roomy = design.parse("points {points}\nlimit 500\n{colors}")
  wanted = if has_room { roomy } else { Design { ..roomy, limit: audit.peak(roomy.curves) } }
  expect packed(wanted).played[2..] == wanted.curves[2..]
}

test "a steady glow stays on while the example is over its limit" {
  text = example_text().replace("limit 250", "limit 200")
  wanted = design.parse("{text}\ncolor glow\n00:00 0.5")
  played = packed(wanted).played
  expect played[5].min() == 4 and played[5].max() == 5
  expect error_apart_from_dimming(wanted, played) <= 40
}

test "any steady colors stay lit and within their levels, under any limit" (
  daylight: [Daylight; 2],
  glows: [Glow; 2],
  flash_at: Minute?,
  points: Budget,
  percent: LimitPercent,
) {
  set_time_limit(120s)
  var colors = ""
  for index, glow in glows {
    colors.add("color steady {index}\n{key_text(0, glow.level())}")
  }

  for index, color in daylight { colors.add("color day {index}\n{color.keys()}") }
  if flash_at is some(start) { colors.add("color flash\n{light_keys(start, 1, 0, 900)}") }

  roomy = design.parse("points {points}\nlimit 500\n{colors}")
  wanted = Design { ..roomy, limit: audit.peak(roomy.curves) * percent / 100 }
  dimmed = to_model.dimmed_curves(wanted)
  played = packed(wanted).played
  for color, glow in glows {
    lowest = dimmed[color].min() else panic("a day has minutes")
    for minute, level in played[color] {
      expect lowest <= level <= glow.level() and (level > 0 or dimmed[color][minute] == 0)
    }
  }
}

test "a glow may go out with the dimmed design, so that a day which fits is exact" {
  colors = "color blue\n08:00 0\n08:01 90\n17:00 90\n17:01 0\ncolor glow\n00:00 0.1"
  wanted = design.parse("points 4\nlimit 80\n{colors}")
  played = packed(wanted).played
  expect error_apart_from_dimming(wanted, played) == 0 and played[1][720] == 0
}
