import ./audit
import ./day { Level, Minute, percent_text }
import ./design_helpers { DayLevel, FadeLength, design_of, light_keys }
import ./schedule_helpers { fitted, worst_error }

test "light that doesn't fit doesn't take the rest of the day with it" {
  display = "color display\n07:00 0\n09:00 80\n18:00 80\n20:00 0"
  refugium = "color refugium\n21:00 0\n22:00 80\n05:00 80\n06:00 0"
  wanted = design_of(5, "{display}\n{refugium}")
  played = schedule.play(fitted(wanted))
  expect audit.worst_miss([wanted.curves[0]], [played[0]]).error <= 100
  expect played[1].all(level => level == 0)
}

test "a lamp that's switched on and off comes on with three points" {
  wanted = design_of(3, "color white\n07:59 0\n08:00 100\n19:59 100\n20:00 0")
  expect schedule.play(fitted(wanted))[0].any(level => level >= 500)
}

test "a spare point goes to the light that's on, if it's no use to the light that's off" {
  main = "color main\n02:00 0\n03:00 80\n08:00 80\n10:00 0"
  evening = "color evening\n16:00 0\n18:00 50\n21:00 50\n00:00 0"
  expect fitted(design_of(4, "{main}\n{evening}")).all(point => 120 <= point.minute <= 600)
}

// Keepers often run several colors at full power, so that's a case of its own. None is as dim as a
// moon.
type Power = full | part(DayLevel)
type Hold = Int where 1 <= it <= 600
type Scarce = Int where 3 <= it <= 8
type Lamp { on: Minute, dawn: FadeLength, power: Power, hold: Hold, dusk: FadeLength }

fn Lamp.level(self) -> Level {
  if @power is :part(level) { level } else { 1000 }
}

fn Lamp.keys(self) -> Text { light_keys(@on, @dawn, @hold, @level(), @dusk) }

fn colors_of(lamps: [Lamp]) -> Text {
  var colors = ""
  for index, lamp in lamps { colors.add("color {index}\n{lamp.keys()}") }
  colors
}

test "any day has some of its light, and none stays off while three points go unused" (
  lamps: [Lamp; 3],
  budget: Scarce,
) {
  set_time_limit(120s)
  points = fitted(design_of(budget, colors_of(lamps)))
  peaks = schedule.play(points).map(curve => curve.max() else panic("a day has minutes"))
  expect [0, 1, 2].any(index => peaks[index] * 2 >= lamps[index].level())
  expect not peaks.has(0) or budget - points.size < 3
}

type Few = Int where 2 <= it <= 6

test "any schedule needs each of its points" (lamps: [Lamp; 2], budget: Few) {
  set_time_limit(120s)
  points = fitted(design_of(budget, colors_of(lamps)))
  for point in points {
    others = points.filter(other => other != point)
    expect others.is_empty() or schedule.play(others) != schedule.play(points)
  }
}

// Blue's dawn is just 10% too low, and the faint light's points would split it.
test "spare points aren't spent if that takes a day with a moon past 10%" {
  moon: Level = each(0, 20)
  wanted = design_of(9, """
    color blue
    07:59 0
    08:00 10
    09:00 71.7
    10:00 0
    color faint
    08:29 0
    08:30 0.1
    08:31 0
    color moon
    22:00 0
    22:01 {percent_text(moon)}
    22:02 0
    """)
  points = [
    (480, 0, 0),
    (540, 617, 0),
    (600, 0, 0),
    (1320, 0, 0),
    (1321, 0, Int(moon)),
    (1322, 0, 0),
  ].map(((minute, blue, night)) => Point { minute, levels: [blue, 0, night] })
  played = schedule.play(mend(wanted, points, _ => true))
  expect (played[1][510], worst_error(wanted, played)) == if moon > 0 { (0, 100) } else { (1, 101) }
}
