import ./audit { Stretch }
import ./day { Level, Minute }
import ./design
import ./design_helpers { DayBudget, Daylight, Delay, FadeLength, design_of, light_keys }
import ./light { design_without }
import ./schedule_helpers { error_apart_from_dimming, fitted, loses_light, packed, worst_error }

const blue_day = "color blue\n07:00 0\n12:00 80\n20:00 0\n"

fn day_of(colors: Str) -> Day { design.parse("points 9\nlimit 100\n{colors}").curves }

fn moon_count(keys: Str, limit: Brightness = 1000) -> Int {
  find_all(day_of("{blue_day}color moon\n{keys}"), limit).size
}

test "a moon peaks between 1% and 10%, and within the limit" {
  expect moon_count("22:00 0\n00:00 {each("1", "10")}\n02:00 0", limit: 100) == 1
  expect moon_count("22:00 0\n00:00 {each("0.9", "10.1")}\n02:00 0") == 0
  expect moon_count("22:00 0\n00:00 5\n02:00 0", limit: 49) == 0
}

test "a moon rises and sets while the other colors are dark" {
  expect moon_count("19:59 0\n20:00 5\n02:00 0") == 1
  expect moon_count("19:58 0\n19:59 5\n02:00 0") == 0
  expect find_all(day_of("color steady\n00:00 5"), 1000) == []
}

test "a daytime color can have a moon, and keeps its day without it" {
  wanted = design_of(9, "{blue_day}22:00 0\n23:00 6\n01:00 6\n02:00 0")
  moons = find_all(wanted.curves, 1000)
  expect moons == [Light { color: 0, lit: Stretch { first: 1321, last: 119 } }]
  expect moons[0].peak_in(wanted.curves) == 0
  expect design_without(wanted, moons).curves == day_of(blue_day)
}

fn point(minute: Minute, blue: Level) -> Point { Point { minute, levels: [blue, 0] } }

test "a moon takes at most three points, and lights any that are in its way" {
  wanted = day_of("{blue_day}color moon\n20:00 0\n00:00 8\n02:00 0")
  var points: List<Point> = [point(60, 0), point(420, 0), point(720, 800), point(1200, 0)]
  add(find_all(wanted, 1000)[0], wanted, edit points)
  expect points.map(each => (each.minute, each.levels[1]))
    == [(0, 80), (60, 40), (119, 0), (420, 0), (720, 0), (1200, 0), (1202, 0)]
}

test "a moon comes on when the day can spare three points" {
  daytime = """
    color blue
    06:15 0
    07:15 50 smooth
    18:31 50
    19:31 0 smooth
    color violet
    06:30 0
    08:00 45 smooth
    17:46 45
    19:16 0 smooth
    color white
    07:00 0
    08:30 75
    17:16 75
    18:46 0
    """
  night = "color moon\n20:00 0\n22:00 2 smooth\n02:00 0 smooth"
  wanted = design.parse("points 12\nlimit 200\n{daytime}\n{night}")
  playback = packed(wanted)
  expect playback.played[3].any(level => level >= 10)
  expect playback.audit.worst.error <= 100
  for color, curve in wanted.curves {
    expect audit.lost_stretches(curve, playback.played[color]) == []
  }
}

type MoonLevel = Int where 10 <= it <= 100

type Moonlight {
  late: Delay,
  rising: FadeLength,
  peak: MoonLevel,
  setting: FadeLength,
  is_smooth: Bool,
}

fn Moonlight.keys(self) -> Text {
  light_keys(1201 + @late, @rising, 0, @peak, @setting, @is_smooth)
}

// A number of points with which a day meets the moon rule's condition, so that no drawn day goes
// untested. It starts low, since a moon is hardest to keep when the day has few to spare.
fn enough_points(daytime: Str, at_least: DayBudget) -> Int {
  for points in at_least..=18 by 3 {
    moonless = design.parse("points {points}\n{daytime}")
    played = packed(moonless).played
    if error_apart_from_dimming(moonless, played) <= 100 and not loses_light(moonless, played) {
      return points
    }
  }

  panic("three colors with four times each should be within 10% by now")
}

test "any moon comes on if the day packs well without it in three fewer points" (
  daylight: [Daylight; 3],
  moonlight: Moonlight,
  has_own_color: Bool,
  is_dimmed: Bool,
  at_least: DayBudget,
) {
  set_time_limit(120s)
  var daytime = "limit {if is_dimmed { 80 } else { 300 }}\n"
  for index, color in daylight { daytime.add("color {index}\n{color.keys()}") }
  points = enough_points(daytime, at_least)

  header = if has_own_color { "color moon\n" } else { "" }
  whole = design.parse("points {points + 3}\n{daytime}{header}{moonlight.keys()}")
  played = packed(whole).played
  curve = played[played.size - 1]
  expect (curve[1200..] + curve[..360]).any(level => level * 2 >= moonlight.peak)
  expect error_apart_from_dimming(whole, played) <= 100
}

// More points always follow it more closely, so it leaves none over for a moon.
const curved_day = """
  color blue
  06:09 0
  08:34 95
  14:58 95
  17:31 0
  color white
  07:33 0
  10:28 37.9
  15:29 37.9
  18:08 0 smooth
  color violet
  06:56 0
  07:48 76 smooth
  19:00 76
  19:31 0 smooth
  """

// The keys of a 1% moon that's up for a single minute.
fn brief_moon(minute: Int) -> Text { light_keys(minute - 1, 1, 0, 10) }

test "each moon gets three points that the day can spare" {
  set_time_limit(120s)
  moonless = design_of(9, curved_day)
  expect worst_error(moonless, schedule.play(fitted(moonless))) <= 100

  // The first one rises in the very minute when the day ends.
  peaks = List.filled_by(each(1, 2, 7), index => 1171 + index * 30)
  keys = peaks.map(minute => brief_moon(minute)).join("")
  whole = design_of(9 + 3 * peaks.size, "{curved_day}\ncolor moon\n{keys}")
  played = schedule.play(fitted(whole))
  expect peaks.all(minute => played[3][minute] >= 5)
  expect worst_error(whole, played) <= 100
}

test "the day isn't given up for a moon" {
  wanted =
    design_of(4, "color blue\n7:00 0\n8:00 90\n18:00 90\n19:00 0\ncolor moon\n{brief_moon(60)}")
  played = schedule.play(fitted(wanted))
  expect worst_error(wanted, played) == 10 and played[1].all(level => level == 0)
}
