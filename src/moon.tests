import ./day { Level }
import ./design

const daytime = "color blue\n07:00 0\n12:00 80\n20:00 0\n"

fn day_of(colors: Str) -> Day { design.parse("points 9\nlimit 100\n{colors}").curves }

fn moon_count(keys: Str, limit: Brightness = 1000) -> Int {
  find_all(day_of("{daytime}color moon\n{keys}"), limit).size
}

test "a moon peaks between 1% and 10%, and within the limit" {
  expect moon_count("22:00 0\n00:00 {each("1", "10")}\n02:00 0", limit: 100) == 1
  expect moon_count("22:00 0\n00:00 {each("0.9", "10.1")}\n02:00 0") == 0
  expect moon_count("22:00 0\n00:00 5\n02:00 0", limit: 49) == 0
}

test "a moon rises and sets while the other colors are dark" {
  expect moon_count("19:59 0\n20:00 5\n02:00 0") == 1
  expect moon_count("19:58 0\n19:59 5\n02:00 0") == 0
  expect find_all(day_of("color steady\n00:00 5"), 1000) == []
}

test "a daytime color can have a moon, and keeps its day without it" {
  wanted = day_of("{daytime}22:00 0\n23:00 6\n01:00 6\n02:00 0")
  moons = find_all(wanted, 1000)
  expect moons == [Moon { color: 0, lit: Stretch { first: 1321, last: 119 }, peak: 0 }]
  expect day_without(wanted, moons) == day_of(daytime)
}

fn point(minute: Minute, blue: Level) -> Point { Point { minute, levels: [blue, 0] } }

test "a moon takes at most three points, and lights any that are in its way" {
  wanted = day_of("{daytime}color moon\n20:00 0\n00:00 8\n02:00 0")
  var points: List<Point> = [point(60, 0), point(420, 0), point(720, 800), point(1200, 0)]
  find_all(wanted, 1000)[0].add_to(wanted, edit points)
  expect points.map(each => (each.minute, each.levels[1]))
    == [(0, 80), (60, 40), (119, 0), (420, 0), (720, 0), (1200, 0), (1202, 0)]
}
