import ./audit
import ./day { Level, Minute }
import ./design { Design }
import ./design_helpers { FadeLength, light_keys }
import ./model_report { highest, low_peak_warning, stretches }
import ./packer
import ./schedule { Point }
import ./schedule_helpers { fitted, packed }
import ./to_model

// NOTES.md's rule for flashes, by the model. It calls none of the program's code.
type Calm { design: Design, flash_minutes: List<Int> }

fn Calm.of(wanted: Design) -> Calm {
  var curves = copy wanted.curves, flash_minutes = List<Int>()
  for color, curve in to_model.curves(wanted.curves) {
    for stretch in stretches(curve) {
      if stretch.size > 15 or highest(stretch.map(minute => curve[minute])) <= 100 { continue }
      for minute in stretch { curves[color][minute] = 0 }
      flash_minutes.extend(stretch)
    }
  }

  Calm { design: Design { ..wanted, curves }, flash_minutes }
}

// What some points make of a design, outside its flashes.
type Outcome { worst_error: Int, warned: List<(Int, Int)> }

fn Calm.outcome(self, wanted: Design, points: [Point]) -> Outcome {
  reachable = to_model.dimmed_curves(wanted)
  played = model_report.play(to_model.points(points))
  var worst_error = 0, warned = List<(Int, Int)>()
  for color, curve in to_model.curves(@design.curves) {
    for minute, level in played[color] {
      if @flash_minutes.has(minute) { continue }
      worst_error = max(worst_error, (level - reachable[color][minute]).abs())
    }

    for stretch in stretches(curve) {
      if low_peak_warning(stretch, reachable[color], played[color]) is not none {
        warned.push((color, stretch[0]))
      }
    }
  }

  Outcome { worst_error, warned }
}

fn Outcome.is_as_good_as(self, calm: Outcome) -> Bool {
  @worst_error <= max(100, calm.worst_error) and @warned.all(stretch => calm.warned.has(stretch))
}

fn expect_day_kept(wanted: Design) {
  calm = Calm.of(wanted)
  without = calm.outcome(calm.design, search.choose_points(calm.design))
  points = search.choose_points(wanted)
  outcome = calm.outcome(wanted, points)
  expect outcome.is_as_good_as(without)

  // Splitting a fade may cost it 0.1%, so three points can only go unused if it can't spare that.
  played = packer.checked(wanted, points).played
  if wanted.points - points.size >= 3 and outcome.worst_error < max(100, without.worst_error) {
    for color, curve in to_model.curves(wanted.curves) {
      expect stretches(curve).all(stretch => stretch.any(minute => played[color][minute] > 0))
    }
  }

  // What the search finds is only overruled if it breaks the rule.
  usual = fitted(wanted)
  if calm.outcome(wanted, usual).is_as_good_as(without) { expect points == usual }
}

type Hold = Int where 0 <= it <= 600
type Lit = Int where 10 <= it <= 900
type Lamp { on: Minute, fade: FadeLength, hold: Hold, level: Lit, is_smooth: Bool }

// It lasts 1 to 17 minutes, and peaks at 10% or more, so a few are just too long or too dim.
type Brief = Int where 0 <= it <= 14
type Quick = Int where 1 <= it <= 2
type Fainter = Int where 0 <= it <= 900
type Bolt { fade: Quick, hold: Brief, below_full: Fainter }
type Scarce = Int where 3 <= it <= 14

test "no flashes cost any day more than 10%, or any of its light" (
  lamps: (Lamp, Lamp?),
  start: Minute,
  bolts: (Bolt, [Bolt?; 3]),
  points: Scarce,
  is_dimmed: Bool,
) {
  set_time_limit(120s)
  var text = "points {points}\nlimit {if is_dimmed { 100 } else { 300 }}\n"
  for index, lamp in [lamps.0] + [lamps.1].filter_map(lamp => lamp) {
    keys = light_keys(lamp.on, lamp.fade, lamp.hold, lamp.level, is_smooth: lamp.is_smooth)
    text.add("color {index}\n{keys}")
  }

  text.add("color lightning\n")
  for index, bolt in [bolts.0] + bolts.1.filter_map(bolt => bolt) {
    text.add(light_keys(start + index * 170, bolt.fade, bolt.hold, 1000 - bolt.below_full))
  }

  expect_day_kept(design.parse(text))
}

const blue = "color blue\n08:00 0\n09:00 60\n19:00 60\n20:00 0\n"

fn flash_count(colors: Str) -> Int {
  Storm.of(design.parse("points 5\nlimit 5\n{colors}")).flashes.size
}

test "a flash lasts at most 15 minutes between dark ones, and is written above 10%" {
  expect flash_count("color white\n{light_keys(each(600, 1430), 1, 14, 101)}") == 1
  expect flash_count("color white\n{light_keys(600, 1, 15, 1000)}") == 0
  expect flash_count("color white\n{light_keys(600, 1, 0, 100)}") == 0
  expect flash_count("color white\n10:00 0.1\n10:01 90\n10:02 0.1") == 0
}

test "a flash that's over the limit shares it, and only in its own minute" {
  bolts = "{light_keys(720, 1, 0, 700)}{light_keys(900, 1, 0, 900)}"
  wanted = design.parse("points 7\nlimit 120\n{blue}color white\n{bolts}")
  played = packed(wanted).played
  expect played[0][901] == 480 and played[1][901] == 720 and played[1][721] == 0
  expect played[0][..901] == wanted.curves[0][..901] and played[0][902..] == wanted.curves[0][902..]
}

test "flashes of two colors at one time share three points, beside a steady light" {
  bolts = "{light_keys(1260, 1, 0, 700)}{light_keys(1439, 1, 0, 900)}"
  wanted = design.parse(
    "points 7\nlimit 180.1\n{blue}color white\n{bolts}color violet\n{bolts}color night\n0:00 0.1"
  )
  played = packed(wanted).played
  expect played[0] == wanted.curves[0] and played[3] == wanted.curves[3]
  expect played.map(curve => (curve[1261], curve[0])) == [(0, 0), (0, 900), (0, 900), (1, 1)]
}

test "spare points pass over a flash that would cost too much" {
  bolts = "{light_keys(510, 1, 0, 900)}{light_keys(1260, 1, 0, 700)}"
  wanted = design.parse("points 10\nlimit 300\n{blue.replace("60", "61.7")}color white\n{bolts}")
  storm = Storm.of(wanted)
  var points = search.draft(design_without(wanted, storm.flashes))

  // The first flash would split the dawn, which would then round down differently.
  exact = storm.harm_of(points, storm.dimmed)
  while storm.spend_spare_points(edit points, storm.flashes, exact) {}
  expect points.filter(point => point.levels[1] > 0).map(point => point.minute) == [1261]
}

// Eight flashes after dark, each brighter than the last.
fn lightning(hold: Int) -> Text {
  "color white\n"
    + List.filled_by(8, at => light_keys(1210 + 20 * at, 1, hold, 600 + 50 * at)).join("")
}

fn flashes_played(played: Day) -> List<Int> {
  List.filled_by(8, at => at).filter(at => played[1][1211 + 20 * at] * 2 >= 600 + 50 * at)
}

test "a curved day lends points to its brightest flashes, as far as 10%" {
  set_time_limit(120s)
  arch = "color blue\n08:00 0\n14:00 80 smooth\n20:00 0 smooth\n"
  wanted = design.parse("points 10\nlimit 300\n{arch}{lightning(0)}")
  played = packed(wanted).played
  expect flashes_played(played) == [6, 7]
  expect audit.worst_miss([wanted.curves[0]], [played[0]]).error <= 100
}

test "an exact day stays exact, and a flash that fits is played as written" {
  set_time_limit(120s)
  bent = blue.replace("19:00 60", "14:00 62\n19:00 60")
  wanted = design.parse("points 12\nlimit 300\n{bent}{lightning(10)}")
  played = packed(wanted).played
  expect played[0] == wanted.curves[0] and played[1][1350..] == wanted.curves[1][1350..]
}

// The usual points keep the moon and the flash, but lose the first glow to them.
test "a flash isn't dropped if a moon is owed a worst error of 10%" {
  set_time_limit(120s)
  daytime = """
    limit 500
    color blue
    09:54 0
    12:43 19.1
    16:14 19.1
    16:58 0
    color glow
    {light_keys(661, 91, 0, 2)}
    color other glow
    {light_keys(699, 62, 0, 9)}
    color white
    {light_keys(783, 4, 0, 968)}
    """
  moonless = design.parse("points 9\n{daytime}")
  expect packed(moonless).played.all(curve => curve.any(level => level > 0))
  expect audit.worst_miss(moonless.curves, packed(moonless).played).error <= 100

  whole = design.parse("points 12\n{daytime}\ncolor moon\n22:13 0\n23:53 2 smooth\n01:33 0")
  played = packed(whole).played
  expect played[4].any(level => level >= 10) and audit.worst_miss(whole.curves, played).error <= 100
  expect_day_kept(whole)
}

test "a flash that dims a glow to nothing doesn't put it out as it rises" {
  bolts = "{light_keys(720, 5, 0, 700)}{light_keys(900, 5, 0, 900)}"
  wanted = design.parse("points 7\nlimit 120\n{blue}color white\n{bolts}color glow\n0:00 0.1")
  played = packed(wanted).played
  expect played[1][905] >= 700 and played[2].all(level => level == 1)
  expect_day_kept(wanted)
}

// Without the flash, the search leaves points over for the faint light. With it, it leaves none.
test "faint light takes its points from a curved day, and not from a flash or a moon" {
  set_time_limit(120s)
  text = """
    points 55
    limit 500
    color blue
    07:48 0
    10:10 47.9 smooth
    16:58 50.5
    19:10 0 smooth
    color violet
    06:13 0
    07:59 60.3
    18:29 60.3
    19:21 0
    color faint
    07:27 0
    07:28 0.1
    08:10 0.1
    08:11 0
    color red
    05:08 0
    05:09 0.3
    07:42 0.3
    07:43 0
    color moon
    20:54 0
    22:04 5.6 smooth
    23:32 0 smooth
    23:43 0
    00:50 5.9 smooth
    01:33 0 smooth
    color white
    08:12 0
    08:14 70.4
    08:23 70.4
    08:25 0
    """
  wanted = design.parse(text)
  played = packed(wanted).played
  expect played[2].has(1) and audit.worst_miss(wanted.curves, played).error <= 2
}

test "flashes give way to faint light if the day has no points to spare" {
  faint = "color early\n{light_keys(219, 3, 33, 1)}color late\n{light_keys(343, 1, 212, 1)}"
  bolts = "color white\n{light_keys(664, 1, 10, 846)}{light_keys(813, 2, 7, 904)}"
  wanted = design.parse(
    "points 9\nlimit 500\ncolor blue\n08:30 0\n09:25 17.3\n19:07 17.3\n19:47 0\n{faint}{bolts}"
  )
  expect packed(wanted).played[1..3].all(curve => curve.has(1))
  expect_day_kept(wanted)
}
