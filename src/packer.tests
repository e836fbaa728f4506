import ./day { Level, Minute, percent_text }
import ./design
import ./design_helpers { DayLevel, example_text, key_text }
import ./legacy { BadImage, Legacy }
import ./model { Budget, Color, Key, Limit, Sketch }
import ./model_packer { Goal, plain_error }
import ./model_report
import ./moon
import ./schedule_helpers { error_apart_from_dimming, fitted, loses_light, packed }
import ./to_model

fn reef() -> Design { design.parse(example_text()) }

test "on the example, the new packer beats the older one, keeps the dark and keeps the moon" {
  new = packed(reef())
  previous = older(reef())
  expect new.audit.worst.error * 3 < previous.audit.worst.error * 2
  expect new.audit.worst.error <= 39 and new.audit.mean_error < 4.05  // as README.md shows
  expect new.audit.leak_minutes == 0 and previous.audit.leak_minutes > 0
  expect new.played[4][1430] >= 10
}

test "straight fades that fit in the points are played exactly" {
  colors = "color a\n6:47 0\n9:03 77.7\n21:11 0\ncolor b\n6:47 0.9\n9:03 3\n21:11 41"
  expect packed(design.parse("points 3\nlimit 100\n{colors}")).audit.worst.error == 0
}

test "a day that names more times than it needs is still played exactly" {
  keys = "06:30 0\n09:30 5\n12:30 10\n20:00 0\n23:00 0"
  expect packed(design.parse("points 3\nlimit 10\ncolor blue\n{keys}")).audit.worst.error == 0
}

test "with too few points, darkness wins" {
  playback = packed(design.parse("points 2\nlimit 100\ncolor a\n8:00 0\n12:00 90\n16:00 0"))
  expect playback.audit.worst.error == 900 and playback.audit.peak == 0
}

test "two points follow a color that's only dark for a moment" {
  colors = """
    color a
    08:07 22.6
    13:20 97 smooth
    color b
    00:02 27.2 smooth
    00:05 29.8
    03:48 1.5
    07:04 30.3
    14:31 77.6 smooth
    22:08 66.9 smooth
    00:00 1.5 smooth
    color c
    06:54 0
    01:27 73.4
    """
  wanted = design.parse("points 2\nlimit 133\n{colors}")
  played = packed(wanted).played
  expect error_apart_from_dimming(wanted, played) <= 239 and not loses_light(wanted, played)
}

test "a design that's over the limit is played at the limit" {
  playback = packed(design.parse("points 4\nlimit 90\ncolor a\n0:00 100\ncolor b\n0:00 50"))
  expect playback.played[0].all(level => level == 600)
  expect playback.played[1].all(level => level == 300)
}

test "points that break a rule are refused" {
  wanted = design.parse("points 3\nlimit 50\ncolor a\n8:00 0\n12:00 50\n16:00 0")
  dawn = Point { minute: 480, levels: [0] }
  noon = Point { minute: 720, levels: [500] }
  dusk = Point { minute: 960, levels: [0] }
  expect checked(wanted, [dawn, noon, dusk]).audit.worst.error == 0

  expect checked(wanted, [dawn, noon, dusk, Point { ..dusk, minute: 961 }]) fails FailedCheck {
    reason: "it has too many points",
  }

  expect checked(wanted, [dawn, noon, Point { ..dusk, levels: [1] }]) fails FailedCheck {
    reason: "it lights a dark minute",
  }

  expect checked(wanted, [dawn, Point { ..noon, levels: [501] }, dusk]) fails FailedCheck {
    reason: "it passes the limit",
  }

  expect checked(wanted, [noon, dawn, dusk]) fails FailedCheck { reason: "times out of order" }
}

test "a reader that jumps at midnight is caught" {
  wanted = design.parse("points 1\nlimit 100\ncolor a\n12:00 50")
  Legacy.play.answer_next(List.filled_by(1440, minute => u16(if minute == 0 { 0 } else { 500 })))
  expect packed(wanted) fails FailedCheck { reason: "it doesn't fade from point to point" }
}

test "points that are out of order are refused, even if the reader takes them" {
  wanted = design.parse("points 2\nlimit 100\ncolor a\n12:00 50")
  Legacy.play.answer_next(List.filled(1440, u16(500)))
  points = [Point { minute: 900, levels: [500] }, Point { minute: 300, levels: [500] }]
  expect checked(wanted, points) fails FailedCheck {
    reason: "its last point comes before its first",
  }
}

test "any design is packed within the rules, and about as closely as by a plain packer" (
  colors: [Color; 3],
  points: Budget,
  limit: Limit,
) {
  set_time_limit(120s)
  sketch = Sketch { first: colors[0], others: [colors[1], colors[2]], points, limit }
  wanted = design.parse(sketch.text())

  // This plays the image again, and uses nothing of the audit's.
  playback = packed(wanted)
  played = legacy.play(playback.image)
  var worst = 0
  for minute in 0..1440 {
    expect played[0][minute] + played[1][minute] + played[2][minute] <= limit
    for color, curve in wanted.curves {
      expect curve[minute] > 0 or played[color][minute] == 0
      worst = max(worst, (played[color][minute] - curve[minute]).abs())
    }
  }

  expect playback.audit.worst.error == worst
  expect playback.image.size <= 6 + 8 * points

  expect_close(sketch, wanted, played)
}

fn has_flash(sketch: Sketch) -> Bool {
  sketch.curves().any(curve => model_report.stretches(curve).any(stretch => {
    stretch.size <= 15 and stretch.any(minute => curve[minute] > 100)
  }))
}

fn expect_close(sketch: Sketch, wanted: Design, saved: Day) {
  // A flash may be dropped afterwards, whatever its error. flash.tests says when.
  played = if has_flash(sketch) { schedule.play(fitted(wanted)) } else { saved }

  // The search may be an eighth and 1% worse than the plain packer, by the steps that its tolerance
  // takes and its rounding.
  error = Goal.of(sketch).worst_error(to_model.curves(played))
  is_close = error <= plain_error(sketch, sketch.points) * 1.125 + 10.0

  // Points that are set aside for a moon may cost the day more than that, up to 10%.
  has_moon = not moon.find_all(wanted.curves, wanted.limit).is_empty()
  expect is_close or (has_moon and error_apart_from_dimming(wanted, played) <= 100)
}

fn color_of(keys: [(Minute, Level)]) -> Color {
  all = keys.map(((minute, level)) => Key { minute, light: :lit(level), is_smooth: false })
  Color { first: all[0], others: all }
}

test "a day with a flash that's dropped is still searched as closely as by a plain packer" {
  blue = color_of([(480, 0), (540, 300), (1140, 300), (1200, 0)])
  white = color_of([(1320, 0), (1321, 900), (1322, 0)])
  sketch = Sketch { first: blue, others: [white, none], points: 5, limit: 3000 }
  wanted = design.parse(sketch.text())
  expect_close(sketch, wanted, packed(wanted).played)
}

// With so few points the tolerance is wide, and a color that just touches 0 needs one at that time.
type FewPoints = Int where 2 <= it <= 4

test "any design with very few points is packed about as closely as by a plain packer" (
  levels: [[DayLevel; 3]; 3],
  offsets: [Minute; 3],
  dark_at: Minute,
  points: FewPoints,
) {
  set_time_limit(120s)
  colors = List.filled_by(3, color => {
    keys = List.filled_by(3, index => Key {
      minute: (offsets[color] + index * 480) % 1440,
      light: :lit(levels[color][index]),
      is_smooth: false,
    })

    dark = Key { minute: dark_at, light: :dark, is_smooth: false }
    Color { first: if color == 0 { dark } else { keys[0] }, others: keys }
  })

  sketch = Sketch { first: colors[0], others: [colors[1], colors[2]], points, limit: 3000 }
  wanted = design.parse(sketch.text())
  expect_close(sketch, wanted, packed(wanted).played)
}

// Gentle fades stay on one level for minutes at a time, so dim levels are a case of their own.
type DimLevel = Int where 0 <= it <= 100
type Stored = off | dim(DimLevel) | bright(Level)
type Spare = Int where 0 <= it <= 2

fn Stored.level(self) -> Level {
  match self {
    :off => 0
    :dim(level) => level
    :bright(level) => level
  }
}

test "any day that the controller can store is played exactly" (
  first: (Minute, [Stored; 2]),
  others: List<(Minute, [Stored; 2])>,
  spare_points: Spare,
  spare_limit: Spare,
) {
  set_time_limit(120s)
  var stored = ([first] + others.first_items(11)).map(((minute, levels)) => {
    Point { minute, levels: levels.map(level => level.level()) }
  })

  stored.sort_by(point => point.minute)
  stored.dedup_by(point => point.minute)
  brightest = stored.map(point => point.levels.sum()).max() else panic("there's a point")
  var text = "points {stored.size + spare_points}\nlimit {percent_text(brightest + spare_limit)}\n"
  for color in 0..2 {
    text.add("color {color}\n")
    for point in stored { text.add(key_text(point.minute, point.levels[color])) }
  }

  expect packed(design.parse(text)).played == legacy.play(image.encode(stored))
}

test "a day that fills all 255 points is played exactly" {
  keys = List.filled_by(255, index => key_text(3 + index * 1440 / 255, index * 389 % 1001))
  wanted = design.parse("points 255\nlimit 100\ncolor a\n{keys.join("")}")
  expect packed(wanted).played == wanted.curves
}
