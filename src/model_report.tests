// The model's playback and reports. Like model.tests, it calls none of the program's code.

import ./model { Key, Sketch, curve_of, tenths_text, time_text }

type Day = List<List<Int>>
pub data Point { minute: Int, levels: List<Int> }

// Reads an image as legacy/reef.h describes it. Its checksum is left to the C reader.
pub fn points_in(image: [u8]) -> List<Point> {
  words = image[4..image.size - 2].chunks(2).map(pair => Int(pair[0]) + 256 * Int(pair[1]))
  words.chunks(1 + Int(image[2])).map(point => Point { minute: point[0], levels: copy point[1..] })
}

pub fn play(points: [Point]) -> Day {
  List.filled_by(points[0].levels.size, color => curve_of(points.map(point => {
    Key { minute: point.minute, light: :lit(point.levels[color]), is_smooth: false }
  })))
}

pub fn combined(day: Day) -> List<Int> {
  List.filled_by(1440, minute => day.sum(curve => curve[minute]))
}

pub fn highest(numbers: [Int]) -> Int { numbers.max() else panic("there are some") }

pub fn dimmed(day: Day, limit: Int) -> Day {
  totals = combined(day)
  day.map(curve => List.filled_by(1440, minute => {
    if totals[minute] > limit { curve[minute] * limit / totals[minute] } else { curve[minute] }
  }))
}

fn old_points(sketch: Sketch) -> List<Point> {
  day = dimmed(sketch.curves(), sketch.limit)
  List.filled_by(sketch.points, index => {
    minute = index * 1440 / sketch.points
    Point { minute, levels: day.map(curve => curve[minute]) }
  })
}

// Each color's error at 00:00, then each one's at 00:01, and so on.
pub fn errors(wanted: Day, played: Day) -> List<Int> {
  List.filled_by(1440 * wanted.size, at => {
    (minute, color) = (at / wanted.size, at % wanted.size)
    (wanted[color][minute] - played[color][minute]).abs()
  })
}

pub fn percent(tenths: Int) -> Text { "{tenths_text(tenths)}%" }

// One packer's column of the summary, as each row's label and cell.
fn column(sketch: Sketch, played: Day) -> List<(Text, Text)> {
  wanted = sketch.curves()
  all = errors(wanted, played)
  worst = highest(all)
  at = all.find(worst) else panic("it's one of them")
  colors = List.filled_by(wanted.size, color => color)
  leaks = List.filled_by(1440, minute => {
    colors.any(color => wanted[color][minute] == 0 and played[color][minute] != 0)
  })

  var cells: List<(Text, Text)> = [
    ("worst error", percent(worst)),
    ("  in", if worst == 0 { "-" } else { sketch.names()[at % wanted.size] }),
    ("  at", if worst == 0 { "-" } else { time_text(at / wanted.size) }),
    ("mean error", "{(F64(all.sum()) / F64(all.size) / 10.0).to_fixed(2)}%"),
    ("minutes of light in darkness", "{leaks.count(is_leak => is_leak)}"),
    ("highest combined brightness", percent(highest(combined(played)))),
  ]

  if highest(combined(wanted)) > sketch.limit {
    undimmed_worst = highest(errors(dimmed(wanted, sketch.limit), played))
    cells.push(("worst error, apart from dimming", percent(undimmed_worst)))
  }

  cells
}

// The minutes of each stretch of light. They're listed from the day's first dark minute, so one
// that's lit at 00:00 is last.
pub fn stretches(wanted: [Int]) -> List<List<Int>> {
  if not wanted.has(0) { return [List.filled_by(1440, minute => minute)] }

  two_days = wanted + wanted
  var found = List<List<Int>>()
  for first in 1..=1440 {
    if two_days[first - 1] > 0 or two_days[first] == 0 { continue }
    length = two_days[first..].find(0) else panic("it's dark at some time")
    found.push(List.filled_by(length, elapsed => (first + elapsed) % 1440))
  }

  found
}

fn times_of(stretch: [Int]) -> Text {
  "from {time_text(stretch[0])} to {time_text(stretch[stretch.size - 1])}"
}

// What the keeper is told of a stretch of one color, after that color's name.
fn warnings(stretch: [Int], written: [Int], allowed: [Int], played: [Int]) -> List<Text> {
  ending = "{times_of(stretch)}. It needs more points."
  (got, owed) = (stretch.map(minute => played[minute]), stretch.map(minute => allowed[minute]))
  var found = List<Text>()
  if low_peak_warning(stretch, allowed, played) is some(words) {
    found.push(words)
  } else if F64(got.sum()) < F64(owed.sum()) / 2.0 {
    found.push("gets {percent((1000 * got.sum()).floor_div(owed.sum()))} of its light, {ending}")
  }

  asked = highest(stretch.map(minute => written[minute]))
  if highest(got) - asked > 100 {
    found.push("reaches {percent(highest(got))}, above its {percent(asked)}, {ending}")
  }

  found
}

// These are the only warnings that count in the rule for flashes.
pub fn low_peak_warning(stretch: [Int], allowed: [Int], played: [Int]) -> Text? {
  when = times_of(stretch)
  got = highest(stretch.map(minute => played[minute]))
  owed = highest(stretch.map(minute => allowed[minute]))
  if got == 0 {
    return "stays off {when}. It needs more points, or a higher limit."
  }

  if F64(got) >= F64(owed) / 2.0 { return none }
  "peaks at {percent(got)}, not {percent(owed)}, {when}. It needs more points."
}

pub fn table_text(rows: [List<Text>]) -> Text {
  widths = List.filled_by(rows[0].size, at => highest(rows.map(row => Int(row[at].size))))
  var text = ""
  for row in rows {
    text.add(row[0].pad_end(widths[0]))
    for at in 1..row.size { text.add(row[at].pad_start(widths[at] + 2)) }
    text.add("\n")
  }

  text
}

// What should be printed for a design, if this is the image that was saved.
pub fn summary(sketch: Sketch, image: [u8]) -> Text {
  (wanted, points) = (sketch.curves(), points_in(image))
  played = play(points)
  allowed = if sketch.points == 1 { "1 point" } else { "{sketch.points} points" }
  var text = "The schedule uses {points.size} of {allowed}, in {image.size} bytes.\n\n"

  var listed: List<List<Text>> = [["time"] + sketch.names()]
  for point in points {
    listed.push([time_text(point.minute)] + point.levels.map(level => percent(level)))
  }

  older = column(sketch, play(old_points(sketch)))
  var compared: List<List<Text>> = [["", "old packer", "new packer"]]
  for at, (label, cell) in column(sketch, played) { compared.push([label, older[at].1, cell]) }
  text.add("{table_text(listed)}\n{table_text(compared)}")

  asked = highest(combined(wanted))
  if asked > sketch.limit {
    text.add("\nThe design asks for up to {percent(asked)}, ")
    text.add("so it's dimmed to {percent(sketch.limit)}.\n")
  }

  reachable = dimmed(wanted, sketch.limit)
  for color, name in sketch.names() {
    for stretch in stretches(wanted[color]) {
      for words in warnings(stretch, wanted[color], reachable[color], played[color]) {
        text.add("\nThe color {name} {words}\n")
      }
    }
  }

  text
}

// The same, with --minutes, and with any images that were saved for weeks.
pub fn minutes(sketch: Sketch, image: [u8], weeks: [List<u8>] = []) -> Text {
  days = [sketch.curves(), play(old_points(sketch)), play(points_in(image))]
  kinds = ["wanted", "old", "new"]
  var columns = List<(Text, List<Int>)>()
  for color, name in sketch.names() {
    for at, kind in kinds { columns.push(("{kind} {name}", days[at][color])) }
  }

  for at, kind in kinds { columns.push(("combined {kind}", combined(days[at]))) }
  for at, week in weeks {
    columns.push(("combined week {at + 1}", combined(play(points_in(week)))))
  }

  var text = "time"
  for (heading, _) in columns {
    text.add(if heading.has(',') { ",\"{heading.replace("\"", "\"\"")}\"" } else { ",{heading}" })
  }

  for minute in 0..1440 {
    text.add("\n{time_text(minute)}")
    for (_, levels) in columns { text.add(",{tenths_text(levels[minute])}") }
  }

  text + "\n"
}
