// What the keeper reads: the new schedule, and how both packers did.

import csv
import unicode
import ./audit { Miss, Stretch }
import ./day { Curve, Day, clock_text, day_minutes, percent_text }
import ./design { Design }
import ./packer { Playback }
import ./ramp { NightLight, Week }
import ./schedule { Point }
import ./target

// How far a stretch of light may peak above its design with no warning.
const max_overshoot = 100

// Whether a table has this text in a column, in a row that has this label.
spec fn has_cell(row: [Text], label: Str, column: Int, text: Str) -> Bool {
  0 < column < row.size and row[0] == label and row[column] == text
}

// Whether a column gives this worst error, with its color and time unless it's 0.
spec fn tells_worst(rows: [List<Text>], column: Int, names: [Text], worst: Miss) -> Bool {
  time = "{(worst.minute / 60).zero_pad(2)}:{(worst.minute % 60).zero_pad(2)}"
  rows.size > 3
    and has_cell(rows[1], "worst error", column, "{worst.error / 10}.{worst.error % 10}%")
    and if worst.error > 0 {
      worst.color < names.size
        and has_cell(rows[2], "  in", column, names[worst.color])
        and has_cell(rows[3], "  at", column, time)
    }
}

// Whether each packer's own worst error is under its name.
spec fn compares(rows: [List<Text>], names: [Text], older: Miss, newer: Miss) -> Bool {
  tells_worst(rows, 1, names, older)
    and tells_worst(rows, 2, names, newer)
    and has_cell(rows[0], "", 1, "old packer")
    and has_cell(rows[0], "", 2, "new packer")
}

pub fn summary(
  design: Design,
  points: [Point],
  older: Playback,
  newer: Playback,
  weeks: [Week],
) -> Text {
  claim any unicode.format_table(rows, _) returned table {
    result.contains(table) and compares(rows, design.names, older.audit.worst, newer.audit.worst)
  }

  used = "{points.size} of {design.points.with_noun("point", "points")}"
  above =
    "The schedule uses {used}, in {newer.image.size} bytes.\n\n{points_table(design, points)}\n"
  var below = warnings(design, newer).map(warning => "\n{warning}\n").join("")
  if not weeks.is_empty() { below.add("\n{weeks_table(design, newer, weeks)}") }
  compared = table_of(comparison(design, older, newer))
  text = above + compared + below
  prove appears_at(text.bytes, compared.bytes, above.size)
  text
}

// A CSV with a row for each minute: what was asked for, and what each schedule plays.
pub fn minutes(design: Design, older: Playback, newer: Playback, weeks: [Week]) -> Text {
  var header: List<Text> = ["time"]
  for name in design.names { header.append(["wanted {name}", "old {name}", "new {name}"]) }
  header.append(["combined wanted", "combined old", "combined new"])
  for number in 1..=weeks.size { header.push("combined week {number}") }

  var writer = csv.Writer.for_programs(',', :lf)
  writer.write_row(header)
  days = [design.curves, older.played, newer.played]
  for minute in 0..day_minutes {
    writer.write_cell(clock_text(minute))
    for color in 0..design.names.size {
      for curves in days { writer.write_cell(percent_text(curves[color][minute])) }
    }

    for curves in days {
      writer.write_cell(percent_text(audit.combined(curves, minute)))
    }

    for week in weeks {
      writer.write_cell(percent_text(audit.combined(week.playback.played, minute)))
    }

    writer.end_row()
  }

  writer.take_text()
}

fn points_table(design: Design, points: [Point]) -> Text {
  var rows: List<List<Text>> = [["time"] + design.names]
  for point in points {
    rows.push([clock_text(point.minute)] + point.levels.map(level => percent(level)))
  }

  table_of(rows)
}

fn comparison(design: Design, older: Playback, newer: Playback) -> List<List<Text>> {
  claim compares(result, design.names, older.audit.worst, newer.audit.worst)

  var rows: List<List<Text>> = [
    ["", "old packer", "new packer"],
    row("worst error", older, newer, it => percent(it.audit.worst.error)),
    row("  in", older, newer, it => where_worst(it, design.names[it.audit.worst.color])),
    row("  at", older, newer, it => where_worst(it, clock_text(it.audit.worst.minute))),
    row("mean error", older, newer, it => "{(it.audit.mean_error / 10.0).to_fixed(2)}%"),
    row("minutes of light in darkness", older, newer, it => "{it.audit.leak_minutes}"),
    row("highest combined brightness", older, newer, it => percent(it.audit.peak)),
  ]

  // Dimming can be most of the error, which would hide how well each packer did.
  if is_over_limit(design) {
    dimmed = target.dimmed_day(design.curves, design.limit)
    rows.push(row("worst error, apart from dimming", older, newer, it => {
      percent(audit.worst_miss(dimmed, it.played).error)
    }))
  }

  rows
}

fn row(label: Str, older: Playback, newer: Playback, cell: fn(Playback) -> Text) -> List<Text> {
  [label, cell(older), cell(newer)]
}

fn where_worst(playback: Playback, place: Str) -> Text {
  if playback.audit.worst.error == 0 { "-" } else { place }
}

fn warnings(design: Design, newer: Playback) -> List<Text> {
  var lines = List<Text>()
  if is_over_limit(design) {
    asked = percent(audit.peak(design.curves))
    lines.push("The design asks for up to {asked}, so it's dimmed to {percent(design.limit)}.")
  }

  dimmed = target.dimmed_day(design.curves, design.limit)
  for color, name in design.names {
    for lit in audit.lit_stretches(design.curves[color]) {
      played = newer.played[color]
      for problem in [
        shortfall(lit, dimmed[color], played),
        excess(lit, design.curves[color], played),
      ] {
        if problem is some(words) { lines.push("The color {name} {words}") }
      }
    }
  }

  lines
}

fn shortfall(lit: Stretch, dimmed: Curve, played: Curve) -> Text? {
  highest = lit.highest_in(played)
  if highest == 0 {
    return "stays off {times_of(lit)}. It needs more points, or a higher limit."
  }

  if lit.falls_short(dimmed, played) {
    return needs_points("peaks at {percent(highest)}, not {percent(lit.highest_in(dimmed))}", lit)
  }

  (given, asked) = (lit.total_in(played), lit.total_in(dimmed))
  if given * 2 >= asked { return none }
  needs_points("gets {percent(given * 1000 / asked)} of its light", lit)
}

fn excess(lit: Stretch, written: Curve, played: Curve) -> Text? {
  (highest, asked) = (lit.highest_in(played), lit.highest_in(written))
  if highest <= asked + max_overshoot { return none }
  needs_points("reaches {percent(highest)}, above its {percent(asked)}", lit)
}

fn needs_points(problem: Str, lit: Stretch) -> Text {
  "{problem}, {times_of(lit)}. It needs more points."
}

fn times_of(lit: Stretch) -> Text { "from {clock_text(lit.first)} to {clock_text(lit.last)}" }

fn weeks_table(design: Design, full: Playback, weeks: [Week]) -> Text {
  dimmed = target.dimmed_day(design.curves, design.limit)
  night = NightLight.of(design.curves)
  var rows: List<List<Text>> = [["week", "share", "daily light", "highest", "worst error"]]
  for index, week in weeks {
    rows.push(["{index + 1}"] + figures(week.playback, week.share, dimmed, night))
  }

  rows.push(["full"] + figures(full, ramp.full_share, dimmed, night))
  table_of(rows)
}

fn figures(playback: Playback, share: ramp.Share, dimmed: Day, night: NightLight) -> List<Text> {
  asked = total_light(dimmed)
  daily = if asked == 0 { "-" } else { percent(total_light(playback.played) * 1000 / asked) }
  worst = audit.worst_miss(ramp.scaled_day(dimmed, share, night), playback.played)
  ["{share}%", daily, percent(playback.audit.peak), percent(worst.error)]
}

fn total_light(curves: Day) -> Int { curves.sum(curve => curve.sum()) }

fn is_over_limit(design: Design) -> Bool { audit.peak(design.curves) > design.limit }

fn percent(tenths: Size) -> Text { "{percent_text(tenths)}%" }

// The first column has labels, and the others have numbers.
fn table_of(rows: [List<Text>]) -> Text {
  unicode.format_table(rows, List.filled_by(rows[0].size, column => {
    if column == 0 { unicode.Align.left } else { unicode.Align.right }
  }))
}
