// What the keeper reads: the new schedule, and how both packers did.

import csv
import unicode
import ./audit
import ./day { clock_text, day_minutes, percent_text }
import ./design { Design }
import ./packer { Playback }
import ./schedule { Point }
import ./target

pub fn summary(design: Design, points: [Point], older: Playback, newer: Playback) -> Text {
  var text = "The schedule uses {points.size} of {design.points.with_noun("point", "points")}"
  text.add(", in {newer.image.size} bytes.\n\n")
  text.add("{points_table(design, points)}\n{comparison(design, older, newer)}")
  for warning in warnings(design, newer) { text.add("\n{warning}\n") }
  text
}

// A CSV with a row for each minute: what was asked for, and what each packer's schedule plays.
pub fn minutes(design: Design, older: Playback, newer: Playback) -> Text {
  var header: List<Text> = ["time"]
  for name in design.names { header.append(["wanted {name}", "old {name}", "new {name}"]) }
  header.append(["combined wanted", "combined old", "combined new"])

  var writer = csv.Writer.for_programs(',', :lf)
  writer.write_row(header)
  days = [design.curves, older.played, newer.played]
  for minute in 0..day_minutes {
    writer.write_cell(clock_text(minute))
    for color in 0..design.names.size {
      for curves in days { writer.write_cell(percent_text(curves[color][minute])) }
    }

    for curves in days {
      writer.write_cell(percent_text(audit.combined(curves, minute)))
    }

    writer.end_row()
  }

  writer.take_text()
}

fn points_table(design: Design, points: [Point]) -> Text {
  var rows: List<List<Text>> = [["time"] + design.names]
  for point in points {
    rows.push([clock_text(point.minute)] + point.levels.map(level => percent(level)))
  }

  table_of(rows)
}

fn comparison(design: Design, older: Playback, newer: Playback) -> Text {
  var rows: List<List<Text>> = [
    ["", "old packer", "new packer"],
    row("worst error", older, newer, it => percent(it.audit.worst.error)),
    row("  in", older, newer, it => where_worst(it, design.names[it.audit.worst.color])),
    row("  at", older, newer, it => where_worst(it, clock_text(it.audit.worst.minute))),
    row("mean error", older, newer, it => "{(it.audit.mean_error / 10.0).to_fixed(2)}%"),
    row("minutes of light in darkness", older, newer, it => "{it.audit.leak_minutes}"),
    row("highest combined brightness", older, newer, it => percent(it.audit.peak)),
  ]

  // Dimming can be most of the error, which would hide how well each packer did.
  if is_over_limit(design) {
    dimmed = target.dimmed_day(design.curves, design.limit)
    rows.push(row("worst error, apart from dimming", older, newer, it => {
      percent(audit.worst_miss(dimmed, it.played).error)
    }))
  }

  table_of(rows)
}

fn row(label: Str, older: Playback, newer: Playback, cell: fn(Playback) -> Text) -> List<Text> {
  [label, cell(older), cell(newer)]
}

fn where_worst(playback: Playback, place: Str) -> Text {
  if playback.audit.worst.error == 0 { "-" } else { place }
}

fn warnings(design: Design, newer: Playback) -> List<Text> {
  var lines = List<Text>()
  if is_over_limit(design) {
    asked = percent(audit.peak(design.curves))
    lines.push("The design asks for up to {asked}, so it's dimmed to {percent(design.limit)}.")
  }

  for color, name in design.names {
    for lost in audit.lost_stretches(design.curves[color], newer.played[color]) {
      when = "from {clock_text(lost.first)} to {clock_text(lost.last)}"
      lines.push("The color {name} stays off {when}. It needs more points, or a higher limit.")
    }
  }

  lines
}

fn is_over_limit(design: Design) -> Bool { audit.peak(design.curves) > design.limit }

fn percent(tenths: Size) -> Text { "{percent_text(tenths)}%" }

// The first column has labels, and the others have numbers.
fn table_of(rows: [List<Text>]) -> Text {
  unicode.format_table(rows, List.filled_by(rows[0].size, column => {
    if column == 0 { unicode.Align.left } else { unicode.Align.right }
  }))
}
