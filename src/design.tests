import ./model { Sketch }
import ./to_model

const settings = "points 4\nlimit 100\n"

fn curve_of(keys: Str) -> Curve { parse("{settings}color blue\n{keys}").curves[0] }

test "settings, names, comments and blank lines are read" {
  design = parse(
    "\u{feff}# Tank\r\n\r\nlimit 150.5%\r\ncolor royal  blue # LEDs\r\n\t7:00 0.5\r\npoints 9"
  )
  expect design.names == ["royal blue"] and design.points == 9 and design.limit == 1505
  expect design.curves[0].all(level => level == 5)
}

test "a color fades from key to key, and from its last key to its first" {
  curve = curve_of("06:00 0\n10:00 80\n20:00 100")
  expect curve[360] == 0 and curve[480] == 400 and curve[600] == 800 and curve[1200] == 1000
  expect curve[1439] == 601 and curve[0] == 600
}

test "keys may go on past midnight" {
  curve = curve_of("22:00 0\n00:00 2\n02:00 0")
  expect curve[1380] == 10 and curve[0] == 20 and curve[60] == 10
  expect curve[120..=1320].all(level => level == 0)
}

test "smooth shapes the fade that leads up to its key" {
  curve = curve_of("00:00 0\n04:00 100 smooth\n08:00 0")
  expect [curve[60], curve[120], curve[180], curve[240]] == [156, 500, 843, 1000]
  expect curve[300] == 750
}

fn problem_in(text: Str) -> (Int?, Problem)? {
  _ = parse(text) catch e { return (e.line, e.problem) }
  none
}

test "a mistake in a setting is reported with its line" {
  expect problem_in("\npoint 4") == (2, :unknown_line)
  expect problem_in("points {each("0", "256", "-1", "1.5", "99999999999999999999")}")
    == (1, :bad_points)
  expect problem_in("limit {each("-1", "25500.1", "1.25", "high")}") == (1, :bad_limit)
  expect problem_in("{settings}{each("points 4", "limit 90")}") == (3, :repeated_setting)
}

test "a mistake in a color is reported with its line" {
  expect problem_in(each("color", "color a\u{1b}[2J")) == (1, :bad_name)
  expect problem_in("color a\n0:00 1\ncolor a") == (3, :repeated_color)
  expect problem_in("{settings}color a\ncolor b\n0:00 1") == (3, :color_without_key)
  expect problem_in("07:00 5") == (1, :key_before_color)
}

test "a time must be on the clock" {
  time = each("24:00", "07:60", "7:5", ":30", "-1:00", "7:00:00", "9223372036854775807:00")
  expect problem_in("color a\n{time} 5") == (2, :bad_time)
}

test "a level must be a percentage that the controller can hold" {
  expect problem_in("color a\n07:00 {each("100.1", "-1", "0.05", "dim")}") == (2, :bad_level)
  expect problem_in("color a\n07:00 5 smoothly") == (2, :bad_shape)
}

test "times that repeat or go round twice are refused" {
  time = each("07:00", "12:00", "19:00")
  expect problem_in("color a\n07:00 0\n19:00 5\n{time} 0") == (4, :out_of_order)
}

test "what's missing is named" {
  expect problem_in("") == (none, :no_points)
  expect problem_in("points 4") == (none, :no_limit)
  expect problem_in(settings) == (none, :no_colors)
}

test "there's room for 255 colors" {
  colors = List.filled_by(255, index => "color {index}\n0:00 1\n").join("")
  expect parse("{settings}{colors}").curves.size == 255
  expect problem_in("{colors}color more") == (511, :too_many_colors)
}

test "a damaged design is read or refused, with no panic" (position: u16, new_byte: u8?) {
  var bytes = copy "{settings}color blue # x\n07:00 0\n12:00 80.5% smooth\n01:00 0\n".bytes
  at = Int(position) % bytes.size
  if new_byte is some(byte) { bytes[at] = byte } else { bytes.truncate(at) }
  _ = problem_in(bytes.utf8_lossy())
}

fn expect_read_as(text: Str, sketch: Sketch) {
  design = parse(text)
  expect design.names == sketch.names()
  expect design.points == sketch.points and design.limit == sketch.limit
  expect to_model.curves(design.curves) == sketch.curves()
}

test "any design has the model's curves, however it's spelled" (sketch: Sketch) {
  text = sketch.text()
  expect_read_as(text, sketch)
  expect_read_as(text.replace(".0", "").replace("\n0", "\n"), sketch)
  expect_read_as(
    text.replace(" smooth", "%\tsmooth").replace("\n", " # 12:00 50\r\n\r\n  "),
    sketch,
  )
}

type Hour = Int where 0 <= it <= 5

test "times are taken just when they go once round the clock" (hours: [Hour; 4]) {
  for count in 1..=hours.size {
    // Going through them and back to the first, the clock has to turn over exactly once.
    turns = List.filled_by(count, at => hours[(at + 1) % count] <= hours[at]).count(turn => turn)
    keys = hours[..count].map(hour => "{hour * 4}:00 5\n").join("")
    problem = problem_in("{settings}color a\n{keys}")
    if turns > 1 {
      expect problem == (3 + count, :out_of_order)
      return
    }

    expect problem is none
  }
}
