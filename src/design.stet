// The day that a keeper asks for, and the file that describes it. README.md has the file's format.

import ./day { Brightness, Curve, Day, Level, Minute, PointCount, Span }
import ./day { after, day_minutes, fade, max_colors, span_between }

pub data Design { names: List<Text>, curves: Day, points: PointCount, limit: Brightness }
  where names.size == curves.size

pub table Problem   | message: Str {
  unknown_line      | "expected points, limit, color, or a time and a level such as 07:30 40"
  bad_points        | "points must be a whole number from 1 to 255"
  bad_limit         | "the limit must be a percentage from 0 to 25500, with at most one decimal"
  repeated_setting  | "this was already set"
  bad_name          | "a color needs a name, without control characters"
  repeated_color    | "there's already a color with this name"
  too_many_colors   | "the controller has room for only 255 colors"
  key_before_color  | "a color line has to come before its times"
  bad_time          | "a time must be from 00:00 to 23:59"
  bad_level         | "a level must be a percentage from 0 to 100, with at most one decimal"
  bad_shape         | "only the word smooth can follow a level"
  out_of_order      | "a color's times must go once round the clock, in order"
  color_without_key | "this color has no times"
  no_points         | "there's no points line, such as: points 12"
  no_limit          | "there's no limit line, such as: limit 250"
  no_colors         | "there's no color line, such as: color blue"
}

// `line` is none if the problem is that something is missing from the whole file.
pub data Mistake { line: Int?, problem: Problem }

// A level that a color reaches at a time. `is_smooth` is about the fade that leads up to it.
type Key { minute: Minute, level: Level, is_smooth: Bool }

type Color { name: Text, line: Int, keys: List<Key> = [] }
  claim goes_once_round(@keys)

// How long after a color's first key a minute is.
spec fn since_first(keys: [Key], minute: Int) -> Int {
  first = keys.first() else return 0
  if minute >= first.minute { minute - first.minute } else { minute - first.minute + 1440 }
}

spec fn goes_once_round(keys: [Key]) -> Bool {
  every later in 0..keys.size {
    every earlier in 0..later {
      since_first(keys, keys[earlier].minute) < since_first(keys, keys[later].minute)
    }
  }
}

// What has been read so far.
type Draft { points: PointCount? = none, limit: Brightness? = none, colors: List<Color> = [] }

pub fn parse(text: Str) -> Design {
  var draft = Draft {}
  for index, line in text.trim_prefix("\u{feff}").lines() {
    (content, _) = line.cut('#')
    draft.read_line(content.words().list(), index + 1) catch problem {
      fail Mistake { line: index + 1, problem }
    }
  }

  if draft.colors.first_where(color => color.keys.is_empty()) is some(color) {
    fail Mistake { line: color.line, problem: :color_without_key }
  }

  points = draft.points else fail Mistake { line: none, problem: :no_points }
  limit = draft.limit else fail Mistake { line: none, problem: :no_limit }
  if draft.colors.is_empty() { fail Mistake { line: none, problem: :no_colors } }

  names = draft.colors.map(color => color.name)
  Design { names, curves: draft.colors.map(color => curve_through(color.keys)), points, limit }
}

fn Draft.read_line(edit self, words: [Str], line: Int) {
  match words {
    [] => {}
    ["points", count] => {
      if @points is not none { fail Problem.repeated_setting }
      @points = parse_points(count) else fail Problem.bad_points
    }
    ["limit", percent] => {
      if @limit is not none { fail Problem.repeated_setting }
      tenths = parse_percent(percent) else fail Problem.bad_limit
      @limit = Brightness.of(tenths) else fail Problem.bad_limit
    }
    ["color", ..] => @add_color(words[1..].join(" "), line)
    [time, level, ..] if time.has(':') => @add_key(parse_key(time, level, words[2..]))
    else => fail Problem.unknown_line
  }
}

fn Draft.add_color(edit self, name: Str, line: Int) {
  if name.is_empty() or name.chars.any(c => c.is_unsafe_to_print()) { fail Problem.bad_name }
  if @colors.any(color => color.name == name) { fail Problem.repeated_color }
  if @colors.size == max_colors { fail Problem.too_many_colors }
  @colors.push(Color { name, line })
}

// A color's keys may start at any time and go on past midnight, as moonlight's often do.
fn Draft.add_key(edit self, key: Key) {
  edit color = @colors.last() else fail Problem.key_before_color
  if color.keys.last() is some(last) {
    left_in_day = span_between(last.minute, color.keys[0].minute)
    if span_between(last.minute, key.minute) >= left_in_day { fail Problem.out_of_order }
  }

  color.keys.push(key)
}

fn parse_key(time: Str, percent: Str, rest: [Str]) -> Key {
  minute = parse_time(time) else fail Problem.bad_time
  tenths = parse_percent(percent) else fail Problem.bad_level
  level = Level.of(tenths) else fail Problem.bad_level
  match rest {
    [] => Key { minute, level, is_smooth: false }
    ["smooth"] => Key { minute, level, is_smooth: true }
    else => fail Problem.bad_shape
  }
}

fn parse_points(text: Str) -> PointCount? { PointCount.of(try text.parse_digits(10)) }

fn parse_time(text: Str) -> Minute? {
  (hour_digits, some(minute_digits)) = text.cut(':') else return none
  hour = try hour_digits.parse_digits(10)
  minute = try minute_digits.parse_digits(10)
  if hour >= 24 or minute >= 60 or minute_digits.size != 2 { return none }
  Minute(hour * 60 + minute)
}

type Percent = Decimal(1)

// Returns tenths of a percent.
fn parse_percent(text: Str) -> Int? { Percent.read(text.trim_suffix("%"))?.units }

// Whether a curve is at a key's level at its time, and stays between that and the next key's level
// until the next. So between two keys at 0 it's dark.
spec fn follows_key(curve: [Level], keys: [Key], index: Int) -> Bool {
  from = keys[index]
  to = keys[if index + 1 < keys.size { index + 1 } else { 0 }]
  end = if index + 1 < keys.size { since_first(keys, to.minute) } else { 1440 }
  curve[from.minute] == from.level and every minute in 0..1440 {
    if since_first(keys, from.minute) <= since_first(keys, minute) < end {
      min(from.level, to.level) <= curve[minute] <= max(from.level, to.level)
    }
  }
}

// The last key fades into the first, as the controller's points do.
fn curve_through(keys: [Key]) -> Curve {
  proved require goes_once_round(keys)
  claim every index in 0..keys.size { follows_key(result, keys, index) }

  var curve = List.filled(day_minutes, Level(0))
  for index, from in keys {
    // The keys go round only once, so no fade overwrites an earlier one.
    invariant curve.size == 1440 and every done in 0..index { follows_key(curve, keys, done) }

    to = keys[(index + 1) % keys.size]
    span = span_between(from.minute, to.minute)
    spec earlier = curve
    spec start = since_first(keys, from.minute)
    for elapsed in 0..span {
      invariant curve.size == 1440 and if elapsed > 0 { curve[from.minute] == from.level }
      invariant every minute in 0..1440 {
        if start <= since_first(keys, minute) < start + elapsed {
          min(from.level, to.level) <= curve[minute] <= max(from.level, to.level)
        } else {
          curve[minute] == earlier[minute]
        }
      }

      curve[after(from.minute, elapsed)] = if to.is_smooth {
        smooth_fade(from.level, to.level, span, elapsed)
      } else {
        fade(from.level, to.level, span, elapsed)
      }
    }
  }

  curve
}

// A fade that starts and ends gently, by the "smoothstep" curve 3t² - 2t³.
fn smooth_fade(from: Level, to: Level, span: Span, elapsed: Int) -> Level {
  require 0 <= elapsed <= span
  claim min(from, to) <= result <= max(from, to) and if elapsed == 0 { result == from }

  whole = span * span * span
  done = elapsed * elapsed * (3 * span - 2 * elapsed)
  prove 0 <= done <= whole
  (from * (whole - done) + to * done) / whole
}
