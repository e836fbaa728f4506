// Designs for tests to draw, and a slow, plain model of what they mean. It's written from README.md
// and NOTES.md, and calls none of the program's code, so that one slip can't change both.

pub type Minute = Int where 0 <= it < 1440
pub type Level = Int where 0 <= it <= 1000

// Darkness and moonlight are cases of their own, so that generated designs often have them.
pub type Light = dark | moon | lit(Level)
pub data Key { minute: Minute, light: Light, is_smooth: Bool }

pub fn Key.level(self) -> Level {
  match @light {
    :dark => 0
    :moon => 15
    :lit(tenths) => tenths
  }
}

pub fn time_text(minute: Int) -> Text {
  "{minute / 600}{minute / 60 % 10}:{minute % 60 / 10}{minute % 10}"
}

pub fn tenths_text(tenths: Int) -> Text { (F64(tenths) / 10.0).to_fixed(1) }

pub fn Key.line(self) -> Text {
  "{time_text(@minute)} {tenths_text(@level())}{if @is_smooth { " smooth" } else { "" }}\n"
}

pub data Color { first: Key, others: List<Key> }

// Once round the clock from the first, so they often cross midnight.
pub fn Color.keys(self) -> List<Key> {
  var keys = ([@first] + @others).sorted_by(key => (key.minute < @first.minute, key.minute))
  keys.dedup_by(key => key.minute)
  keys
}

// Lays yesterday, today and tomorrow end to end, so that midnight needs no care.
pub fn curve_of(keys: [Key]) -> List<Int> {
  in_order = keys.sorted_by(key => key.minute)
  timeline = [-1440, 0, 1440].flat_map(day => in_order.map(key => (day + key.minute, key)))
  List.filled_by(1440, now => {
    next = timeline.count(((time, _)) => time <= now)
    ((start, from), (end, to)) = (timeline[next - 1], timeline[next])
    (t, span, rise) = (now - start, end - start, to.level() - from.level())
    from.level()
      + if to.is_smooth {
        (rise * (3 * t.pow(2) * span - 2 * t.pow(3))).floor_div(span.pow(3))
      } else {
        (rise * t).floor_div(span)
      }
  })
}

pub type Budget = Int where 1 <= it <= 20
pub type Limit = Int where 0 <= it <= 3000
pub data Sketch { first: Color, others: [Color?; 2], points: Budget, limit: Limit }

pub fn Sketch.colors(self) -> List<Color> { [@first] + @others.filter_map(color => color) }

pub fn Sketch.names(self) -> List<Text> {
  names: List<Text> = ["red", "royal blue", "white, \"warm\""]
  copy names[..@colors().size]
}

pub fn Sketch.curves(self) -> List<List<Int>> { @colors().map(color => curve_of(color.keys())) }

pub fn Sketch.text(self) -> Text {
  var text = "points {@points}\nlimit {tenths_text(@limit)}\n"
  for index, color in @colors() {
    text.add("color {@names()[index]}\n")
    for key in color.keys() { text.add(key.line()) }
  }

  text
}
