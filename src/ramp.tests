import ./day { Minute }
import ./design_helpers { light_keys }
import ./legacy { Legacy }
import ./model { Color, Key, Sketch }
import ./model_ramp { Ramp }
import ./model_report
import ./schedule_helpers { safe_points }
import ./to_model

expect weekly_shares(50, 4) == [50, 62, 75, 87] and weekly_shares(99, 1) == [99]

test "any ramp has the model's shares" (ramp: Ramp) {
  expect weekly_shares(ramp.acclimate, ramp.weeks)
    == List.filled_by(ramp.weeks, passed => Share(ramp.share(passed + 1)))
}

test "a level rounds down, but stays lit" {
  levels: List<Level> = [0, 1, 9, 19, 20, 999, 1000]
  expect levels.map(level => scaled_level(level, 10, lowest_floor, false))
    == [0, 1, 1, 1, 2, 99, 100]
  expect levels.map(level => scaled_level(level, 10, lowest_floor, true)) == levels
}

test "a lit level is raised to the floor, but never above its full level" {
  levels: List<Level> = [0, 1, 49, 50, 51, 99, 100, 102, 1000]
  expect levels.map(level => scaled_level(level, 50, 5, false))
    == [0, 1, 49, 50, 50, 50, 50, 51, 500]
  expect levels.map(level => scaled_level(level, 50, 5, true)) == levels
}

const daytime = "color blue\n08:00 0\n10:00 80\n18:00 80\n20:00 0\n"

// How many minutes of the last color are night light.
fn night_minutes(colors: Str) -> Int {
  night = NightLight.of(design.parse("points 9\nlimit 5\n{colors}").curves)
  night.by_color[night.by_color.size - 1].count(is_night_light => is_night_light)
}

test "a moon and a steady glow are night light, but a faint red at noon isn't" {
  expect night_minutes("{daytime}color moon\n23:00 0\n00:00 6\n01:00 0") == 119
  expect night_minutes("{daytime}color glow\n00:00 0.5") == 1440
  expect night_minutes("{daytime}color red\n07:00 0\n12:00 8\n21:00 0") == 0
}

test "a daytime color's own moon is night light, but not its dawn" {
  expect night_minutes("{daytime}23:00 0\n00:00 6\n01:00 0") == 119
}

test "a color that's never dark is one stretch, judged at its peak" {
  expect night_minutes("{daytime}color glow\n00:00 1\n12:00 2") == 0
  expect night_minutes("{daytime}color glow\n00:00 2\n12:00 1") == 1440
}

test "it's night at 10% as written, but not at 10.1%, whatever the limit" {
  moon = "color moon\n23:00 0\n00:00 6\n01:00 0"
  expect night_minutes("color a\n00:00 10\ncolor b\n00:00 10\n{moon}") == 119
  expect night_minutes("color a\n00:00 10.1\n{moon}") == 0
  expect night_minutes("color a\n00:00 10.1") == 0
}

test "one minute of a flat peak is enough to make night light" {
  // Blue is above 10% from 08:16 to 19:44.
  (start, end) = each((495, 600), (600, 1185), (496, 1184))
  red = light_keys(start - 1, 1, end - start, 50)
  expect night_minutes("{daytime}color red\n{red}")
    == if start == 496 { 0 } else { end - start + 1 }
}

// Levels on both sides of 10%, so that drawn designs often have some night and some day.
type Dusky = Int where 0 <= it <= 130

fn dusky_color(keys: [(Minute, Dusky?)]) -> Color {
  all = keys.map(((minute, level)) => {
    Key {
      minute,
      light: if level is some(tenths) { :lit(tenths) } else { :dark },
      is_smooth: false,
    }
  })

  Color { first: all[0], others: all }
}

test "any minute of any design is scaled as the model's is" (
  keys: [[(Minute, Dusky?); 6]; 3],
  share: Share,
  floor: Floor,
) {
  colors = keys.map(color => dusky_color(color))
  sketch = Sketch { first: colors[0], others: [colors[1], colors[2]], points: 1, limit: 50 }
  wanted = design.parse(sketch.text()).curves
  points =
    List.filled_by(1440, minute => Point { minute, levels: wanted.map(curve => curve[minute]) })
  night = NightLight.of(wanted)
  for lowest in [lowest_floor, floor] {
    expect to_model.points(scaled_points(points, share, lowest, night))
      == model_ramp.scaled(sketch, to_model.points(points), share, lowest.units)
  }
}

// The search is slow, and any safe points will do, so these are drawn.
test "any ramp only gets brighter, and keeps the dark, the limit and its floor" (
  sketch: Sketch,
  first: (Minute, [Level; 3]),
  others: List<(Minute, [Level; 3])>,
  ramp: Ramp,
  given_floor: Floor?,
) {
  set_time_limit(120s)
  floor = given_floor else lowest_floor
  wanted = design.parse(sketch.text())
  points = safe_points(wanted, [first] + others.first_items(sketch.points - 1))
  weeks = checked_weeks(wanted, points, weekly_shares(ramp.acclimate, ramp.weeks), floor)
  expect weeks.size == ramp.weeks

  var later = model_report.play(to_model.points(points))
  for week in reverse weeks {
    played = model_report.play(model_report.points_in(week.playback.image))
    expect model_report.highest(model_report.combined(played)) <= sketch.limit
    for color, curve in played {
      for minute, level in curve {
        expect level <= later[color][minute] and (wanted.curves[color][minute] > 0 or level == 0)
      }
    }

    // A color only goes below the floor in a fade that the full schedule takes below it too.
    for index, from in points {
      to = points[(index + 1) % points.size]
      for color, curve in played {
        if min(from.levels[color], to.levels[color]) < floor.units { continue }
        for elapsed in 0..day.span_between(from.minute, to.minute) {
          expect curve[day.after(from.minute, elapsed)] >= floor.units
        }
      }
    }

    later = played
  }
}

test "a week that fails its playback fails the ramp" {
  wanted = design.parse("points 1\nlimit 100\ncolor a\n12:00 50")
  Legacy.play.answer_next(List.filled(1440, u16(250)))
  Legacy.play.answer_next(List.filled(1440, u16(500)))
  points = [Point { minute: 0, levels: [500] }]
  expect checked_weeks(wanted, points, [50, 75], lowest_floor) fails packer.FailedCheck {
    reason: "it doesn't fade from point to point",
  }
}
