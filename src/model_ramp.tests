// The model's weeks of acclimation. Like model.tests, it calls none of the program's code.

import ./model { Sketch }
import ./model_report { Point, combined, highest, percent, play, points_in, stretches }

pub type Percent = Int where 10 <= it <= 99
pub type Weeks = Int where 1 <= it <= 52
pub type FloorTenths = Int where 1 <= it <= 200
pub data Ramp { acclimate: Percent, weeks: Weeks }

// The first week is number 1.
pub fn Ramp.share(self, week: Int) -> Int {
  (@acclimate * @weeks + (100 - @acclimate) * (week - 1)).floor_div(@weeks)
}

// For each color, the minutes in which it's night light.
fn night_minutes(sketch: Sketch) -> List<Set<Int>> {
  wanted = sketch.curves()
  wanted.map(curve => {
    var found = Set<Int>()
    for stretch in stretches(curve) {
      peak = highest(stretch.map(minute => curve[minute]))
      for minute in stretch.filter(minute => curve[minute] == peak) {
        if highest(wanted.map(other => other[minute])) <= 100 {
          found.extend(stretch)
          break
        }
      }
    }

    found
  })
}

pub fn scaled(sketch: Sketch, points: [Point], share: Int, floor: FloorTenths = 1) -> List<Point> {
  night = night_minutes(sketch)
  var week = copy points
  for edit point in week {
    for color in 0..night.size {
      if night[color].has(point.minute) { continue }
      full = point.levels[color]
      var level = (full * share).floor_div(100)
      if full > 0 and level < floor { level = floor }
      if level > full { level = full }  // No week is brighter than the full schedule.
      point.levels[color] = level
    }
  }

  week
}

// What should follow the summary, if these images were saved for the weeks and then for SCHEDULE.
pub fn table_text(sketch: Sketch, ramp: Ramp, images: [List<u8>]) -> Text {
  dimmed = model_report.dimmed(sketch.curves(), sketch.limit)
  asked = combined(dimmed).sum()
  every_minute =
    List.filled_by(1440, minute => Point { minute, levels: dimmed.map(curve => curve[minute]) })

  var rows: List<List<Text>> = [["week", "share", "daily light", "highest", "worst error"]]
  for index, image in images {
    (label, share) = if index == ramp.weeks {
      ("full", 100)
    } else {
      ("{index + 1}", ramp.share(index + 1))
    }

    played = play(points_in(image))
    aims = scaled(sketch, every_minute, share)
    wanted = List.filled_by(played.size, color => aims.map(aim => aim.levels[color]))
    rows.push([
      label,
      "{share}%",
      if asked == 0 { "-" } else { percent((1000 * combined(played).sum()).floor_div(asked)) },
      percent(highest(combined(played))),
      percent(highest(model_report.errors(wanted, played))),
    ])
  }

  "\n" + model_report.table_text(rows)
}
