// Converts the program's values to the plain numbers that the model works with.

import ./day { Day }
import ./design { Design }
import ./model_report
import ./schedule { Point }

pub fn curves(levels: Day) -> List<List<Int>> {
  levels.map(curve => curve.map(level => Int(level)))
}

pub fn points(stored: [Point]) -> List<model_report.Point> {
  stored.map(point => {
    model_report.Point { minute: point.minute, levels: point.levels.map(level => Int(level)) }
  })
}

// The model does the dimming.
pub fn dimmed_curves(wanted: Design) -> List<List<Int>> {
  model_report.dimmed(curves(wanted.curves), wanted.limit)
}
