// A yardstick for the search: the best that a plain packer can do. Like model.tests, it calls none
// of the program's code.

import ./model { Sketch }
import ./model_report { dimmed, highest }

type Day = List<List<Int>>

// What a packer should play, and how much an error counts in each minute.
pub type Goal { wanted: Day, levels: Day, weights: List<List<F64>> }

pub fn Goal.of(sketch: Sketch) -> Goal {
  levels = dimmed(sketch.curves(), sketch.limit)
  weights = levels.map(curve => {
    three_days = curve + curve + curve
    List.filled_by(1440, minute => {
      nearby = highest(three_days[1440 + minute - 60..=1440 + minute + 60])
      100.0 / F64(nearby.clamp(10, 100))
    })
  })

  Goal { wanted: sketch.curves(), levels, weights }
}

fn Goal.error_at(self, color: Int, minute: Int, played: Int) -> F64 {
  if @wanted[color][minute] == 0 and played > 0 { return F64.infinity() }
  F64((played - @levels[color][minute]).abs()) * @weights[color][minute]
}

pub fn Goal.worst_error(self, played: [List<Int>]) -> F64 {
  var worst = 0.0
  for color, curve in played {
    for minute, level in curve { worst = max(worst, @error_at(color, minute, level)) }
  }

  worst
}

// The worst error in a fade between two points on the curves. `end` may be tomorrow.
fn Goal.fade_error(self, start: Int, end: Int) -> F64 {
  var worst = 0.0
  for color, curve in @levels {
    (from, to) = (curve[start % 1440], curve[end % 1440])
    for now in start..end {
      played = from + ((to - from) * (now - start)).floor_div(end - start)
      worst = max(worst, @error_at(color, now % 1440, played))
      if worst == F64.infinity() { return worst }
    }
  }

  worst
}

// The hours, the times that the design names, and the minutes where darkness begins or ends.
fn likely_times(sketch: Sketch) -> List<Int> {
  curves = sketch.curves()
  named = sketch.colors().flat_map(color => color.keys().map(key => Int(key.minute)))
  List.filled_by(1440, minute => minute).filter(minute => {
    minute % 60 == 0 or named.has(minute) or curves.any(curve => {
      curve[minute] == 0 and curve[(minute + 1439) % 1440] + curve[(minute + 1) % 1440] > 0
    })
  })
}

// The least worst error of any schedule that has up to this many points, on the curves at likely
// times, or of leaving the lamp off if that's less.
pub fn plain_error(sketch: Sketch, points: Int) -> F64 {
  goal = Goal.of(sketch)
  today = likely_times(sketch)
  (count, times) = (today.size, today + today.map(time => time + 1440))

  // By where a fade starts, and then by how many of the times it skips.
  fades = List.filled_by(count, from => {
    List.filled_by(count, skipped => goal.fade_error(times[from], times[from + skipped + 1]))
  })

  var best = goal.worst_error(goal.levels.map(curve => curve.map(_ => 0)))
  for start in 0..count {
    // The least error on the way to each later time, with the points that were used so far.
    var reached = [0.0] + List.filled(count, F64.infinity())
    for _ in 0..points {
      for to in reverse 1..=count {
        for from in 0..to {
          by_from = max(reached[from], fades[(start + from) % count][to - from - 1])
          reached[to] = min(reached[to], by_from)
        }
      }
    }

    best = min(best, reached[count])
  }

  best
}
