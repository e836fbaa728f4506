// What the search aims for: the design, dimmed to the limit, and how much an error matters in each
// minute.

import ./day { Brightness, Day, Level, Minute, after, day_minutes }
import ./schedule { dim_to_limit }

// Losing 2% of moonlight is a small error, but it loses the moon. So where a color stays below 10%
// for an hour each way, its errors count as if it peaked at 10%, up to ten times their size.
const dim_level = 100
const dim_minutes = 60
const max_weight = 10.0

pub data Aim { level: Level, weight: F64, is_dark: Bool }

// The weighted error of playing this level. Nothing can make up for light in darkness.
pub fn Aim.error_of(self, played: Level) -> F64 {
  if @is_dark and played > 0 { F64.infinity() } else { F64((played - @level).abs()) * @weight }
}

pub data Target {
  colors: List<List<Aim>>,  // for each color, an aim for each minute
  limit: Brightness,
}

pub fn Target.of(wanted: Day, limit: Brightness) -> Target {
  reachable = dimmed_day(wanted, limit)
  colors = List.filled_by(wanted.size, color => List.filled_by(day_minutes, minute => Aim {
    level: reachable[color][minute],
    weight: weight_at(reachable[color], minute),
    is_dark: wanted[color][minute] == 0,
  }))

  Target { colors, limit }
}

// The dimmed design that it was made from.
pub fn Target.levels(self) -> Day { @colors.map(aims => aims.map(aim => aim.level)) }

// The design, with its colors dimmed in each minute where they add up to more than the limit.
pub fn dimmed_day(wanted: Day, limit: Brightness) -> Day {
  claim result.size == wanted.size and every minute in 0..day_minutes {
    every color in 0..wanted.size { result[color][minute] <= wanted[color][minute] }
  }

  var dimmed = copy wanted
  for minute in 0..day_minutes {
    for color, level in dim_to_limit(wanted.map(curve => curve[minute]), limit) {
      dimmed[color][minute] = level
    }
  }

  dimmed
}

fn weight_at(curve: [Level], minute: Minute) -> F64 {
  var nearby_peak = 1
  for offset in -dim_minutes..=dim_minutes {
    nearby_peak = max(nearby_peak, curve[after(minute, offset)])
  }

  (F64(dim_level) / F64(nearby_peak)).clamp(1.0, max_weight)
}
