// Compares a day that was played back with the day that was asked for, minute by minute.

import ./day { Brightness, Curve, Day, Level, Minute, after, day_minutes }

// How far one color was from what was asked for, in one minute.
pub data Miss { error: Level, color: Size, minute: Minute }

pub data Audit {
  worst: Miss,
  mean_error: F64,     // in tenths of a percent, over all colors and minutes
  leak_minutes: Size,  // how many minutes have light in a color that should be dark
  peak: Brightness,    // the highest combined brightness
}

pub fn Audit.of(wanted: Day, played: Day) -> Audit {
  require played.size == wanted.size

  Audit {
    worst: worst_miss(wanted, played),
    mean_error: mean_error(wanted, played),
    leak_minutes: leak_minutes(wanted, played),
    peak: peak(played),
  }
}

// If several tie, this is the earliest in the day.
pub fn worst_miss(wanted: Day, played: Day) -> Miss {
  require played.size == wanted.size

  // The error really happens, in the color and the minute that are named.
  claim result.color < wanted.size
  claim result.error
    == (played[result.color][result.minute] - wanted[result.color][result.minute]).abs()

  // No color is further off in any minute.
  claim every minute in 0..day_minutes {
    every color in 0..wanted.size {
      (played[color][minute] - wanted[color][minute]).abs() <= result.error
    }
  }

  var worst = miss_at(wanted, played, 0, 0)
  for minute in 0..day_minutes {
    for color in 0..wanted.size {
      miss = miss_at(wanted, played, color, minute)
      if miss.error > worst.error { worst = miss }
    }
  }

  worst
}

fn miss_at(wanted: Day, played: Day, color: Size, minute: Minute) -> Miss {
  Miss { error: (played[color][minute] - wanted[color][minute]).abs(), color, minute }
}

fn mean_error(wanted: Day, played: Day) -> F64 {
  var total = 0
  for color in 0..wanted.size {
    for minute in 0..day_minutes { total += miss_at(wanted, played, color, minute).error }
  }

  F64(total) / F64(wanted.size * day_minutes)
}

fn leak_minutes(wanted: Day, played: Day) -> Size {
  require played.size == wanted.size
  claim (result == 0) == every minute in 0..day_minutes {
    every color in 0..wanted.size {
      if wanted[color][minute] == 0 { played[color][minute] == 0 }
    }
  }

  var count = 0
  for minute in 0..day_minutes {
    if has_leak(wanted, played, minute) { count += 1 }
  }

  count
}

fn has_leak(wanted: Day, played: Day, minute: Minute) -> Bool {
  for color in 0..wanted.size {
    if wanted[color][minute] == 0 and played[color][minute] > 0 { return true }
  }

  false
}

pub fn combined(day: Day, minute: Minute) -> Brightness { day.sum(curve => curve[minute]) }

pub fn peak(day: Day) -> Brightness {
  claim every minute in 0..day_minutes { day.sum(curve => curve[minute]) <= result }
  claim any minute in 0..day_minutes { day.sum(curve => curve[minute]) == result }

  var highest = combined(day, 0)
  for minute in 0..day_minutes { highest = max(highest, combined(day, minute)) }
  highest
}

// Minutes in a row, which may go on past midnight.
pub data Stretch { first: Minute, last: Minute }

pub fn Stretch.minutes(self) -> List<Minute> {
  List.filled_by(after(@last, -@first) + 1, elapsed => after(@first, elapsed))
}

pub fn Stretch.highest_in(self, curve: Curve) -> Level {
  @minutes().map(minute => curve[minute]).max() else panic("a stretch has minutes")
}

pub fn Stretch.total_in(self, curve: Curve) -> Int { @minutes().sum(minute => curve[minute]) }

// The middle one of its brightest minutes.
pub fn Stretch.peak_in(self, curve: Curve) -> Minute {
  highest = @highest_in(curve)
  top = @minutes().filter(minute => curve[minute] == highest)
  top[top.size / 2]
}

pub fn lit_stretches(curve: Curve) -> List<Stretch> {
  // Starting in darkness keeps a stretch that crosses midnight in one piece.
  start = curve.find(0) else 0
  minutes = List.filled_by(day_minutes, elapsed => after(start, elapsed))
  var stretches = List<Stretch>()
  for lit in minutes.split_where(minute => curve[minute] == 0) {
    if not lit.is_empty() {
      stretches.push(Stretch { first: lit[0], last: lit[lit.size - 1] })
    }
  }

  stretches
}

// The stretches of light that were asked for and never come on at all, such as a night's moon.
pub fn lost_stretches(wanted: Curve, played: Curve) -> List<Stretch> {
  lit_stretches(wanted).filter(lit => lit.minutes().all(minute => played[minute] == 0))
}

// Whether a stretch of light stays off, or below half of its peak in the dimmed design.
pub fn Stretch.falls_short(self, dimmed: Curve, played: Curve) -> Bool {
  highest = @highest_in(played)
  highest == 0 or highest * 2 < @highest_in(dimmed)
}
