// Brings new corals up to full light. Each week is the full schedule at a share of its levels, on
// the same times, so that a later week can't be dimmer than an earlier one.

import ./audit
import ./day { Day, Level, day_minutes }
import ./design { Design }
import ./packer { Playback }
import ./schedule { Point }

// Shares are whole percentages of the full schedule.
pub const full_share = 100
pub type Share = Int where 10 <= it <= full_share
pub type FirstShare = Int where 10 <= it < full_share
pub type WeekCount = Int where 1 <= it <= 52

// It's night while no color is above this level.
const max_night_level = 100

pub fn weekly_shares(first: FirstShare, weeks: WeekCount) -> List<Share> {
  List.filled_by(weeks, passed => first + (full_share - first) * passed / weeks)
}

// Whether each color is night light, in each minute.
pub type NightLight { by_color: List<List<Bool>> }

// A whole stretch of light counts if it's at its peak in any minute of the night.
pub fn NightLight.of(wanted: Day) -> NightLight {
  is_night =
    List.filled_by(day_minutes, minute => { wanted.all(curve => curve[minute] <= max_night_level) })

  var by_color = List.filled(wanted.size, List.filled(day_minutes, false))
  for color, curve in wanted {
    for lit in audit.lit_stretches(curve) {
      (minutes, peak) = (lit.minutes(), lit.highest_in(curve))
      if minutes.any(minute => curve[minute] == peak and is_night[minute]) {
        for minute in minutes { by_color[color][minute] = true }
      }
    }
  }

  NightLight { by_color }
}

fn scaled_level(level: Level, share: Share, is_night_light: Bool) -> Level {
  if is_night_light or level == 0 { level } else { max(level * share / full_share, 1) }
}

fn scaled_points(points: [Point], share: Share, night: NightLight) -> List<Point> {
  points.map(point => {
    levels = List.filled_by(point.levels.size, color => {
      scaled_level(point.levels[color], share, night.by_color[color][point.minute])
    })

    Point { ..point, levels }
  })
}

// What a week is measured against.
pub fn scaled_day(full: Day, share: Share, night: NightLight) -> Day {
  List.filled_by(full.size, color => List.filled_by(day_minutes, minute => {
    scaled_level(full[color][minute], share, night.by_color[color][minute])
  }))
}

pub data Week { share: Share, playback: Playback }

// Plays a week back at each share, and fails unless they all pass the full schedule's checks.
pub fn checked_weeks(design: Design, points: [Point], shares: [Share]) -> List<Week> {
  night = NightLight.of(design.curves)
  var weeks = List<Week>()
  for share in shares {
    weeks.push(Week {
      share,
      playback: packer.checked(design, scaled_points(points, share, night)),
    })
  }

  weeks
}
