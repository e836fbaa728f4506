// Brings new corals up to full light. Each week is the full schedule at a share of its levels, on
// the same times, so that a later week can't be dimmer than an earlier one.

import ./audit
import ./day { Day, Level, day_minutes }
import ./design { Design }
import ./packer { Playback }
import ./schedule { Point }

// Shares are whole percentages of the full schedule.
pub const full_share = 100
pub type Share = Int where 10 <= it <= full_share
pub type FirstShare = Int where 10 <= it < full_share
pub type WeekCount = Int where 1 <= it <= 52

// It's night while no color is above this level.
const max_night_level = 100

pub spec fn is_rising(shares: [Share]) -> Bool {
  every later in 0..shares.size {
    every earlier in 0..later { shares[earlier] <= shares[later] }
  }
}

pub fn weekly_shares(first: FirstShare, weeks: WeekCount) -> List<Share> {
  claim result.size == weeks and result[0] == first
  claim every index, share in result {
    share == first + (100 - first) * index / weeks and share < 100
  }

  claim is_rising(result)

  List.filled_by(weeks, passed => first + (full_share - first) * passed / weeks)
}

// Whether each color is night light, in each minute.
pub type NightLight { by_color: List<List<Bool>> }

// A whole stretch of light counts if it's at its peak in any minute of the night.
pub fn NightLight.of(wanted: Day) -> NightLight {
  is_night =
    List.filled_by(day_minutes, minute => { wanted.all(curve => curve[minute] <= max_night_level) })

  var by_color = List.filled(wanted.size, List.filled(day_minutes, false))
  for color, curve in wanted {
    for lit in audit.lit_stretches(curve) {
      (minutes, peak) = (lit.minutes(), lit.highest_in(curve))
      if minutes.any(minute => curve[minute] == peak and is_night[minute]) {
        for minute in minutes { by_color[color][minute] = true }
      }
    }
  }

  NightLight { by_color }
}

fn scaled_level(level: Level, share: Share, is_night_light: Bool) -> Level {
  if is_night_light or level == 0 { level } else { max(level * share / full_share, 1) }
}

// Whether a week has the full schedule's times, and its levels at this share.
spec fn is_scaled(week: [Point], points: [Point], share: Int, night: NightLight) -> Bool {
  week.size == points.size and every index, point in points {
    week[index].minute == point.minute
      and week[index].levels.size == point.levels.size
      and every color, level in point.levels {
        is_night_light =
          night.by_color.get(color) is some(minutes) and minutes.get(point.minute) == true
        week[index].levels[color]
          == if is_night_light { level } else { max(level * share / 100, min(level, 1)) }
      }
  }
}

fn scaled_points(points: [Point], share: Share, night: NightLight) -> List<Point> {
  claim is_scaled(result, points, share, night)

  points.map(point => {
    levels = List.filled_by(point.levels.size, color => {
      scaled_level(point.levels[color], share, night.by_color[color][point.minute])
    })

    Point { ..point, levels }
  })
}

// What a week is measured against.
pub fn scaled_day(full: Day, share: Share, night: NightLight) -> Day {
  List.filled_by(full.size, color => List.filled_by(day_minutes, minute => {
    scaled_level(full[color][minute], share, night.by_color[color][minute])
  }))
}

pub data Week { share: Share, playback: Playback }

// Whether this is the playback of these points, which passed the checks against the design.
spec fn has_passed(design: Design, points: [Point], playback: Playback) -> Bool {
  any packer.checked(wanted, given) returned found {
    wanted == design and given == points and identical(found, playback)
  }
}

// No color is dimmer in a later week than in the same minute of an earlier one.
pub spec fn only_brightens(weeks: [Week]) -> Bool {
  every later in 0..weeks.size {
    every earlier in 0..later {
      schedule.is_never_brighter(weeks[earlier].playback.played, weeks[later].playback.played)
    }
  }
}

proof fn smaller_share_is_dimmer(
  points: [Point],
  night: NightLight,
  earlier: [Point],
  smaller: Share,
  later: [Point],
  larger: Share,
) {
  require is_scaled(earlier, points, smaller, night), is_scaled(later, points, larger, night)
  require smaller <= larger
  claim schedule.is_dimmer_copy(earlier, later) and schedule.is_dimmer_copy(later, points)
}

// Plays a week back at each share, and fails unless they all pass the full schedule's checks.
pub fn checked_weeks(design: Design, points: [Point], shares: [Share]) -> List<Week> {
  require every point in points { point.levels.size == design.curves.size }

  // Each week is the full schedule's points at its own share, and has passed the checks.
  claim if succeeds {
    result.size == shares.size and every index, week in result {
      week.share == shares[index] and any packer.checked(wanted, given) returned playback {
        wanted == design
          and is_scaled(given, points, week.share, NightLight.of(design.curves))
          and identical(playback, week.playback)
      }
    }
  }

  claim if succeeds and is_rising(shares) { only_brightens(result) }

  // No week is ever brighter than the full schedule.
  claim every full: Day {
    if succeeds and full.size == design.curves.size and schedule.is_played_by(points, full) {
      every week in result { schedule.is_never_brighter(week.playback.played, full) }
    }
  }

  night = NightLight.of(design.curves)
  scaled = shares.map(share => scaled_points(points, share, night))
  var weeks = List<Week>()
  for index, share in shares {
    invariant weeks.size == index
    invariant if index > 0 {
      points.size > 0 and points[0].minute <= points[points.size - 1].minute
    }

    invariant every done, week in weeks {
      week.share == shares[done]
        and has_passed(design, scaled[done], week.playback)
        and week.playback.played.size == design.curves.size
        and schedule.is_played_by(scaled[done], week.playback.played)
    }

    weeks.push(Week { share, playback: packer.checked(design, scaled[index]) })
  }

  prove every later in 0..weeks.size {
    every earlier in 0..later {
      if shares[earlier] <= shares[later] {
        schedule.is_never_brighter(weeks[earlier].playback.played, weeks[later].playback.played)
      }
    }
  } by {
    smaller_share_is_dimmer(
      points,
      night,
      scaled[earlier],
      shares[earlier],
      scaled[later],
      shares[later],
    )
    schedule.dimmer_plays_dimmer(
      scaled[earlier],
      weeks[earlier].playback.played,
      scaled[later],
      weeks[later].playback.played,
    )
  }

  prove every full: Day {
    every index, week in weeks {
      if full.size == design.curves.size and schedule.is_played_by(points, full) {
        schedule.is_never_brighter(week.playback.played, full)
      }
    }
  } by {
    smaller_share_is_dimmer(
      points,
      night,
      scaled[index],
      shares[index],
      scaled[index],
      shares[index],
    )
    schedule.dimmer_plays_dimmer(scaled[index], week.playback.played, points, full)
  }

  weeks
}
