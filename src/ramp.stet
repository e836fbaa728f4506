// Brings new corals up to full light. Each week is the full schedule at a share of its levels, on
// the same times, so that a later week can't be dimmer than an earlier one.

import ./audit
import ./day { Day, Level, day_minutes }
import ./design { Design }
import ./packer { Playback }
import ./schedule { Point }

// Shares are whole percentages of the full schedule.
pub const full_share = 100
pub type Share = Int where 10 <= it <= full_share
pub type FirstShare = Int where 10 <= it < full_share

pub const max_weeks = 52
pub type WeekCount = Int where 1 <= it <= max_weeks

// The percentage of full power below which a week doesn't dim a lit level.
pub type Floor = Decimal(1) where 0.1 <= it <= 20

// This one only keeps a lit level from going dark.
pub const lowest_floor: Floor = 0.1

// It's night while no color is above this level.
const max_night_level = 100

pub spec fn is_rising(shares: [Share]) -> Bool {
  every later in 0..shares.size {
    every earlier in 0..later { shares[earlier] <= shares[later] }
  }
}

pub fn weekly_shares(first: FirstShare, weeks: WeekCount) -> List<Share> {
  claim result.size == weeks and result[0] == first
  claim every index, share in result {
    share == first + (100 - first) * index / weeks and share < 100
  }

  claim is_rising(result)

  List.filled_by(weeks, passed => first + (full_share - first) * passed / weeks)
}

// Whether each color is night light, in each minute.
pub type NightLight { by_color: List<List<Bool>> }

// A whole stretch of light counts if it's at its peak in any minute of the night.
pub fn NightLight.of(wanted: Day) -> NightLight {
  is_night =
    List.filled_by(day_minutes, minute => { wanted.all(curve => curve[minute] <= max_night_level) })

  var by_color = List.filled(wanted.size, List.filled(day_minutes, false))
  for color, curve in wanted {
    for lit in audit.lit_stretches(curve) {
      (minutes, peak) = (lit.minutes(), lit.highest_in(curve))
      if minutes.any(minute => curve[minute] == peak and is_night[minute]) {
        for minute in minutes { by_color[color][minute] = true }
      }
    }
  }

  NightLight { by_color }
}

// A level that's below the floor already is left as it is. Raising it would make the week brighter
// than the full schedule, and could light a dark minute or pass the limit.
fn scaled_level(level: Level, share: Share, floor: Floor, is_night_light: Bool) -> Level {
  if is_night_light or level < floor.units { return level }
  max(level * share / full_share, floor.units)
}

// Whether a week has the full schedule's times, and its levels at this share and floor.
spec fn is_scaled(
  week: [Point],
  points: [Point],
  share: Int,
  floor: Floor,
  night: NightLight,
) -> Bool {
  week.size == points.size and every index, point in points {
    week[index].minute == point.minute
      and week[index].levels.size == point.levels.size
      and every color, level in point.levels {
        is_night_light =
          night.by_color.get(color) is some(minutes) and minutes.get(point.minute) == true
        week[index].levels[color]
          == if is_night_light { level } else { max(level * share / 100, min(level, floor.units)) }
      }
  }
}

fn scaled_points(points: [Point], share: Share, floor: Floor, night: NightLight) -> List<Point> {
  claim is_scaled(result, points, share, floor, night)

  points.map(point => {
    levels = List.filled_by(point.levels.size, color => {
      scaled_level(point.levels[color], share, floor, night.by_color[color][point.minute])
    })

    Point { ..point, levels }
  })
}

// What a week is measured against. It leaves out the week's floor, so the error shows what that
// adds.
pub fn scaled_day(full: Day, share: Share, night: NightLight) -> Day {
  List.filled_by(full.size, color => List.filled_by(day_minutes, minute => {
    scaled_level(full[color][minute], share, lowest_floor, night.by_color[color][minute])
  }))
}

pub data Week { share: Share, playback: Playback }

// Whether this is the playback of these points, which passed the checks against the design.
spec fn has_passed(design: Design, points: [Point], playback: Playback) -> Bool {
  any packer.checked(wanted, given) returned found {
    wanted == design and given == points and identical(found, playback)
  }
}

// No color is dimmer in a later week than in the same minute of an earlier one.
pub spec fn only_brightens(weeks: [Week]) -> Bool {
  every later in 0..weeks.size {
    every earlier in 0..later {
      schedule.is_never_brighter(weeks[earlier].playback.played, weeks[later].playback.played)
    }
  }
}

// Whether a day is what the full schedule's points play, once they're scaled to this share.
spec fn plays_share(
  played: Day,
  share: Int,
  scaled: [Point],
  points: [Point],
  floor: Floor,
  night: NightLight,
) -> Bool {
  opaque

  points.size > 0
    and points[0].minute <= points[points.size - 1].minute
    and is_scaled(scaled, points, share, floor, night)
    and (every point in scaled { point.levels.size == played.size })
    and schedule.is_played_by(scaled, played)
}

proof fn smaller_share_is_dimmer(
  points: [Point],
  floor: Floor,
  night: NightLight,
  smaller: Share,
  dim_points: [Point],
  dim_day: Day,
  larger: Share,
  bright_points: [Point],
  bright_day: Day,
) {
  require plays_share(dim_day, smaller, dim_points, points, floor, night)
  require plays_share(bright_day, larger, bright_points, points, floor, night)
  require smaller <= larger
  claim schedule.is_never_brighter(dim_day, bright_day)

  schedule.dimmer_plays_dimmer(dim_points, dim_day, bright_points, bright_day)
}

// The weeks are in the order of their shares, and the full schedule is the one at 100%.
proof fn weeks_are_in_order(
  points: [Point],
  floor: Floor,
  night: NightLight,
  scaled: [List<Point>],
  weeks: [Week],
) {
  require scaled.size == weeks.size
  require every index, week in weeks {
    plays_share(week.playback.played, week.share, scaled[index], points, floor, night)
  }

  claim every later, brighter in weeks {
    every earlier, dimmer in weeks {
      if dimmer.share <= brighter.share {
        schedule.is_never_brighter(dimmer.playback.played, brighter.playback.played)
      }
    }
  } by {
    smaller_share_is_dimmer(
      points,
      floor,
      night,
      dimmer.share,
      scaled[earlier],
      dimmer.playback.played,
      brighter.share,
      scaled[later],
      brighter.playback.played,
    )
  }

  claim every full: Day {
    every index, week in weeks {
      if (every point in points { point.levels.size == full.size })
          and schedule.is_played_by(points, full) {
        schedule.is_never_brighter(week.playback.played, full)
      }
    }
  } by {
    smaller_share_is_dimmer(
      points,
      floor,
      night,
      week.share,
      scaled[index],
      week.playback.played,
      100,
      points,
      full,
    )
  }
}

// Plays a week back at each share, and fails unless they all pass the full schedule's checks.
pub fn checked_weeks(design: Design, points: [Point], shares: [Share], floor: Floor) -> List<Week> {
  require every point in points { point.levels.size == design.curves.size }

  // Each week is the full schedule's points at its own share and the floor, and has passed the
  // checks.
  claim if succeeds {
    result.size == shares.size and every index, week in result {
      week.share == shares[index] and any packer.checked(wanted, given) returned playback {
        wanted == design
          and is_scaled(given, points, week.share, floor, NightLight.of(design.curves))
          and identical(playback, week.playback)
      }
    }
  }

  claim if succeeds and is_rising(shares) { only_brightens(result) }

  // No week is ever brighter than the full schedule.
  claim every full: Day {
    if succeeds and full.size == design.curves.size and schedule.is_played_by(points, full) {
      every week in result { schedule.is_never_brighter(week.playback.played, full) }
    }
  }

  night = NightLight.of(design.curves)
  scaled = shares.map(share => scaled_points(points, share, floor, night))
  var weeks = List<Week>()
  for index, share in shares {
    invariant weeks.size == index
    invariant every done, week in weeks {
      week.share == shares[done]
        and has_passed(design, scaled[done], week.playback)
        and plays_share(week.playback.played, week.share, scaled[done], points, floor, night)
    }

    weeks.push(Week { share, playback: packer.checked(design, scaled[index]) })
  }

  proof weeks_are_in_order(points, floor, night, scaled, weeks)
  weeks
}
