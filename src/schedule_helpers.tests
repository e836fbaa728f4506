// Helps tests to get schedules, from the packer or from drawn points, and to judge them.

import ./audit
import ./day { Day, Level, Minute }
import ./design { Design }
import ./light { lost_lights }
import ./moon
import ./packer { Playback }
import ./schedule { Point }
import ./search
import ./target

// Runs the whole packer, and its checks.
pub fn packed(wanted: Design) -> Playback { packer.checked(wanted, search.choose_points(wanted)) }

// Runs only the search's first two stages, so nothing is secured, dropped or mended.
pub fn fitted(wanted: Design) -> List<Point> { moon.refit_for_moons(wanted, search.fit(wanted)) }

pub fn point(minute: Minute, levels: [Level]) -> Point { Point { minute, levels } }

// Drawn points in order of time, with at most one in a minute, and with this many colors.
pub fn in_order<n>(drawn: [(Minute, [Level; n])], colors: Size) -> List<Point> {
  var points = drawn.map(((minute, levels)) => point(minute, levels[..colors]))
  points.sort_by(each => each.minute)
  points.dedup_by(each => each.minute)
  points
}

// Makes drawn points keep a design's darkness and its limit.
pub fn safe_points<n>(wanted: Design, drawn: [(Minute, [Level; n])]) -> List<Point> {
  schedule.make_safe(wanted.curves, wanted.limit, in_order(drawn, wanted.names.size))
}

pub fn error_apart_from_dimming(wanted: Design, played: Day) -> Level {
  audit.worst_miss(target.dimmed_day(wanted.curves, wanted.limit), played).error
}

pub fn loses_light(wanted: Design, played: Day) -> Bool {
  not lost_lights(wanted.curves, played).is_empty()
}

pub fn worst_error(wanted: Design, played: Day) -> Int {
  audit.worst_miss(wanted.curves, played).error
}
