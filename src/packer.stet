// Makes both packers' images and plays them back. search.stet chooses the new packer's points, but
// the controller's own reader has the last word.

import ./audit { Audit }
import ./day { Day, day_minutes }
import ./design { Design }
import ./image
import ./legacy
import ./schedule { Point }

// An image, and what the controller's reader makes of it.
pub data Playback { image: List<u8>, played: Day, audit: Audit }

// The worst error happens where the audit says, and no color is further off in any minute.
spec fn is_audited(design: Design, playback: Playback) -> Bool {
  worst = playback.audit.worst
  playback.played.size == design.curves.size
    and worst.color < design.curves.size
    and worst.error
      == (
        playback.played[worst.color][worst.minute] - design.curves[worst.color][worst.minute]
      ).abs()
    and every minute in 0..day_minutes {
      every color in 0..design.curves.size {
        (playback.played[color][minute] - design.curves[color][minute]).abs() <= worst.error
      }
    }
}

// The reader didn't play what the packer planned. That's a bug in one of them.
pub data FailedCheck { reason: Text }

// Encodes the points, plays the whole day back, and fails unless every minute keeps the rules.
pub fn checked(design: Design, points: [Point]) -> Playback {
  // The image is these points, which fit, and `played` is the reader's answer for that very image.
  claim if succeeds {
    points.size <= design.points and result.image == image.encode(points)
  }

  // The bytes themselves ask for no more points than the controller has.
  claim if succeeds { result.image.size > 3 and result.image[3] <= design.points }

  claim if succeeds { is_audited(design, result) }
  claim if succeeds {
    any legacy.play(bytes) returned played { bytes == result.image and played == result.played }
  }

  // Darkness stays dark, and the colors never add up to more than the limit.
  claim if succeeds {
    every minute in 0..day_minutes {
      result.played.sum(curve => curve[minute]) <= design.limit
        and every color in 0..design.curves.size {
          if design.curves[color][minute] == 0 { result.played[color][minute] == 0 }
        }
    }
  }

  claim if succeeds { schedule.is_played_by(points, result.played) }

  // At midnight a color moves by at most a minute's share of the fade from the last point to the
  // first.
  claim if succeeds {
    (first, last) = (points[0], points[points.size - 1])
    span = 1440 - last.minute + first.minute
    first.minute <= last.minute and every color, curve in result.played {
      (curve[0] - curve[1439]).abs()
        <= (first.levels[color] - last.levels[color]).abs().ceil_div(span)
    }
  }

  if points.size > design.points { fail FailedCheck { reason: "it has too many points" } }

  playback = play_back(design, image.encode(points))
  if playback.audit.leak_minutes > 0 { fail FailedCheck { reason: "it lights a dark minute" } }
  if playback.audit.peak > design.limit { fail FailedCheck { reason: "it passes the limit" } }
  if not schedule.is_played_by(points, playback.played) {
    fail FailedCheck { reason: "it doesn't fade from point to point" }
  }

  // The reader has refused any that are out of order, but a proof can't see into C.
  if points[0].minute > points[points.size - 1].minute {
    fail FailedCheck { reason: "its last point comes before its first" }
  }

  prove every color in 0..playback.played.size {
    (first, last) = (points[0], points[points.size - 1])
    (playback.played[color][0] - playback.played[color][1439]).abs()
      <= (first.levels[color] - last.levels[color]).abs()
        .ceil_div(1440 - last.minute + first.minute)
  } by {
    schedule.joins_at_midnight(points, playback.played, color)
  }

  playback
}

// What the older packer makes of the same design. It's only for comparing, so it may break the
// rules.
pub fn older(design: Design) -> Playback {
  // The image is what the C packer made of this design, with its points and its limit.
  claim if succeeds {
    any legacy.pack(curves, points, limit) returned bytes {
      curves == design.curves
        and points == design.points
        and limit == design.limit
        and bytes == result.image
    }
  }

  claim if succeeds { is_audited(design, result) }
  claim if succeeds {
    any legacy.play(bytes) returned played { bytes == result.image and played == result.played }
  }

  play_back(design, legacy.pack(design.curves, design.points, design.limit))
}

fn play_back(design: Design, take bytes: List<u8>) -> Playback {
  played = legacy.play(bytes) catch e { fail FailedCheck { reason: e.reason } }
  if played.size != design.curves.size { fail FailedCheck { reason: "it has the wrong colors" } }
  audit = Audit.of(design.curves, played)
  Playback { image: bytes, played, audit }
}
