# Notes

## Open questions
- Should rule 11 count light of 0.1%? The ticket asks that a schedule which keeps rules 18 and 19 stay the
  same. But rule 19 can turn such light on in the design without its flashes, and rule 11 then wants it on
  with them too. Rule 11 is kept, so those schedules change. The day gives up points if it can spare them,
  and otherwise a flash does.

## Rules that must always hold
1. When I ask for a color to be dark, it's completely dark.
2. In no minute do my colors add up to more than my limit.
3. Midnight is like any other minute: the last point fades into the first, with no jump.
4. The worst error that I'm told is the one that I'd find by playing back the whole day.
5. The schedule fits my controller: it has no more points than I said, and the old reader accepts it.
6. A run that fails never leaves me half a schedule, and my design is never overwritten.
7. A day that my controller can store just as I wrote it is played exactly. So is any other day that
   my points can play exactly within my limit.
8. My moon comes on whenever three points can be spared for it. A moon rises to between 1% and 10%,
   within the limit, and sets, all while the other colors are dark. If the design without it packs in
   three fewer points to a worst error of at most 10%, with no light lost, then in the whole design it
   reaches at least half its peak, and the worst error is at most 10%. Both are apart from dimming.
   No light is lost if no stretch stays off, and every other moon reaches half its peak.
   This holds for each of up to five moons, and more get a best effort and the usual warning. A moon
   whose points would turn a worst error of 10.0% into 10.1% is given up.
9. No file of mine is replaced unless it's empty or begins as a schedule does.
10. I'm warned of every stretch of light that stays off, or below half of what my limit allows it.
11. A flash never costs me the rest of my day. A flash is a stretch of one color's light, between dark
    minutes, that lasts at most 15 minutes and peaks above 10% as written. Compare my schedule with the
    one for the same design with its flashes dark, both outside the flashes' minutes. Its worst error,
    apart from dimming, is at most 10% or that schedule's, whichever is more. No other stretch gets a
    warning unless it gets one there too. If no schedule keeps both this rule and rule 8, the moon wins.
12. No color is ever dimmer in a later week than in the same minute of an earlier one, and no week is
    ever brighter than the full schedule.
13. Every week keeps my darkness and my limit, joins at midnight and fits my controller, and its figures
    are those of playing back its file.
14. If any file is refused, none is written.
15. A floor never changes my full schedule, or the summary above the table of weeks.
16. A ramp that succeeds leaves no later week's schedule from an earlier run.
17. I'm warned of every stretch that gets under half its light, or peaks more than 10% above what I wrote.
    Only rule 10's warnings count in rules 8 and 11.
18. A color with one level all day stays lit wherever the dimmed design has it lit. It never plays below
    its lowest level in the dimmed design, or above its written level.
19. No stretch that the dimmed design has lit stays off while three points go unused, unless rule 8 or 11
    calls for that.

Rules 7, 8, 10, 11 and 17 to 19 concern the full schedule alone.

## Other rules
- The controller's format is the one in legacy/reef.h: levels in tenths of a percent, straight fades
  that round down, and at most 255 colors and 255 points.
- Darkness is by color. A color that the design has at 0 in a minute is off in that minute, whatever
  the others do.
- Combined brightness is the plain sum of the colors' percentages.
- In a minute that's over the limit, all the colors are dimmed in proportion. The worst error is still
  measured from what the keeper asked for.
- When points are scarce, darkness and the limit win. A color comes on late, goes off early or stays
  off, and the error shows it.
- Light that doesn't fit doesn't put out the rest. If three points are left over, they go to the stretch
  of light that's missed most, for its brightness and its length. A flash only gets them if rule 11
  still holds. No light gets them if every moon is kept and they'd take the worst error past 10%.
- Light of 0.1% needs up to four points to be played as written. With only three it peaks at 0.2%, if the
  limit has room, and is lit for half of its time. As a last resort, a stretch comes on for one minute.
- A schedule that keeps rule 11 isn't changed for its flashes, even if the day would be closer without
  them. The worst error in the report counts a flash that was dropped.
- When flashes have to be dropped, those that are missed most are kept first. The day lends them points
  up to a worst error of 10%, unless it's exact without them, in which case they get what's left over.
- A design's curves round down to a tenth of a percent, as the controller's fades do. So the first
  minutes of a very gentle dawn are 0, and count as darkness.
- A steady color comes before the others. Where they'd overshoot into its share of the limit, they're
  dimmed in proportion. One that dimming puts out for part of the day may stay on through it. In a
  design that's over its limit, holding one can add a few percent to the worst error.
- Dim light is protected. Where a color stays below 10% for an hour each way, the search counts its
  errors as if it peaked at 10%, up to ten times their size. The report's errors aren't weighted.
- A moon may be a night's stretch of a color that's also used by day. The day may be followed less
  closely to keep a moon, up to a worst error of 10%. If several moons can't all be kept, the fewest
  stretches of light are lost.
- A stretch gets no warning for exactly half of its peak or its light, or for peaking exactly 10% too
  high. Its share of its light is rounded down to a tenth of a percent. The warnings go by color, and then
  by time from that color's first dark minute. They're in the summary, so `--minutes` prints none.
- If the design is over the limit, the report says so, and also gives the worst error from the dimmed
  design.
- If several minutes tie for the worst error, the earliest is named.
- A schedule has fewer points than are allowed if no more would help the search.
- The same design always gives the same schedule.
- A mistake in the design, and SCHEDULE being DESIGN, are reported before a SCHEDULE file that isn't a
  schedule. That file is looked at just before the saves, and isn't locked in between.
- The schedules are saved before the report is printed, so they stay if printing fails.
- Only the new packer's schedules are saved.
- Week K's share is ACCLIMATE + (100 − ACCLIMATE) × (K − 1) / WEEKS, rounded down to a whole percent.
- A week has the full schedule's times. Each level is the full schedule's times the share, rounded down
  to a tenth of a percent. If that's below the floor, it's raised to the floor or to the full schedule's
  level, whichever is lower, so 0 stays 0. A fade to or from 0 passes through lower levels.
- The floor is 0.1% unless `--floor` gives one. Even `--floor 0.1` needs `--acclimate` and `--weeks`.
  Its value counts and not its spelling, so 2.50 is 2.5, but like `--acclimate` it takes no % sign.
- Night light keeps the full schedule's levels in every week, even below the floor. It's a stretch of one
  color's light that, as written, is at its peak in some minute when no color is above 10%. A color
  that's never dark is one stretch.
- A week's worst error is measured from the dimmed design, with each minute's levels scaled as a
  point's are at a floor of 0.1%, whatever `--floor` says. Its daily light is rounded down to a tenth of
  a percent.
- Nothing is written until every schedule has passed its playback, and every file its checks: SCHEDULE
  first, and then the weeks in order. The weeks are written in order, and SCHEDULE last. A failed write
  stops the run with no report, and each file is whole, old or new.
- A week's file may be a link, as SCHEDULE may. If links make two of a run's files the same one, the run
  is refused with exit 2, after each file's checks, since a brighter schedule would replace a dimmer one.
- A folder or a read-only file passes the checks, and then fails its write, after any earlier weeks.
- Two runs at once for one SCHEDULE don't take turns. Each file is whole, but may be from either run.
- The later weeks' files are looked at last, in order, and the first that's a schedule or can't be read
  stops the ramp. A link that leads nowhere, or in a loop, is ignored. One that leads into a folder that
  can't be searched counts as a file that can't be read.
