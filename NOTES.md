# Notes

## Rules that must always hold
A stretch is one color's light between two dark minutes, or all day if that color is never dark. The dimmed
design is my design with its colors dimmed in proportion in each minute that's over my limit.

**For every schedule, a week's included**
1. When I ask for a color to be dark, it's completely dark, whatever the other colors do.
2. In no minute do my colors add up to more than my limit.
3. Midnight is like any other minute: the last point fades into the first, with no jump.
4. The worst error that I'm told, and each week's figures, are those that I'd find by playing back that
   file for the whole day.
5. The schedule fits my controller: it has no more points than I said, and the old reader accepts it.

**For the full schedule alone**

6. A color with one level all day stays lit wherever the dimmed design has it lit. It never plays below
   its lowest level in the dimmed design, or above its written level.
7. A day that my controller can store just as I wrote it is played exactly. So is any other day that
   my points can play exactly within my limit.
8. My moon comes on whenever three points can be spared for it. A moon rises to between 1% and 10%,
   within the limit, and sets, all while the other colors are dark. If the design without it packs in
   three fewer points to a worst error of at most 10%, with no light lost, then in the whole design it
   reaches at least half its peak, and the worst error is at most 10%. Both are apart from dimming.
   No light is lost if no stretch stays off, and every other moon reaches half its peak.
   This holds for each of up to five moons, and more get a best effort and the usual warning. A moon
   whose points would turn a worst error of 10.0% into 10.1% is given up.
9. No stretch that the dimmed design has lit stays off while three points go unused, unless rule 8 or 11
   calls for that.
10. I'm warned of every stretch that stays off, or gets under half of the peak or half of the light that
    my limit allows it, or peaks more than 10% above what I wrote.
11. A flash never costs me the rest of my day. A flash is a stretch that lasts at most 15 minutes and
    peaks above 10% as written. Compare my schedule with the one for the same design with its flashes
    dark, both outside the flashes' minutes. Its worst error, apart from dimming, is at most 10% or that
    schedule's, whichever is more. No other stretch stays off, or below half of the peak that my limit
    allows it, unless it does there too. Light of 0.1% counts, so if the day has no points to spare, a
    flash may be dropped for it, with a warning. If no schedule keeps both this rule and rule 8, the
    moon wins.

**For the weeks and my files**

12. No color is ever dimmer in a later week than in the same minute of an earlier one, and no week is
    ever brighter than the full schedule.
13. A ramp that succeeds leaves no later week's schedule from an earlier run.
14. My files are safe. My design is never overwritten, and no other file is replaced unless it's empty or
    begins as a schedule does. If any file is refused, none is written, and a run that fails never leaves
    me half a schedule.

## Other rules

**The design and the controller**
- The controller's format is the one in legacy/reef.h: levels in tenths of a percent, straight fades
  that round down, and at most 255 colors and 255 points.
- A design's curves round down to a tenth of a percent, as the controller's fades do. So the first
  minutes of a very gentle dawn are 0, and count as darkness.

**Choosing the points**
- The same design always gives the same schedule.
- A schedule has fewer points than are allowed if no more would help the search.
- When points are scarce, darkness and the limit win. A color comes on late, goes off early or stays
  off, and the error shows it.
- Dim light is protected. Where a color stays below 10% for an hour each way, the search counts its
  errors as if it peaked at 10%, up to ten times their size. The report's errors aren't weighted.
- A moon may be a night's stretch of a color that's also used by day. The day may be followed less
  closely to keep a moon, up to a worst error of 10%. If several moons can't all be kept, the fewest
  stretches of light are lost.
- A steady color comes before the others. Where they'd overshoot into its share of the limit, they're
  dimmed in proportion. One that dimming puts out for part of the day may stay on through it. In a
  design that's over its limit, holding one can add a few percent to the worst error.
- Flashes only give way to the day as rule 11 requires, even if the day would be closer without them.
  Those that are missed most are kept first. The day lends them points up to a worst error of 10%,
  unless it's exact without them, in which case they get what's left over.
- Light that doesn't fit doesn't put out the rest. If three points are left over, they go to the stretch
  of light that's missed most, for its brightness and its length. No light gets them if every moon is
  kept and they'd take the worst error past 10%.
- Light of 0.1% needs up to four points to be played as written. With only three it peaks at 0.2%, if the
  limit has room, and is lit for half of its time. As a last resort, a stretch comes on for one minute.

**The report**
- The worst error is measured from the design as written, so it counts dimming and a flash that was
  dropped. If the design is over the limit, the report says so, and also gives the worst error from the
  dimmed design.
- If several minutes tie for the worst error, the earliest is named.
- A stretch's share of its light is rounded down to a tenth of a percent. The warnings go by color, and
  then by time from that color's first dark minute.

**The weeks**
- Week K's share is ACCLIMATE + (100 − ACCLIMATE) × (K − 1) / WEEKS, rounded down to a whole percent.
- A week's levels and its daily light are rounded down to a tenth of a percent.
- Night light is a stretch that, as written, is at its peak in some minute when no color is above 10%.
- The value of `--floor` counts and not its spelling, so 2.50 is 2.5, but like `--acclimate` it takes no
  % sign.
- A week's worst error is measured from the dimmed design, with each minute's levels scaled as a
  point's are at a floor of 0.1%, whatever `--floor` says.

**The files**
- The first problem that's found stops the run. The design is read first, and then every schedule is
  played back. SCHEDULE and then each week's file is checked for being the design, and then for what it
  holds. Links between them come next. The later weeks' files are looked at last, in order.
- A week's file may be a link, as SCHEDULE may. If links make two of a run's files the same one, the run
  is refused with exit 2, since a brighter schedule would replace a dimmer one.
- A later week's file that can't be read stops the ramp, and so does a link there into a folder that can't
  be searched. A link that leads nowhere, or in a loop, is ignored.
- A folder or a read-only file passes the checks, and then fails its write, after any earlier weeks.
- A failed write stops the run with no report. The schedules are saved before the report is printed, so
  they stay if printing fails.
- The files are looked at just before the saves, and aren't locked. So two runs at once for one SCHEDULE
  don't take turns. Each file is whole, but may be from either run.
