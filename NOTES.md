# Notes

## Open questions
- **If a moon and a flash clash, which rule gives way?** Rule 8 promises a worst error of 10%, so the
  flashes have to play, and rule 11 may want one dropped to spare a faint stretch a warning. A schedule
  that keeps both is looked for. If there's none, rule 8 is kept, since it's the older. That didn't
  happen in any of 812 designs that were made with a moon that's owed, a flash and faint light.

## Rules that must always hold
1. When I ask for a color to be dark, it's completely dark.
2. In no minute do my colors add up to more than my limit.
3. Midnight is like any other minute: the last point fades into the first, with no jump.
4. The worst error that I'm told is the one that I'd find by playing back the whole day.
5. The schedule fits my controller: it has no more points than I said, and the old reader accepts it.
6. A run that fails never leaves me half a schedule, and my design is never overwritten.
7. A day that my controller can store just as I wrote it is played exactly. So is any other day that
   my points can play exactly within my limit.
8. My moon comes on whenever three points can be spared for it. A moon rises to between 1% and 10%,
   within the limit, and sets, all while the other colors are dark. If the design without it packs in
   three fewer points to a worst error of at most 10%, with no light lost, then in the whole design it
   reaches at least half its peak, and the worst error is at most 10%. Both are apart from dimming.
   This holds for each of up to five moons, and more get a best effort and the usual warning. A moon
   whose points would turn a worst error of 10.0% into 10.1% is given up.
9. No file of mine is replaced unless it's empty or begins as a schedule does.
10. I'm warned of every stretch of light that stays off, or below half of what my limit allows it.
11. A flash never costs me the rest of my day. A flash is a stretch of one color's light, between dark
    minutes, that lasts at most 15 minutes and peaks above 10% as written. Compare my schedule with the
    one for the same design with its flashes dark, both outside the flashes' minutes. Its worst error,
    apart from dimming, is at most 10% or that schedule's, whichever is more. No other stretch gets a
    warning unless it gets one there too.

## Other rules
- The controller's format is the one in legacy/reef.h: levels in tenths of a percent, straight fades
  that round down, and at most 255 colors and 255 points.
- Darkness is by color. A color that the design has at 0 in a minute is off in that minute, whatever
  the others do.
- Combined brightness is the plain sum of the colors' percentages.
- In a minute that's over the limit, all the colors are dimmed in proportion. The worst error is still
  measured from what the keeper asked for.
- When points are scarce, darkness and the limit win. A color comes on late, goes off early or stays
  off, and the error shows it.
- Light that doesn't fit doesn't put out the rest. If three points are left over, they go to the stretch
  of light that's missed most, for its brightness and its length. A flash only gets them if rule 11
  still holds.
- A schedule that keeps rule 11 isn't changed for its flashes, even if the day would be closer without
  them. The worst error in the report counts a flash that was dropped.
- When flashes have to be dropped, those that are missed most are kept first. The day lends them points
  up to a worst error of 10%, unless it's exact without them, in which case they get what's left over.
- A design's curves round down to a tenth of a percent, as the controller's fades do. So the first
  minutes of a very gentle dawn are 0, and count as darkness.
- A steady color comes before the others. Where they'd overshoot into its share of the limit, they're
  dimmed in proportion.
- Dim light is protected. Where a color stays below 10% for an hour each way, the search counts its
  errors as if it peaked at 10%, up to ten times their size. The report's errors aren't weighted.
- A moon may be a night's stretch of a color that's also used by day. The day may be followed less
  closely to keep a moon, up to a worst error of 10%. If several moons can't all be kept, the fewest
  stretches of light are lost.
- A stretch that comes on is judged by its played peak, against its peak in the dimmed design. Exactly
  half gets no warning. The warnings go by color, and then by time from that color's first dark minute.
  They're in the summary, so `--minutes` prints none.
- If the design is over the limit, the report says so, and also gives the worst error from the dimmed
  design.
- If several minutes tie for the worst error, the earliest is named.
- A schedule has fewer points than are allowed if no more would help the search.
- The same design always gives the same schedule.
- A mistake in the design, and SCHEDULE being DESIGN, are reported before a SCHEDULE file that isn't a
  schedule. That file is looked at just before the save, and isn't locked in between.
- The schedule is saved before the report is printed, so it stays if printing fails.
- Only the new packer's schedule is saved.
