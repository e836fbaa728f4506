# Notes

## Open questions
SPEC.md is a brief, so these were decided without the owner.

- **What does the real controller store?** No format was given. The one in legacy/reef.h was made up
  for this project: levels in tenths of a percent, straight fades that round down, and one byte for
  each count, so at most 255 colors and 255 points.
- **Is darkness asked for by color, or for the whole lamp?** By color, which is stricter. A color that
  the design has at 0 in a minute is off in that minute, whatever the others do.
- **What is combined brightness?** The sum of all the colors' percentages, with equal weights.
- **Is a design that asks for more than the limit a mistake?** No. In those minutes all its colors are
  dimmed in proportion. The worst error is still measured from what the keeper asked for.
- **What if there are too few points?** Darkness and the limit win. A color comes on late, goes off
  early or stays off, and the error shows it.

## Rules that must always hold
1. When I ask for a color to be dark, it's completely dark.
2. In no minute do my colors add up to more than my limit.
3. Midnight is like any other minute: the last point fades into the first, with no jump.
4. The worst error that I'm told is the one that I'd find by playing back the whole day.
5. The schedule fits my controller: it has no more points than I said, and the old reader accepts it.
6. A run that fails never leaves me half a schedule, and my design is never overwritten.
7. A day that my controller can store just as I wrote it is played exactly. So is any other day that
   my points can play exactly within my limit.

## Other rules
- A design's curves round down to a tenth of a percent, as the controller's fades do. So the first
  minutes of a very gentle dawn are 0, and count as darkness.
- Dim light is protected. Where a color stays below 10% for an hour each way, the search counts its
  errors as if it peaked at 10%, up to ten times their size. So moonlight of 1% or more is only given
  up when the points can't get within about 10% of the design. The report's errors aren't weighted.
- The report warns of each stretch of light that was asked for and never comes on.
- If the design is over the limit, the report says so, and also gives the worst error from the dimmed
  design.
- If several minutes tie for the worst error, the earliest is named.
- A schedule has fewer points than are allowed if no more would help the search.
- The same design always gives the same schedule.
- An existing schedule is replaced. It's saved before the report is printed, so it stays if printing
  fails.
- Only the new packer's schedule is saved.
