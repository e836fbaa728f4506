# Reef Light Schedule Packer

An aquarium lamp's controller stores only a few time points, which all its colors share, and fades
between them. `reefpack` chooses those points to follow the day that you designed, and writes the
schedule. It replaces an older C packer that spaced the points evenly, and it plays both packers'
schedules through the controller's C reader to show how they compare.

## Running it

    stet build    # needs a C compiler; keep tmp/main.foreign beside tmp/main
    tmp/main examples/reef.txt tmp/reef.bin

That prints the chosen points, and then:

                                  old packer  new packer
    worst error                        13.8%        3.9%
      in                          royal-blue      violet
      at                               09:16       09:28
    mean error                         1.16%       0.40%
    minutes of light in darkness         351           0
    highest combined brightness       219.2%      224.8%

An error is how far one color is from your design in one minute, in percent of full power. A warning
follows for each stretch of light that stays off, or below half of the peak that your limit allows it:

    The color white peaks at 0.6%, not 30.0%, from 09:01 to 18:59. It needs more points.

To get every minute of your design and of both playbacks as CSV, in place of that summary:

    tmp/main examples/reef.txt tmp/reef.bin --minutes > tmp/minutes.csv

If SCHEDULE is an ordinary file, or a link to one, it's only replaced if it's empty or begins with
`RL`, as a schedule does. Otherwise it's left as it is, and no report is printed.

It exits with 1 for a mistake in the design; 2 for wrong arguments, a design that can't be read or a
SCHEDULE or week's file that's refused; 3 if it can't read such a file or can't write; and 4 if a
schedule fails its playback, which would be a bug.

## New corals

To raise the light over some weeks, give the first week's share, from 10 to 99, and the number of
weeks, from 1 to 52. Both are whole numbers, and neither option works without the other.

    tmp/main examples/reef.txt tmp/reef.bin --acclimate 50 --weeks 4

That writes tmp/reef.bin.week1 to tmp/reef.bin.week4. Load each in its week, and then tmp/reef.bin,
which is the same as without these options. The summary ends with:

    week  share  daily light  highest  worst error
    1       50%        49.9%   112.3%         1.9%
    2       62%        61.9%   139.1%         2.4%
    3       75%        74.9%   168.5%         2.9%
    4       87%        86.9%   195.4%         3.4%
    full   100%       100.0%   224.8%         3.9%

Each week has the full schedule's times, and its levels at that week's share. Night light, such as a
moon or a steady glow, isn't dimmed. NOTES.md has the exact rules. `daily light` is all the light that's
played, as a percentage of the dimmed design's, or `-` if that's all dark. `highest` is the highest
combined brightness, and `worst error` is measured from the dimmed design at that week's share. The
warnings are about the full schedule alone. With `--minutes`, each row ends with a column for each week,
headed `combined week 1` and so on.

If your lamp flickers at low levels, give the weeks a floor, from 0.1% to 20% of full power with at most
one decimal. It needs both of the other options, and `--floor 0.1` is the same as giving none.

    tmp/main examples/reef.txt tmp/reef.bin --acclimate 30 --weeks 4 --floor 5

A lit level that would come out below the floor is raised to it, so an 8% red is stored at 5.0%, 5.0%,
5.2% and 6.5%. But no week is brighter than the full schedule, so a 3% red stays at 3% in every week.
Night light stays as it is, 0 stays 0, and a fade to or from 0 still passes through lower levels.
SCHEDULE and the summary above the weeks don't change. The weeks' figures are those of their files, and
`worst error` is still measured from the design without the floor, so it shows what the floor adds.

Each week's file gets the checks that SCHEDULE gets, and if any is refused, none is written. If a write
fails, the weeks before it are new and the other files are old, so run it again before you load any.

## A design

    points 8      # how many time points the controller can store
    limit 120     # the most that the colors may add up to, in percent

    color blue
      07:00 0
      10:00 80 smooth    # ease into this level, in place of a straight fade
      17:00 80
      20:00 0

    color moon           # times go once round the clock, and may cross midnight
      22:00 0
      00:00 1.5
      02:00 0

Levels are percentages with at most one decimal, and 0 means dark. A color's last level fades into
its first. Where your colors add up to more than the limit, they're dimmed in proportion.

A day that the controller can store just as you wrote it is played exactly. So is a color with one
level all day, if the design is never over its limit. A moon of 1% to 10%, up while the other colors
are dark, reaches at least half its peak whenever the rest of the day can spare three points and stay
within 10%. NOTES.md has the exact rule, and its limits.

A flash is light of one color that peaks above 10% and lasts at most 15 minutes, between dark minutes.
Flashes are dropped, with a warning, if they'd put the rest of the day more than 10% out, and further
out than it is without them, or earn other light a warning. A spike on a color that's already lit is no
flash, so it can still take points from the rest of the day.

The new packer's error can be larger than the old one's when points are scarce, since it spends some
on keeping the dark, the moon and other dim light, which the old one doesn't. A design like the example
packs in under a second, and one with 255 colors and one point takes a minute or two. If a moon is
hard to keep, the search is run again: once more for one moon, and up to 31 times more for five. If
flashes have to be dropped, all that is repeated to find how many fit: a few times for a few flashes,
and about 30 times for the thousands in slow/storm.sh, which takes two minutes.

## What's proved, checked and tested

**Proved**
- The only thing that's ever saved is a schedule that passed the checks below, against the design
  that was parsed from the text of your DESIGN file. The full schedule is saved to SCHEDULE and each
  week's to that week's file, and only after the system has said that that file isn't the design. A run
  that accepts its arguments and exits with 0 has saved them all and printed a report. That wrong
  arguments exit with 2, and how the weeks' files are named, are only tested.
- Nothing is saved until every schedule has passed its playback, and every file has passed its checks.
  That those checks catch two files that a link makes one is only tested.
- As the C reader plays the bytes that are saved, no color is ever dimmer in a later week than in the
  same minute of an earlier one, and no week is ever brighter than the full schedule.
- Each week has the full schedule's times. Its levels are the full schedule's at its share, rounded down
  but not below the floor, which is 0.1% unless you give one. A level that's already below the floor is
  unchanged, and so is one where night light was found. Finding night light is only tested.
- The schedule that's saved to SCHEDULE is made from the design alone, so a floor can't change it. That
  the summary above the weeks doesn't change either is only tested.
- An ordinary file is only replaced if it was empty or began with `RL` when it was read. That such a
  file is replaced, and the message and exit code for any other, are only tested.
- The report is given two playbacks by the C reader: one of the bytes that were saved to SCHEDULE, and
  one of what the C packer made of that same design, with its points and its limit. It's also given the
  reader's playback of each week's saved bytes. Working out the weeks' figures is only tested.
- The worst error in each packer's column of the summary is the largest in any color and minute of its
  playback, and it happens in the color and minute that are named. The proof goes as far as the
  table's cells, and that the table is printed. A library lays the cells out.
- A color's curve is at each level that was read at that level's time, and stays between that and the
  next until the next time. So between two 0s it's dark. Reading the times and levels from the text,
  putting each curve under its color's name, and a fade's exact shape, are only tested.
- Whatever the search proposes, the final points keep every dark minute dark and stay within the
  limit, all through every fade, if the fades are straight and round down.
- If the design is never over its limit, a color with one level all day has just that level in each of
  the final points.
- A schedule that passed the checks below has no jump at midnight. No color moves by more than a
  minute's share of the fade from the last point to the first.

**Checked on every run,** for the full schedule and each week, by playing the very bytes that will be
saved through the C reader: the reader accepts them, there aren't too many points, darkness is dark, no
minute is over the limit, and every minute, midnight included, is the fade that was planned. That a
schedule passes is only tested.

**Only tested**
- The C code, a design's exact curves, the rest of the summary with its warnings, and the CSV. For
  drawn designs, the curves and every byte of both reports are compared with a plain model's.
- That a crash leaves each file whole, old or new, and that the weeks are written in order, before
  SCHEDULE.
- That a day which fits is played exactly, and that a moon gets its three points.
- That a flash doesn't cost the rest of the day.
- That light which doesn't fit doesn't put out the rest, and that no point is spent on nothing.
- How closely the search follows the curves. The example has to stay within 3.9%, and twelve fixed
  days within about 2% of today's average errors. A drawn design may be at most an eighth and 1% worse
  than a plain packer's best with as many points, before any flashes are dropped, unless it has a moon
  and is within 10%. The search finds a good schedule, but not always the best one.

## The code
- legacy/ has the older C packer and reader, and reef.h there describes the schedule's bytes.
  src/legacy.stet calls them in a sandbox.
- src/design.stet reads a design, and src/target.stet works out what to aim for.
- src/route.stet chooses the points, src/tuner.stet improves them, and src/schedule.stet makes them
  safe. src/search.stet runs the first two, and runs them again for a moon that src/moon.stet finds.
  src/steady.stet puts steady colors at their levels, and src/flash.stet drops the flashes that cost
  too much.
- src/packer.stet checks the result through the reader, with src/audit.stet, and src/report.stet
  words it. src/ramp.stet makes the weeks, and has each checked in the same way.
- package.stet lets the program edit any file, since no narrower limit covers names beside SCHEDULE in
  any folder. Only src/main.stet may use files, and its claims say which it saves.
- The four src/model*.tests files are the plain model and the plain packer. They call none of the
  program's code.
