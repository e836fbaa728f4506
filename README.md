# Reef Light Schedule Packer

An aquarium lamp's controller stores only a few time points, which all its colors share, and fades
between them. `reefpack` chooses those points to follow the day that you designed, and writes the
schedule. A color that you want dark stays dark, and the colors never add up to more than your limit.

It replaces an older C packer that spaced the points evenly, and it plays both packers' schedules through
the controller's C reader to show how they compare. Only the new packer's schedule is saved.

## Designing a day

A design is a text file that gives each color's level at some times of day:

    points 8      # how many time points the controller can store
    limit 120     # the most that the colors may add up to, in percent

    color blue
      07:00 0
      10:00 80 smooth    # ease into this level, in place of a straight fade
      17:00 80
      20:00 0

    color moon           # times go once round the clock, and may cross midnight
      22:00 0
      00:00 1.5
      02:00 0

Levels are percentages with at most one decimal, and 0 means dark. A color's last level fades into
its first. Where your colors add up to more than the limit, they're dimmed in proportion. This page
calls the result the dimmed design.

## Packing it

Build the program, which needs a C compiler, and give it a DESIGN to read and a SCHEDULE to write. These
commands, run in the project's folder, pack the five colors of examples/reef.txt:

    stet build
    tmp/main examples/reef.txt tmp/reef.bin

If you move tmp/main, keep tmp/main.foreign beside it. The run writes tmp/reef.bin for the controller, and
prints a summary, which lists the chosen points and then compares the two packers:

                                  old packer  new packer
    worst error                        13.8%        3.9%
      in                          royal-blue      violet
      at                               09:16       09:28
    mean error                         1.16%       0.40%
    minutes of light in darkness         351           0
    highest combined brightness       219.2%      224.8%

An error is how far one color is from your design in one minute, in percent of full power. A warning
follows for each stretch of light that stays off, or below half of the peak that your limit allows it, or
else gets less than half of the light that your limit allows it:

    The color white peaks at 0.6%, not 30.0%, from 09:01 to 18:59. It needs more points.
    The color blue gets 25.6% of its light, from 08:01 to 18:59. It needs more points.

Another follows if the stretch peaks more than 10% of full power above the peak that you wrote:

    The color blue reaches 100.0%, above its 80.0%, from 08:01 to 18:59. It needs more points.

Add `--minutes` to get every minute of your design and of both playbacks as CSV, in place of the summary
and its warnings:

    tmp/main examples/reef.txt tmp/reef.bin --minutes > tmp/minutes.csv

## What to expect

A day that the controller can store just as you wrote it is played exactly. So is a color with one
level all day, if the design is never over its limit. Otherwise that color is lit whenever the dimmed
design has it lit, and stays between its lowest dimmed level and the one that you wrote.

A moon of 1% to 10%, up while the other colors are dark, reaches at least half its peak whenever the rest
of the day can spare three points and stay within 10%. NOTES.md has the exact rule, and its limits.

A flash is light of one color that peaks above 10% and lasts at most 15 minutes, between dark minutes.
Flashes are dropped, with a warning, if they'd put the rest of the day more than 10% out, and further
out than it is without them, or put other light off or below half its peak. A spike on a color that's
already lit is no flash, so it can still take points from the rest of the day.

No light that your limit allows stays off while three points go unused, even at 0.1%, unless the rules for
moons and flashes call for that.

The new packer's error can be larger than the old one's when points are scarce, since it spends some
on keeping the dark, the moon and other dim light, which the old one doesn't. A design like the example
packs in under a second, and one with 255 colors and one point takes a minute or two. If a moon is
hard to keep, the search is run again: once more for one moon, and up to 31 times more for five. If
flashes have to be dropped, all that is repeated to find how many fit: a few times for a few flashes,
and about 30 times for the thousands in slow/storm.sh, which takes two minutes.

## Limits to know of

- A burst of light that lasts over 15 minutes can cost you the rest of the day, with a warning.
- A level that the full schedule stores below your `--floor` stays there in every week, with no warning.
- Any file that begins with `RL` can be replaced, even if it's no schedule.
- Faint light that peaks before dawn counts as night light, and isn't dimmed in the weeks for new corals.
- A glow, or a second moon color that's up with the first, takes away the promise that the moon comes on.
- Several moons with a storm of flashes can take minutes to pack.
- A design that's missing a color's last 0 lights the night, since the last level fades into the first.
- More points sometimes give a worse schedule.

## New corals

A ramp raises the light over some weeks. To make one, give the first week's share, from 10 to 99, and the
number of weeks, from 1 to 52. Both are whole numbers, and neither option works without the other.

    tmp/main examples/reef.txt tmp/reef.bin --acclimate 50 --weeks 4

That writes tmp/reef.bin.week1 to tmp/reef.bin.week4. Load each in its week, and then tmp/reef.bin,
which is the same as without these options. The summary ends with:

    week  share  daily light  highest  worst error
    1       50%        49.9%   112.3%         1.9%
    2       62%        61.9%   139.1%         2.4%
    3       75%        74.9%   168.5%         2.9%
    4       87%        86.9%   195.4%         3.4%
    full   100%       100.0%   224.8%         3.9%

Each week has the full schedule's times, and its levels at that week's share. Night light, such as a
moon or a steady glow, isn't dimmed. NOTES.md has the exact rules. `daily light` is all the light that's
played, as a percentage of the dimmed design's, or `-` if that's all dark. `highest` is the highest
combined brightness, and `worst error` is measured from the dimmed design at that week's share. The
warnings are about the full schedule alone. With `--minutes`, each row ends with a column for each week,
headed `combined week 1` and so on.

If your lamp flickers at low levels, give the weeks a floor, from 0.1% to 20% of full power with at most
one decimal. It needs both of the other options, and `--floor 0.1` is the same as giving none.

    tmp/main examples/reef.txt tmp/reef.bin --acclimate 30 --weeks 4 --floor 5

A lit level that would come out below the floor is raised to it, so an 8% red is stored at 5.0%, 5.0%,
5.2% and 6.5%. But no week is brighter than the full schedule, so a 3% red stays at 3% in every week.
Night light stays as it is, 0 stays 0, and a fade to or from 0 still passes through lower levels.
SCHEDULE and the summary above the weeks don't change. The weeks' figures are those of their files, and
`worst error` is still measured from the design without the floor, so it shows what the floor adds.

## Refusals and exit codes

Your design is never overwritten. If SCHEDULE is an ordinary file, or a link to one, it's only replaced if
it's empty or begins with `RL`, as a schedule does. Otherwise it's left as it is, and no report is printed.

Each week's file gets the checks that SCHEDULE gets, and if any is refused, none is written. If a write
fails, the weeks before it are new and the other files are old, so run it again before you load any.

A ramp is also refused if a later week's file, up to week 52, is an ordinary file, or a link to one, that
begins with `RL`. It's left from an earlier run, and may be too bright, so remove it and run again. Other
files there are ignored. A run without `--weeks` doesn't look, so any old weeks stay beside its SCHEDULE.

The program exits with 1 for a mistake in the design; 2 for wrong arguments, a design that can't be read
or a SCHEDULE or week's file that's refused; 3 if it can't read such a file or can't write; and 4 if a
schedule fails its playback, which would be a bug.

## What's proved, checked and tested

The proofs cover one run, and start from your design and options as the program read them. That it reads
them rightly is only tested, and so is how closely the schedule follows your design.

**Proved of the light**
- The chosen points keep every dark minute dark and stay within your limit, all through every fade, as
  long as the controller's fades are straight and round down.
- There's no jump at midnight: the last point fades into the first.
- If the design is never over its limit, a color with one level all day is stored at just that level.
- Under any limit, the planned fades keep such a color lit whenever the dimmed design has it lit, and
  between its lowest dimmed level and the one that you wrote. Working out the dimmed design is only tested.
- The curve that a color is measured against has each of your levels at its time, and stays between that
  and the next level until the next time. So between two 0s it's dark.

**Proved of the weeks**
- No color is ever dimmer in a later week than in the same minute of an earlier one, and no week is ever
  brighter than the full schedule. That doesn't cover files from another run, such as the weeks that are
  left after a run without `--weeks`.
- Each week has the full schedule's times, and its stored levels at that week's share, rounded down but
  not below the floor. Night light isn't dimmed, and nor is a level that the full schedule stores below
  the floor. That can happen even where your design is above it.
- `--acclimate`, `--weeks` and `--floor` can't change the full schedule.

**Proved of your files**
- Nothing is saved until every schedule has passed the checks below, and no file has been refused.
- SCHEDULE gets the full schedule, each week's file gets that week's, and nothing else is saved.
- A file is only saved once the system has said that it isn't your design. An ordinary file is only
  replaced if it was empty or began with `RL` when it was looked at.
- A ramp is only saved once each later week's file, up to week 52, has been looked at, and none was found
  to be an ordinary file that begins with `RL`. That a failed look stops the run is only tested.
- A run that accepts its arguments and exits with 0 has saved every schedule and printed a report.

**Proved of the report**
- The report is made from the C reader's playback of the bytes that were saved, and of what the old packer
  made of the same design, points and limit.
- Each packer's `worst error` is its largest in any color and minute, and happens in the color and
  minute that are named. That doesn't cover `worst error, apart from dimming`, or the table of weeks.

**Checked on every run**

The very bytes that will be saved, for the full schedule and each week, are played through the C reader.
The run stops unless the reader accepts them, there aren't too many points, darkness is dark, no minute is
over the limit, and every minute, midnight included, is the fade that was planned. The proofs about
midnight and the order of the weeks rest on that last check. That a schedule passes is only tested.

**Only tested**
- The design's points, limit, names, times and levels are read rightly, and each fade has its exact shape.
- The weeks get the shares that your options ask for, their files have the right names, and night light
  is found rightly.
- The C code works, and the rest of the summary with its warnings and layout, the weeks' figures and the
  CSV are right. For randomly drawn designs, the curves and every byte of both reports are compared with a
  plain model's.
- A floor doesn't change the summary above the weeks.
- A run that fails has the right message and exit code, an old schedule is replaced, and a run is refused
  if a link makes two of its files one.
- A crash leaves each file whole, old or new, and the weeks are written in order, before SCHEDULE.
- A day that fits is played exactly, and a moon gets its three points.
- A flash doesn't cost the rest of the day.
- Light that doesn't fit doesn't put out the rest, three spare points turn on light that's off, and no
  point is spent on nothing.
- The search follows the curves closely. The example has to stay within 3.9%, and twelve fixed
  days within about 2% of today's average errors. A drawn design may be at most an eighth and 1% worse
  than a plain packer's best with as many points, before any flashes are dropped, unless it has a moon
  and is within 10%. The search finds a good schedule, but not always the best one.

## The code
- legacy/ has the older C packer and reader, and reef.h there describes the schedule's bytes.
  src/legacy.stet calls them in a sandbox.
- src/design.stet reads a design, and src/target.stet works out what to aim for.
- src/search.stet chooses the points. It begins with a list of its stages, and why they're in that order.
  src/route.stet and src/tuner.stet fit the points, src/moon.stet keeps the moons, src/steady.stet holds
  the steady colors, src/schedule.stet keeps the darkness and the limit, src/flash.stet drops the flashes
  that cost too much, and src/spare.stet gives spare points to light that's off. src/light.stet has the
  type that they share for a stretch of one color's light.
- src/packer.stet checks the result through the reader, with src/audit.stet, and src/report.stet
  words it. src/ramp.stet makes the weeks, and has each checked in the same way.
- package.stet lets the program edit any file, since no narrower limit covers names beside SCHEDULE in
  any folder. Only src/main.stet may use files, and its claims say which it saves.
- A module's tests are beside it. src/main.tests and the src/main_*.tests files run the whole command, with
  a file for each subject. The other tests share src/design_helpers.tests, src/schedule_helpers.tests and
  src/to_model.tests.
- The four src/model*.tests files are the plain model and the plain packer. They call none of the
  program's code.

To check a change, run `stet prove --thorough` and then `stet test --thorough --scripts`. NOTES.md has the
rules that it has to keep.
