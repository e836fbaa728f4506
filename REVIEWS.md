# Reviews

## 2027-01-07, at 6ce658c

No bug found. The program wasn't changed.

### What was tried
- 628 drawn designs with moons, flashes, limits, weeks and floors, against a separate decoder and model:
  darkness, the limit, the number of points, the worst error, each week's levels and figures, the number
  of warnings, and rules 8 and 11 of NOTES.md. All agreed.
- 200 days built from a known schedule, which all played exactly, and about 400 designs with moons and
  few points, which found item 6 below.
- SCHEDULE or a week's file as the design, by name and by link. Dangling links, loops, weeks linked to
  each other, devices, odd names, full output, a failed write, and two runs at once.
- Odd spellings of `--floor`, and designs with CRLF, a BOM, huge numbers, repeats or a limit of 0.
- Time. Six cloudy colors pack in under a second, even in 255 points. The slowest designs took about
  20 seconds, such as five moons and ten flashes in 16 points.

### For the owner to decide
README.md, NOTES.md or a ticket allows each of these, but they could hurt a keeper. Worst first. A design
is written on one line, and "the blue day" is `color blue, 08:00 0, 10:00 80, 17:00 80, 19:00 0`.

1. **An earlier run's weeks stay, and can be far too bright.** Pack the blue day with `points 8`,
   `limit 200` and `--acclimate 50 --weeks 4`, and then with `limit 30` and `--weeks 2`. It exits with 0
   and says nothing, but the files now peak at 15%, 22.5%, **60%, 69.6%** and, in SCHEDULE, 30%. Loading
   them in turn gives new corals over twice the limit. A failed write also mixes old and new files, with
   exit 3. Two runs at once left the weeks out of order in 10 tries of 20, and both exited with 0.
2. **Most of a day can be lost with no warning.** `points 4, limit 200, color blue, 08:00 0, 08:10 30,
   18:50 30, 19:00 0, color white, 12:00 0, 12:10 90, 14:00 90, 14:10 0` plays blue only from 12:00 to
   14:10, for 2 of its 11 hours. It reaches its peak, so only the worst error of 30.0% hints at it.
3. **A burst that's no flash still costs the day.** With `points 5`, `limit 200` and the blue day, add
   `color white, 22:00 0, 22:01 90, 22:16 90, 22:17 0`, which is lit for 16 minutes. Blue stays off all
   day, with a warning. Add `color white, 08:00 0, 10:00 1, 12:00 1, 12:01 90, 12:02 1, 17:00 1, 19:00 0`
   in its place, and blue is driven to 100%, though it's never wanted above 80%. Too much light gets no
   warning.
4. **The floor can be missed, though the design is above it.** With `points 5`, `limit 200` and the blue
   day, add `color red, 08:00 0, 08:30 20, 09:30 6, 17:30 6, 18:30 20, 19:00 0`, and run it with
   `--acclimate 30 --weeks 2 --floor 5`. The packer stores red at 0.8% at 16:37, so it's 0.8% in every
   week, and fades there from 5% for seven hours in the first. With `points 7` it stores 4.9%. Nothing
   says that a level is below the floor, here or for the 3% red in NOTES.md's open question.
5. **A file that happens to begin with `RL` is replaced.** A text file holding `RLC circuit notes`, given
   as SCHEDULE, is overwritten with exit 0.
6. **Rule 8 can be read two ways, and one isn't kept.** `points 9, limit 300, color blue, 07:00 0,
   08:00 30, 16:00 30, 17:00 0, color moon0, 19:30 0, 20:50 1, 00:30 0, color moon1, 01:20 0, 02:50 3,
   06:20 0` plays moon0 at 0.4%, below half its peak, with a warning. Without moon0, 6 points pack to
   2.5%, and moon1 comes on but gets that warning. If "no light lost" means no warning, moon0 isn't
   owed. If it means that nothing stays off, it is, and 9 points can keep both moons within 2.2%: blue's
   four, moon0 at `19:37 0, 19:38 0.5, 01:12 0`, and moon1 at `01:12 0, 04:00 1.5, 06:13 0`. None of
   about 130 designs that were checked both ways broke the first reading.
7. **Faint day light can count as night light, and isn't dimmed.** Beside the blue day,
   `color red, 06:00 0, 07:00 8, 17:00 8, 19:00 0` stays at 8% all day in every week. A tank whose colors
   are all at 10% or less gets 100% of its light in a week whose share is 30%.
8. **A folder as SCHEDULE leaves hidden files.** `DESIGN dir/ --acclimate 50 --weeks 2` writes
   dir/.week1 and dir/.week2, and then exits with 3.

## 2027-01-08, at 88168b4

One small bug found. The program wasn't changed. This review looked where the one above didn't.

### What was tried
- About 5,200 packings of drawn days, looking for light that stays off while points go unused, which
  found the bug. Some compared a day in more and fewer points, some moved it round the clock, and 2,000
  were searched for a point that does nothing. Those found no other fault.
- Rules 8 and 11 of NOTES.md together, on 1,200 days with a moon and flashes, most of them barely above
  10%, and often under a low limit. The moon was owed in 575. Both rules held in all.
- Time, on 240 days of up to 14 colors with moons and storms, which gave item 11.
- Paths with `..` after a link, a newline, bytes that aren't UTF-8, or too long a name for a week. Hard
  links, a design from a pipe, the report sent to SCHEDULE, and the program run through a link.
- Designs in UTF-16 or Latin-1, with CR alone, or cut short. Odd spellings of a level, and color names
  with quotes, commas, `#` or wide letters, in the summary and the CSV.
- Not tried: a file that the user may not write, since this session runs as root.

### The bug: light at 0.1% stays off, though points are left over
    points 59
    limit 200
    color blue
    08:00 0
    10:00 80 smooth
    17:00 80
    19:00 0 smooth
    color moon
    22:00 0
    22:01 0.1
    04:00 0.1
    04:01 0

- **The right answer** has the moon on, and no warning. NOTES.md says "If three points are left over,
  they go to the stretch of light that's missed most", and this is the only one that's missed. Add the
  moon's own four times to the program's 52 points, and those 56 play it exactly, with blue unchanged.
- **The program** says `The schedule uses 52 of 59 points`, and then `The color moon stays off from 22:01
  to 04:00. It needs more points, or a higher limit.` It also leaves the moon off and three or more
  points unused at `points 40`, `48` and `56`. A moon of 0.2% comes on at `points 48` and `59`.
- **More points don't always help.** In examples/reef.txt, set `points 255` and `limit 200`, and put
  `21:31 0.1` and `02:09 0.1` in place of `23:50 2 smooth`. The moon stays off, with 71 points unused.
- **A steady 0.1% is lost too, if the design is ever over its limit.** Take the blue above with
  `points 56`, `limit 80` and `color glow, 00:00 0.1`. The glow is off all night, in 51 points, though it
  needs none of its own there, and the limit leaves it room.

### For the owner to decide
These go on from the list above. README.md or NOTES.md allows each.

9. **A glow or a second moon color takes away the moon's promise.** `points 8, limit 200, color blue,
   09:00 0, 10:00 18 smooth, 19:30 18, 20:30 0 smooth, color white, 07:00 0, 12:45 45, 18:30 0, color moon,
   22:00 0, 00:00 2, 02:00 0` plays its moon. Add `color glow, 00:00 0.1`, or a second color with the
   moon's own times and levels, and the moon stays off, with a warning. Neither needs a point of its own,
   but rule 8 only covers a moon that's up while the other colors are dark.
10. **A steady color can go out with no warning, if the design is ever over its limit.** Add
    `color glow, 00:00 0.5` to examples/reef.txt, with `limit 200`, and it's off from 13:25 to 14:00. With
    the first ticket's blue, violet and white (in TICKET.md at 3a4de1c), `points 8` and `limit 150`, it's
    off from 08:07 to 17:40. Like item 2, it reaches its peak at another time.
11. **Five moons and a short storm can take nearly two minutes.** One such design, with six day colors,
    five moonrises, ten one-minute flashes, `points 16` and `limit 150`, took 106 seconds and printed
    nothing meanwhile. It took 13 without the flashes, 2 without the moons, and 0.3 without either.
    Run four at a time, 12 of the 240 days took over 50 seconds, and none with up to two moons took 20.
12. **A design that's cut short can light the whole night.** The blue day without its last line,
    `19:00 0`, packs with exit 0 and no warning. Blue then fades from 80% at 17:00 to 0 at 08:00.
