#!/bin/sh
# Runs the longest ramp through the built program, with its files outside the working folder.
set -eu
export LC_ALL=C

mkdir work card
cp "$(dirname "$0")/../examples/reef.txt" work/design
cd work

# A week's file may be a link, even to a file that isn't there yet.
ln -s ../work/linked ../card/reef.bin.week7
"$PROGRAM" design ../card/reef.bin --acclimate 10 --weeks 52 --minutes > minutes
"$PROGRAM" design plain > /dev/null
cmp ../card/reef.bin plain
test "$(ls ../card | wc -l)" -eq 53
test -L ../card/reef.bin.week7
test "$(wc -c < linked)" -eq 174

# The full schedule's column comes just before the weeks'. At midnight only the moon is up.
awk -F, '
  NR > 1 {
    full = $(NF - 52)
    for (i = NF - 51; i <= NF; i++) wrong += $i > (i < NF ? $(i + 1) : full)
    if ($1 == "00:00") wrong += full == 0 || $(NF - 51) != full
    if ($1 == "13:00") wrong += $(NF - 51) > full / 10
  }
  END { exit !(NR == 1441 && wrong == 0) }' minutes

# A shorter ramp would leave the later weeks behind, beginning with the link.
code=0
"$PROGRAM" design ../card/reef.bin --acclimate 50 --weeks 6 > out 2> err || code=$?
test "$code" -eq 2
grep -qF "the file for week 7 is left from an earlier run" err

# No schedule is left in a pipe, a device or a loop of links, or under a name that's too long, as
# these are from week 10 on.
long=$(printf '%0249d' 0)
mkfifo "$long.week2"
ln -s /dev/zero "$long.week3"
ln -s "$long.week4" "$long.week4"
"$PROGRAM" design "$long" --acclimate 50 --weeks 1 > out

# With SCHEDULE linked to a week's file, that week would end up at full light.
cp ../card/reef.bin.week1 week1
ln -sf reef.bin.week1 ../card/reef.bin
code=0
"$PROGRAM" design ../card/reef.bin --acclimate 50 --weeks 2 > out 2> err || code=$?
test "$code" -eq 2
grep -qF "the file for week 1 is also another of this run's files" err
cmp week1 ../card/reef.bin.week1
