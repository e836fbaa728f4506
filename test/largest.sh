#!/bin/sh
# Packs the largest design: 255 colors that each give all 1440 minutes, into 255 points.
set -eu
export LC_ALL=C

awk 'BEGIN {
  print "points 255"
  print "limit 20000"
  for (color = 0; color < 255; color++) {
    print "color", color
    for (minute = 0; minute < 1440; minute++) {
      level = 100 * sin((minute - 300 - color) * 3.14159 / 720)
      printf "%02d:%02d %.1f\n", minute / 60, minute % 60, (level > 0 ? level : 0)
    }
  }
}' > design

"$PROGRAM" design schedule > out
test "$(wc -c < schedule)" -le $((6 + 255 * 512))

# The last column is the new packer's. Darkness begins or ends in 510 different minutes, so there the
# points are 3 minutes apart. A color can then be 2 minutes late, which at 0.44% a minute is 0.9%.
awk '
  /^minutes of light in darkness/ { passed += $NF == 0 }
  /^highest combined brightness/ { passed += $NF + 0 <= 20000 }
  /^worst error, apart from dimming/ { passed += $NF + 0 <= 0.9 }
  END { exit passed != 3 }' out || { tail -10 out; exit 1; }

# The longest ramp leaves that schedule and its summary as they were.
"$PROGRAM" design ramp --acclimate 10 --weeks 52 > ramp-out
cmp ramp schedule
head -n "$(wc -l < out)" ramp-out | cmp - out
test "$(wc -c < ramp.week52)" -eq "$(wc -c < schedule)"
tail -n 53 ramp-out | awk '
  { rising += $4 + 0 > highest; highest = $4 + 0 }
  END { exit rising != 53 || highest > 20000 }' || { tail -n 54 ramp-out; exit 1; }

# So does the highest floor. It raises the first week, and none is brighter than the next.
"$PROGRAM" design floored --acclimate 10 --weeks 52 --floor 20 > floored-out
cmp floored schedule
head -n "$(wc -l < out)" floored-out | cmp - out
tail -n 53 floored-out | awk -v without="$(awk '$2 == "10%" { print $4 + 0 }' ramp-out)" '
  NR == 1 { is_raised = without > 0 && $4 + 0 > without }
  { rising += $4 + 0 >= highest; highest = $4 + 0 }
  END { exit !is_raised || rising != 53 || highest > 20000 }' || { tail -n 54 floored-out; exit 1; }
