#!/bin/sh
# Packs the most colors into the most points, in a storm: 254 of them flash all night, out of step,
# beside one day of blue. It takes two minutes, so run it by hand in an empty folder, with PROGRAM set.
set -eu
export LC_ALL=C

awk 'BEGIN {
  print "points 255"
  print "limit 25500"
  print "color blue\n08:00 0\n09:00 60\n19:00 60\n20:00 0"
  for (color = 0; color < 254; color++) {
    print "color", color
    for (minute = 1200; minute <= 1920; minute++) {
      level = minute % 1440 == 480 || minute == 1200 || (minute + color) % 4 ? 0 : 70 + minute % 30
      printf "%02d:%02d %d\n", minute % 1440 / 60, minute % 60, level
    }
  }
}' > design

"$PROGRAM" design schedule --minutes > out

# Blue is exact, and the other 251 points aren't wasted: at least 83 minutes have flashes.
awk -F, '
  NR > 1 { wrong += $2 != $4; flashing += $4 == 0 && $NF > 0 }
  END {
    printf "blue is wrong in %d minutes, and %d have flashes\n", wrong, flashing
    exit !(NR == 1441 && wrong == 0 && flashing >= 83)
  }' out
