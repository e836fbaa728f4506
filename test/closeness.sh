#!/bin/sh
# Packs the same twelve reef days with few, some and many points, and fails if the search follows
# them less closely than it used to. If you make the search better, lower the figures at the end,
# which are about 2% above what it gives.
set -eu
export LC_ALL=C

# Prints a day with four colors. Every second one has a moon, and every third a low limit. It draws
# its own random numbers, since each awk has different ones.
print_day() {
  awk -v day="$1" '
    function draw(low, high) {
      state = state * 16807 % 2147483647
      return low + state % (high - low + 1)
    }
    function key(minute, tenths) {
      shape = draw(0, 2) ? "smooth" : ""
      printf "%02d:%02d %.1f %s\n", minute % 1440 / 60, minute % 60, tenths / 10, shape
    }
    BEGIN {
      state = day * 7919
      print "limit", (day % 3 ? 400 : 150)
      for (color = 0; color < 4; color++) {
        print "color", color
        on = draw(360, 540); key(on, 0)
        on += draw(30, 200); level = draw(150, 1000); key(on, level)
        off = draw(880, 1020); level = draw(150, 1000); key(off, level)
        off += draw(30, 180); key(off, 0)
      }
      if (day % 2) exit
      print "color moon"
      rise = draw(1210, 1380); key(rise, 0)
      level = draw(10, 100); key(rise + 150, level)
      key(rise + 300, 0)
    }'
}

# Takes a number of points, and then the most that the days' worst errors and mean errors may each
# be on average. Dimming would hide the search's part, so a day's worst error is the last one in its
# report, and the mean is of the eight days that aren't dimmed.
expect_close() {
  for day in 1 2 3 4 5 6 7 8 9 10 11 12; do
    { echo "points $1"; print_day $day; } > design
    "$PROGRAM" design schedule
  done > reports

  awk -v points="$1" -v max_worst="$2" -v max_mean="$3" '
    /^The schedule uses/ { day++ }
    /^worst error/ { worsts[day] = $NF + 0 }
    /^mean error/ && day % 3 { mean += $NF / 8 }
    END {
      for (day in worsts) { worst += worsts[day] / 12; days++ }
      printf "%d points: worst %.3f%%, mean %.3f%%\n", points, worst, mean
      exit !(days == 12 && worst <= max_worst && mean <= max_mean)
    }' reports || { echo "expected at most $2% and $3%"; exit 1; }
}

expect_close 8 10.46 0.97
expect_close 14 2.87 0.218
expect_close 30 0.555 0.031
