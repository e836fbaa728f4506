#!/bin/sh
# Tests the output and exit codes of the built program, $PROGRAM. It runs in an empty folder.
set -eu
export LC_ALL=C

# Runs a command, saves what it prints in the files out and err, and checks its exit code.
expect_exit() {
  expected_code=$1
  shift
  code=0
  "$@" > out 2> err || code=$?
  if [ "$code" != "$expected_code" ]; then
    echo "$*: expected exit code $expected_code, but got $code: $(cat err)"
    exit 1
  fi
}

expect_text() {
  grep -qF -- "$2" "$1" || { echo "expected '$2' in $1, but got: $(cat "$1")"; exit 1; }
}

example=$(dirname "$0")/../examples/reef.txt
cp "$example" design

expect_exit 0 "$PROGRAM" design schedule
expect_text out 'The schedule uses 14 of 14 points, in 174 bytes.'
test "$(wc -c < schedule)" -eq 174
test "$(head -c 2 schedule)" = RL

# Works out both worst errors from the minutes, and checks the rules in the new playback.
reported=$(awk '/^worst error/ { print $3, $4 }' out)
expect_exit 0 "$PROGRAM" design schedule --minutes
found=$(awk -F, '
  function distance(a, b) { return a > b ? a - b : b - a }
  NR > 1 {
    for (i = 2; i < NF - 2; i += 3) {
      if (distance($i, $(i + 1)) > old) old = distance($i, $(i + 1))
      if (distance($i, $(i + 2)) > new) new = distance($i, $(i + 2))
      if ($i == 0 && $(i + 2) > 0) print "light in darkness at", $1
    }
    if ($NF > 250) print "over the limit at", $1
  }
  END { printf "%.1f%% %.1f%%", old, new }' out)
test "$found" = "$reported" || { echo "reported $reported, but found $found"; exit 1; }

# The same design always gives the same schedule.
expect_exit 0 "$PROGRAM" design again
cmp schedule again

ln -s design link
expect_exit 2 "$PROGRAM" design link
expect_text err 'would overwrite the design'
cmp design "$example"

# A link counts as the file that it leads to.
cp design winter
ln -s winter to-winter
expect_exit 2 "$PROGRAM" design to-winter
expect_text err "isn't a schedule"
test ! -s out
cmp winter design

printf RL > winter
expect_exit 0 "$PROGRAM" design to-winter
test -L to-winter
cmp winter schedule

# What isn't an ordinary file isn't read, which for a pipe would wait forever.
expect_exit 0 "$PROGRAM" design /dev/null
mkfifo pipe
expect_exit 3 "$PROGRAM" design pipe

expect_exit 2 "$PROGRAM" missing schedule
expect_text err 'no such file or folder'

# The schedule stays if the report can't be printed.
if [ -w /dev/full ]; then
  expect_exit 3 sh -c '"$PROGRAM" design unreported > /dev/full'
  expect_text err 'the schedule was written, but the report is incomplete'
  cmp schedule unreported
fi
