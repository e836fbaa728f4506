#!/bin/sh
# Tests the output and exit codes of the built program, $PROGRAM. It runs in an empty folder.
set -eu

# Runs a command, saves what it prints in the files out and err, and checks its exit code.
expect_exit() {
  expected_code=$1
  shift
  code=0
  "$@" > out 2> err || code=$?
  if [ "$code" != "$expected_code" ]; then
    echo "$*: expected exit code $expected_code, but got $code: $(cat err)"
    exit 1
  fi
}

expect_text() {
  grep -qF -- "$2" "$1" || { echo "expected '$2' in $1, but got: $(cat "$1")"; exit 1; }
}

example=$(dirname "$0")/../examples/reef.txt
cp "$example" design

expect_exit 0 "$PROGRAM" design schedule
expect_text out 'The schedule uses 14 of 14 points, in 174 bytes.'
test "$(wc -c < schedule)" -eq 174
test "$(head -c 2 schedule)" = RL

# The same design always gives the same schedule.
expect_exit 0 "$PROGRAM" design again
cmp schedule again

ln -s design link
expect_exit 2 "$PROGRAM" design link
expect_text err 'would overwrite the design'
cmp design "$example"

expect_exit 2 "$PROGRAM" missing schedule
expect_text err 'no such file or folder'
