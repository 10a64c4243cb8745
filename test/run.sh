#!/bin/sh
# Tests the output and exit codes of the built program, $PROGRAM. It runs in an empty folder.
set -eu

# Runs a command, saves what it prints in the files out and err, and checks its exit code.
expect_exit() {
  expected_code=$1
  shift
  code=0
  "$@" > out 2> err || code=$?
  if [ "$code" != "$expected_code" ]; then
    echo "$*: expected exit code $expected_code, but got $code: $(cat err)"
    exit 1
  fi
}

expect_text() {
  grep -qF -- "$2" "$1" || { echo "expected '$2' in $1, but got: $(cat "$1")"; exit 1; }
}

example=$(dirname "$0")/../example
expect_exit 0 "$PROGRAM" "$example/robot.txt" "$example/counts.csv" --out positions.csv
expect_text positions.csv '0.5,shoulder,1005,forward,26.000000,deg,certain,'
expect_text out 'home, lost 3 ticks (0.108000 deg) since 0.0 s'

# The log may be a pipe.
cat "$example/counts.csv" | expect_exit 0 "$PROGRAM" "$example/robot.txt" /dev/stdin
diff positions.csv out

expect_exit 2 "$PROGRAM" "$example/robot.txt" missing
expect_text err 'no such file or folder'

# A report that can't be written is a failure, whichever stream it goes to.
expect_exit 2 sh -c '"$@" > /dev/full' sh "$PROGRAM" "$example/robot.txt" "$example/counts.csv" -o p
expect_exit 2 sh -c '"$@" 2> /dev/full' sh "$PROGRAM" "$example/robot.txt" "$example/counts.csv"

expect_exit 0 "$PROGRAM" --help
expect_text out usage
