#!/bin/sh
# Runs a million samples through the built program, spelled as common tools leave them. The joint
# stays on its switch while its belt skips a tick at each one. Then the same log is cut short.
set -eu

cat > robot.txt <<'END'
joint arm
  encoder 360 ticks/turn
  counter 0..255
  top_speed 60 deg/s
  switch 2 deg
END

awk 'BEGIN {
  printf "time,joint,home,count\r\r\n"
  for (i = 0; i <= 1000000; i++) printf ",,,\r\r\n%d,arm,1.0,%d.0\r\r\n", i, i % 256
}' > counts.csv

"$PROGRAM" robot.txt counts.csv --out positions.csv > report.txt

# The whole window is -2 to 0, so every fifth tick is a visit that takes the count back to 0.
grep -qF '1,000,001 samples, 0 uncertain' report.txt
test "$(grep -c 'home, gained 3 to 7 ticks' report.txt)" = 200000
awk -F, 'NR > 1 && ($1 != NR - 2 || $3 != $1 % 5) { print; exit 1 }' positions.csv
test "$(wc -l < positions.csv)" -eq 1000002

# The last count, 64.0, is cut to 6.
code=0
head -c -6 counts.csv | "$PROGRAM" robot.txt /dev/stdin --out cut.csv 2> err || code=$?
test "$code" = 1
grep -q ':2000003: .* may be cut short' err
test ! -e cut.csv
