#!/bin/sh
# Runs a million samples through the built program. The joint swings out over some 12,000 wraps and
# back, through a ratio that no decimal can hold, and has to end exactly where it began.
set -eu

cat > robot.txt <<'END'
joint arm
  encoder 1000 ticks/turn
  counter 0..4095
  gear 11:57
  belt 13:49
  top_speed 3600 deg/s
  slack 7 ticks
END

awk 'BEGIN {
  print "time,joint,count,home"
  for (i = 0; i <= 1000000; i++) {
    ticks = 101 * (i <= 500000 ? i : 1000000 - i)
    printf "%d.%03d,arm,%d,%d\n", i / 1000, i % 1000, ticks % 4096, i == 0
  }
}' > counts.csv

"$PROGRAM" robot.txt counts.csv --exact --out positions.csv > report.txt

grep -qF '1,000,001 samples, 0 uncertain' report.txt
grep -qx '500.000,arm,50500000,forward,21664496997/23275,deg,certain,' positions.csv
test "$(tail -n 1 positions.csv)" = '1000.000,arm,0,backward,0,deg,certain,'
