#!/bin/sh
# Runs a million samples of a sound shoulder through the built program. It swings across a switch
# that's 2 degrees wide at uneven speeds, and the switch bounces just after each first press.
set -eu

cat > robot.txt <<'END'
joint shoulder
  encoder 1000 ticks/turn
  counter 0..4095
  gear 12:120
  top_speed 90 deg/s
  slack 5 ticks
  switch 2 deg
END

# A tick is 0.036 degrees, so the switch is pressed from 0 down to -55 ticks.
awk 'BEGIN {
  print "time,joint,count,home"
  way = -1
  for (i = 0; i < 1000000; i++) {
    if (i > 0) motor += way * (1 + (i * 7919 + int(i / 97)) % 23)
    if (joint > motor) joint = motor
    if (joint < motor - 5) joint = motor - 5
    presses = (-55 <= joint && joint <= 0) ? presses + 1 : 0
    if (presses == 1) arrivals++
    if (joint < -200) way = 1
    if (joint > 200) way = -1
    printf "%de-2,shoulder,%d,%d\n", i, (motor + 4096) % 4096, (presses > 0 && presses != 2)
    print motor + 0 > "true_ticks"
  }
  print arrivals > "arrivals"
}' > counts.csv

"$PROGRAM" robot.txt counts.csv --out positions.csv > report.txt

# Each arrival is one visit, none blames the encoder, and no count is changed.
grep -qF '1,000,000 samples, 0 uncertain' report.txt
test "$(grep -c 'home, ' report.txt)" = "$(cat arrivals)"
test "$(grep -c 'home, no ticks gained or lost' report.txt)" = "$(($(cat arrivals) - 1))"
tail -n +2 positions.csv | cut -d, -f3 | cmp - true_ticks
