#!/bin/sh
# Runs a million rows through the built program, 400,000 of them with no count. Each of those has to
# repeat the row before it, and the rest have to come out as they do when those are deleted.
set -eu

cat > robot.txt <<'END'
joint arm
  encoder 360 ticks/turn
  counter 0..255
  top_speed 60 deg/s
  slack 2 deg
  switch 10 deg
END

# The arm swings across its switch. Some reads fail alone, and some for long enough to leave a gap.
awk 'BEGIN {
  print "time,joint,count,home"
  way = 1
  for (i = 0; i < 1000000; i++) {
    is_unread = i % 4 == 3 || i % 1000 >= 800
    count = is_unread ? "" : (ticks + 512) % 256
    printf "%de-1,arm,%s,%d\n", i, count, is_unread ? i % 3 == 0 : (-10 <= ticks && ticks <= 0)
    ticks += way * (1 + i % 5)
    if (ticks > 300) way = -1
    if (ticks < -50) way = 1
  }
}' > counts.csv
grep -v ',,' counts.csv > counted.csv

"$PROGRAM" robot.txt counts.csv --out positions.csv > report.txt
"$PROGRAM" robot.txt counted.csv --out expected.csv > /dev/null

grep -q ': 1,000,000 samples, .* 0 unhomed, 400,000 with no count$' report.txt
grep -qF 'ambiguous gap' report.txt
grep -v ',no count$' positions.csv | cmp - expected.csv
awk -F, '
  $8 == "no count" && ($3 FS $4 FS $5 != place || $7 != status) { print; exit 1 }
  { place = $3 FS $4 FS $5; status = $7 == "certain" ? "held" : $7 }
' positions.csv
