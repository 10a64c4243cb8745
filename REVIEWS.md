# Reviews
Each review describes the program as it was then. Since fixed are the first review's bug and its gaps 1, 2 and 7, and the second's gaps 1 and 7. README.md gives the limits that remain.

## 2027-01-07, at 6dc89a0
One small bug, where README.md promises more than the rules give. Nothing that I tried broke NOTES.md or the last two tickets.

The cases below add a line or two to this joint, which moves 1 deg a tick. Its rows are given as `time,count,home`.

    joint arm
      encoder 360 ticks/turn
      counter 0..255
      top_speed 60 deg/s

### Bug: a later bounce does harm if a gap ends on it
- **Input:** `switch 10 deg`, and the rows `0,101,0` `1,100,1` `2,93,1` `100,93,0` `101,92,1` `102,120,0` `103,101,0` `104,100,1`. The encoder is sound, and the first press is seen. The joint rests on its switch through a pause, and the switch bounces once, at 100 s. The joint doesn't turn back until after 101 s.
- **Right answer:** -9 deg at 101 s, 19 deg at 102 s, and no ticks gained or lost, since README.md says "Later bounces do no harm, unless the joint turns back during one." The program gives just that without the bounce, or without the pause.
- **What it did:** 0 deg and 28 deg, both `certain` and "placed to within 1 tick", and then "gained 7 to 9 ticks" at 104 s. That's what NOTES.md's rule for the window gives, so the two pages disagree.

### For the owner to decide
I saw each of these. They follow the written rules, but could hurt a user. The worst is first.

1. **With a `switch` line, an encoder that dies goes unreported.** With `switch 2 deg`, the rows `0,0,1` `1,50,0` `2,50,0` `3,50,1` are a joint whose encoder counted nothing on the way back. The last row is 50 deg and `certain` with the switch pressed, and the report says nothing of it, since the position never fell. Without the line, it says "gained 50 ticks". Should a new press that's counted far from the switch be a visit?
2. **So do ticks that slip while the switch is pressed, if a pause follows.** With `switch 2 deg`, `0,100,1` `1,50,1` `100,50,1` is a belt that skips against the end stop. The joint is "placed to within 2 ticks" at -50 deg, and is `certain`. After `101,60,0` `102,51,0` `103,50,1`, the count is corrected by 49 ticks, while the report says "no ticks gained or lost since 100 s". Should a parked joint keep a count that's outside the window, with no warning?
3. **A joint that makes a whole turn is blamed for it.** `0,0,1` `2,120,0` `4,240,0` `6,104,1` gives "gained 360 ticks", and 0 deg. README.md gives this limit only under the `switch` setting, but it holds without one too.
4. **One row with no count, at the turn of a homing move, blames a sound encoder.** With `slack 5 deg` and `switch 10 deg`, `0,110,0` `1,101,0` `2,100,1` `3,130,0` `4,101,0` `4.5,,1` `5,103,1` `6,130,0` gives "gained 5 to 8 ticks", and ends `certain` at 19 deg. With the unread count, 97, it ends at 25 deg with no blame. Should a visit be measured when the row before it was pressed but unread?
5. **One wrong reading of the switch moves the count, and leaves it `certain`.** A stray press does, as in `0,0,1` `1,50,0` `2,49,1` with `switch 2 deg`, which turns 49 deg into 0. So does a bounce while the count wavers by a tick, as in `0,101,0` `1,100,1` `2,95,1` `3,94,0` `4,95,1` with `switch 10 deg`, which turns -6 deg into -9. Both are reported as ticks gained. A bounce that hides the press of a first visit gives no sign at all.
6. **A log that begins at home, with the slack on the other side, is off by the slack.** With `slack 5 deg`, `0,100,1` `1,120,0` `2,95,1` shows a `certain` 15 deg for a joint at 20, and then "lost 5 ticks".
7. **A log that's cut off inside its last count is believed,** if `count` is the last column. After counts of 200 and 240 a second apart, a 245 that's cut to `24`, with no newline, is a wrap and a `certain` 80 deg in place of 45. Should a last line with no newline get a warning?
8. **Some harmless input stops the run.** A note such as `5" bolt`, or one in Latin-1, in a column that's otherwise ignored, gets the log refused. So does a pasted float such as `top_speed 171.88733853924697 deg/s`, for "too many digits", with 4096 ticks a turn and gears of 13:57 and 11:47.

### What I tried
- The 16 given cases, for their output and exit code.
- A physical robot of my own, in exact fractions: 2,000 drawn joints and 659,000 rows, with every kind of stage and unit, reversed counters, wide switches, slips, gaps, repeated times and rows with no count. Wraps, statuses, equal positions and all 4,084 reported ranges were right.
- 6,000 runs at the limits of counts, times, slack, width and speed. None panicked.
- Odd text: byte order marks, CRs, quotes, odd spellings of numbers, a header given twice, and files that are empty or cut short.
- Files: `--out` that reaches an input by a symbolic link, a hard link or standard input; named pipes; a full disk; and the program piped into itself. No input was spoiled.
- Size: 3 million rows with times from floats and over a million visits took 2.8 s, and 50,000 joints took 0.4 s.

## 2027-01-07, second review, at 123eebb
No new bug. I looked where the first review didn't: mostly at joints with no `switch` line, the description, the options and interrupted runs. The cases use the same joint and the same form of rows as above.

### For the owner to decide
I saw each of these. They follow the written rules, but could hurt a user. The worst is first.

1. **Two ditto marks in a column of notes drop rows without a word.** With a fifth column, `0,0,1,ok` `0.5,30,0,"` `1,10,1,"` `1.5,30,0,` gives three rows and exit code 0. The visit at 1 s and its "gained 10 ticks" are gone, and the log ends at a `certain` 30 deg in place of 20. Marks further apart took 50,001 rows. In CSV that's one quoted cell, so it's allowed. Should a cell that spans lines get a warning?
2. **A motor that springs back as it reaches a wide switch puts the joint at the wrong edge.** With `slack 5 deg` and `switch 10 deg`, `0,130,0` `1,101,0` `2,102,1` `3,130,0` is a joint that got home at a count of 100, and whose motor then relaxed by 2 ticks. It's "placed to within 1 tick" at -9 deg in place of 0, and ends `certain` at 19 deg in place of 25. README.md names this limit. But by the program's own count, the joint hadn't moved forward at all, since the slack was still loose. Should the way that it came be the way that its position last changed?
3. **A counter that's reset is taken for motion.** With `counter 0..65535` in place of the joint's own, `0,100,1` `1,130,0` `11,0,0` is a controller that restarts while the joint rests at 30 deg. It shows a `certain` -100 deg, with no event. The wider the counter, the longer the silence that's trusted. Neither README.md nor NOTES.md mentions resets. Should the report list long silences?
4. **One tick of drift while parked costs nearly the whole slack.** With `slack 5 deg`, take `0,100,1` `1,80,0` `2,105,1` `100,104,1` `101,125,0` `102,100,1`. It shows a `certain` 16 deg for a joint at 20, and then blames a sound encoder with "lost 4 ticks". It's right if the count at 100 s is 105, or if there's no pause. Should a joint still be parked if its count changed by less than the slack?
5. **A trip away from home that's unread hides the visit that ends it.** In `0,100,1` `0.5,,0` `1,,0` `1.5,90,1` `2,110,0`, the log shows the switch released and pressed again. The joint is a `certain` -10 deg at home, and the 10 lost ticks aren't reported. The ticket asks for this. Should a release count even in a row with no count?
6. **The first review's second gap is there without a `switch` line too.** `0,100,1` `1,50,1` `100,50,1` `101,60,0` `102,50,1` has a visit at a `certain` -50 deg. The next one says "lost 50 ticks (50.000000 deg) since 100 s", though they were lost in the first second.
7. **Logs that have been through common tools are refused,** each with its line. That's so for a count of `0.0`, as pandas writes whole numbers once their column has an empty cell; for a spreadsheet's empty row, `,,,`; and for lines that end in CR CR LF, as Python's `csv` can write them on Windows.
8. **A sound encoder can be blamed for a tick even if both visits were in the homing direction.** With `slack 2.8 ticks`, `0,100,0` `1,120,0` `2,118,1` `3,140,0` `4,118,1` is a joint that first overshoots home by 0.1 deg. The counter reads the same at both visits, but the report says "gained 1 tick". NOTES.md warns of this only for a visit from the far side.

### What I tried
- A physical robot with a point switch, in exact fractions: 20,000 joints, 439,000 rows and 79,000 measured visits. It had whole and fractional slack, reversed counters, gaps and slips, and came home from both sides. A sound encoder's positions and reports were wrong only after a visit had set the count from the far side, with a slack that was assumed or fractional, as NOTES.md warns.
- Whether its reported slips add up to the real ones, at 16,597 visits that followed a long homing move, with the slack settled before the count was set. They did, allowing for that guessed tick, except in two joints. Both of those had slipped in the very step of their first arrival.
- The description: odd numbers and ratios, names with commas, quotes, accents and `#`, 1,000 stages, and a 20-bit encoder behind five gears and a belt.
- The log: line numbers after cells that span lines, times since 1970 and as small as 5e-324, 500 other columns, a quote left open over a million rows, and a tail of 50 MB of NULs. None took a second.
- Options that are repeated, empty or mistyped; `--out` as a folder, a dangling link or standard output; and a log that arrives slowly through a pipe.
- SIGINT, SIGTERM and SIGKILL during a save. The old file was kept each time, and the next run cleared away the hidden temporary file.
