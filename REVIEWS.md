# Reviews

## 2027-01-07, at 6dc89a0
One small bug, where README.md promises more than the rules give. Nothing that I tried broke NOTES.md or the last two tickets.

The cases below add a line or two to this joint, which moves 1 deg a tick. Its rows are given as `time,count,home`.

    joint arm
      encoder 360 ticks/turn
      counter 0..255
      top_speed 60 deg/s

### Bug: a later bounce does harm if a gap ends on it
- **Input:** `switch 10 deg`, and the rows `0,101,0` `1,100,1` `2,93,1` `100,93,0` `101,92,1` `102,120,0` `103,101,0` `104,100,1`. The encoder is sound, and the first press is seen. The joint rests on its switch through a pause, and the switch bounces once, at 100 s. The joint doesn't turn back until after 101 s.
- **Right answer:** -9 deg at 101 s, 19 deg at 102 s, and no ticks gained or lost, since README.md says "Later bounces do no harm, unless the joint turns back during one." The program gives just that without the bounce, or without the pause.
- **What it did:** 0 deg and 28 deg, both `certain` and "placed to within 1 tick", and then "gained 7 to 9 ticks" at 104 s. That's what NOTES.md's rule for the window gives, so the two pages disagree.

### For the owner to decide
I saw each of these. They follow the written rules, but could hurt a user. The worst is first.

1. **With a `switch` line, an encoder that dies goes unreported.** With `switch 2 deg`, the rows `0,0,1` `1,50,0` `2,50,0` `3,50,1` are a joint whose encoder counted nothing on the way back. The last row is 50 deg and `certain` with the switch pressed, and the report says nothing of it, since the position never fell. Without the line, it says "gained 50 ticks". Should a new press that's counted far from the switch be a visit?
2. **So do ticks that slip while the switch is pressed, if a pause follows.** With `switch 2 deg`, `0,100,1` `1,50,1` `100,50,1` is a belt that skips against the end stop. The joint is "placed to within 2 ticks" at -50 deg, and is `certain`. After `101,60,0` `102,51,0` `103,50,1`, the count is corrected by 49 ticks, while the report says "no ticks gained or lost since 100 s". Should a parked joint keep a count that's outside the window, with no warning?
3. **A joint that makes a whole turn is blamed for it.** `0,0,1` `2,120,0` `4,240,0` `6,104,1` gives "gained 360 ticks", and 0 deg. README.md gives this limit only under the `switch` setting, but it holds without one too.
4. **One row with no count, at the turn of a homing move, blames a sound encoder.** With `slack 5 deg` and `switch 10 deg`, `0,110,0` `1,101,0` `2,100,1` `3,130,0` `4,101,0` `4.5,,1` `5,103,1` `6,130,0` gives "gained 5 to 8 ticks", and ends `certain` at 19 deg. With the unread count, 97, it ends at 25 deg with no blame. Should a visit be measured when the row before it was pressed but unread?
5. **One wrong reading of the switch moves the count, and leaves it `certain`.** A stray press does, as in `0,0,1` `1,50,0` `2,49,1` with `switch 2 deg`, which turns 49 deg into 0. So does a bounce while the count wavers by a tick, as in `0,101,0` `1,100,1` `2,95,1` `3,94,0` `4,95,1` with `switch 10 deg`, which turns -6 deg into -9. Both are reported as ticks gained. A bounce that hides the press of a first visit gives no sign at all.
6. **A log that begins at home, with the slack on the other side, is off by the slack.** With `slack 5 deg`, `0,100,1` `1,120,0` `2,95,1` shows a `certain` 15 deg for a joint at 20, and then "lost 5 ticks".
7. **A log that's cut off inside its last count is believed,** if `count` is the last column. After counts of 200 and 240 a second apart, a 245 that's cut to `24`, with no newline, is a wrap and a `certain` 80 deg in place of 45. Should a last line with no newline get a warning?
8. **Some harmless input stops the run.** A note such as `5" bolt`, or one in Latin-1, in a column that's otherwise ignored, gets the log refused. So does a pasted float such as `top_speed 171.88733853924697 deg/s`, for "too many digits", with 4096 ticks a turn and gears of 13:57 and 11:47.

### What I tried
- The 16 given cases, for their output and exit code.
- A physical robot of my own, in exact fractions: 2,000 drawn joints and 659,000 rows, with every kind of stage and unit, reversed counters, wide switches, slips, gaps, repeated times and rows with no count. Wraps, statuses, equal positions and all 4,084 reported ranges were right.
- 6,000 runs at the limits of counts, times, slack, width and speed. None panicked.
- Odd text: byte order marks, CRs, quotes, odd spellings of numbers, a header given twice, and files that are empty or cut short.
- Files: `--out` that reaches an input by a symbolic link, a hard link or standard input; named pipes; a full disk; and the program piped into itself. No input was spoiled.
- Size: 3 million rows with times from floats and over a million visits took 2.8 s, and 50,000 joints took 0.4 s.
