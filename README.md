# unwind

unwind is a command for people who log a robot's motor encoders and want to know where its joints were. An encoder ticks as its motor turns, and its counter *wraps*, or starts over, at a fixed limit. unwind undoes the wraps, and carries the counts through gears, belts and screws to exact degrees or millimeters. It flags the samples whose number of wraps is uncertain, and uses each joint's home switch to find ticks that were gained or lost.

## A first run
You give it a description of the robot and a log of counts. To try the example, run this from the project's top folder:

    stet build -o tmp/unwind
    tmp/unwind example/robot.txt example/counts.csv --out tmp/positions.csv

That saves a position log in tmp/positions.csv, which begins:

    time,joint,ticks,slack,position,unit,status,event
    0.0,shoulder,0,backward,-10.000000,deg,certain,home
    0.0,lift,0,,0.000000,mm,certain,home
    0.5,shoulder,1005,forward,26.000000,deg,certain,

It also prints a report:

    shoulder (9/250 deg a tick): 7 samples, 2 uncertain, 0 unhomed
      0.0 s (line 2): home, first visit
      1.5 s (line 7): home, lost 3 ticks (0.108000 deg) since 0.0 s
      4.0 s (line 8): ambiguous gap
      5.0 s (line 10): home, can't tell what was gained or lost since 1.5 s
    lift (1/24 mm a tick): 2 samples, 0 uncertain, 0 unhomed
      0.0 s (line 3): home, first visit

The shoulder began on its home switch. When it came back at 1.5 s, its counter read 3 ticks too low. The log then paused for so long that the counter could have wrapped unseen, so the next two positions are marked uncertain.

Without `--out`, the position log goes to standard output and the report to standard error. Distances are rounded to six places only as they're printed, and `--exact` prints them as fractions. The exit code is 1 for a mistake in a file, 2 for a bad option or a file that can't be read or written, and otherwise 0, even if some samples are uncertain.

Read the [limits](#limits) before you rely on the results. [NOTES.md](NOTES.md) has the finer rules.

## The log of counts
The log is a CSV file with a row for each sample of one joint. [example/counts.csv](example/counts.csv) begins:

    time,joint,count,home
    0.0,shoulder,4000,1
    0.0,lift,120,1
    0.5,shoulder,909,0

`time` is in seconds, `joint` is a name from the robot's description, and `count` is what the counter read. `home` is 1 while the joint's home switch is pressed, and otherwise 0 or empty.

- A row is one line, which ends in LF, CR LF or CR CR LF. A quote that isn't closed on the line where it opens is refused, in the header too.
- A count or `home` cell may end in a point and one or more zeros, such as `240.0`, since some tools write whole numbers that way. `240.5`, `240.`, `2e2` and `NaN` are refused.
- A row whose cells are all empty or spaces, such as `,,,`, is a blank line, and is skipped.
- If your logger fails to read an encoder, it can leave `count` empty, or only spaces. See [Rows with no count](#rows-with-no-count).
- A logger that's killed as it writes 245 can leave `24`. So if the last column is `time`, `joint` or `count`, a last row with no line ending is refused. Delete that row, or end its line if you know that it's whole.

## Describing the robot
Each joint has a `joint` line and then its settings, as in [example/robot.txt](example/robot.txt). `#` begins a comment. `encoder`, `counter` and `top_speed` are required.

| Line | Meaning |
|-|-|
| `joint shoulder` | The name that the log uses |
| `encoder 1000 ticks/turn` | Counts for each turn of the motor, after any quadrature decoding |
| `counter 0..4095` | The counter's lowest and highest values. Add `reversed` if it falls as the joint moves forward |
| `gear 12:60` | Teeth on the driving gear and on the driven one |
| `belt 20:40` | Teeth or diameters of the driving pulley and of the driven one |
| `screw 2 mm` | A screw's pitch. Add `4 starts` if it has several threads |
| `linear_belt 20 teeth 2 mm` | A pulley that pulls a belt of that pitch, or a pinion on a rack |
| `top_speed 90 deg/s` | The joint's top speed in `deg/s` or `mm/s`, or the motor's in `motor_rpm` |
| `slack 0.18 deg` | All of the drive's slack, in `deg` or `mm` at the joint, or in `ticks`. The default is 0 |
| `home -10 deg moving backward` | Where the switch is, and whether homing approaches it `forward` or `backward`. The defaults are 0 and backward |
| `switch 2 deg` | Recommended. The switch is pressed from home to this far beyond it in the homing direction, in `deg` or `mm`, with both edges included |

List any number of stages, from the motor outward. A screw or a linear belt comes last, and makes the joint move in millimeters. Forward is the way that the position rises. *Slack* is how far the motor can turn, after it reverses, before the joint follows.

## Reading the results
A *step* is a joint's move from one count to the next. It's *trusted* if the joint's top speed leaves just one possible number of wraps, and otherwise it's *doubtful*. A doubtful step is an `ambiguous gap` if several numbers are possible, and `too fast` if none is. No wrap is inferred across either.

A *visit* is a sample in which the home switch shows where the joint is, usually because the joint has just reached it. Each visit corrects the count if it has to, so the position may jump there. If there was an earlier visit, and every step since then was trusted, the report says what was gained or lost. "Gained" means that the counter read higher than it should, and "lost" lower, even on a reversed counter.

A doubtful step that ends on a pressed switch is always a visit. If the switch was pressed before that step too, and the counter reads the same, the joint is taken to have been *parked*. It then keeps its count and its slack.

The position log has a row for each row of the log of counts. Besides the time, the joint, and its position and unit, it has these columns:

- `ticks` is the unwrapped count, measured from home.
- `slack` is the way that the slack is taken up: `forward`, `backward`, or `loose` while the motor is crossing it. It's empty for a joint with no slack.
- `status` is `certain` after a visit home. It's `uncertain` from a doubtful step until the next visit. A joint that has had neither is `unhomed`, and is shown as if the log began at home. A row with no count shows `held` in place of `certain`.
- `event` says `home` for a visit, `no count` for a row without one, and `ambiguous gap` or `too fast` for a doubtful step. A row can have two, as in `ambiguous gap then home`.

### Rows with no count
A row with no count repeats the ticks, slack and position of the joint's row before it. It keeps the status too, except that `certain` becomes `held`, since it's no measurement:

    1.0,arm,20,forward,18.000000,deg,certain,
    1.5,arm,20,forward,18.000000,deg,held,no count
    2.0,arm,45,forward,43.000000,deg,certain,

- Before a joint's first count, the row has 0 ticks, the homing slack and home's position, and is `unhomed`.
- The next count goes on from the last one, as a single step over all the time between them, since the joint may have moved meanwhile. So a long run of these rows can end in an `ambiguous gap`. Don't fill the cells in by hand, which hides that gap and can give a wrong wrap.
- The switch is taken to read as it did before, whatever `home` says. So the row is never a visit, and neither begins nor ends a press.
- Its other cells are checked as usual, and a joint's times may not go back to it or from it.

The report counts these rows among the joint's samples, and as uncertain or unhomed if they show that. If there are any, it gives their number:

    arm (1 deg a tick): 9 samples, 0 uncertain, 2 unhomed, 3 with no count

## Give your switch a width
Measure how far the joint travels with its switch pressed, and add a `switch` line. Without one, the switch is taken to be a point, and every new press to be a visit that's exactly at home. A real switch is wide, bounces and is sampled late, so a sound encoder gets the blame, and its count is miscorrected.

With the line, a visit works out a *window* of possible counts, from the edge that the joint met and the length of its last step. It leaves a count alone if that's in the window, and the report gives ranges:

    2 s (line 4): home, first visit, placed to within 3 ticks
    5 s (line 7): home, no ticks gained or lost since 2 s, to within 5 ticks
    8 s (line 10): home, lost 1 to 7 ticks (1.000000 to 7.000000 deg) since 2 s

Several visits may be compared with the same earlier one, called the *reference*, so a slow creep adds up until it shows.

A joint that comes back to its switch makes an *arrival*, which is always a visit. One that's still passing over the switch doesn't, even if the switch bounces. Its count is only checked against the *whole window*, which allows for anywhere on the switch with any slack. That finds an encoder that died on the way home, or a belt that skips on the switch. [NOTES.md](NOTES.md#with-a-switch-line) gives the exact rules.

## Limits
`certain` means that no wrap has been in doubt since a visit, and not that the encoder is sound. Only a visit can find a *slip*, which is any ticks that were gained or lost. The cases below can mislead you.

### For any joint
- A counter that's reset, as when its controller restarts, is taken for motion if the joint could have moved that far in the time. The position stays `certain`, with no event.
- The switch is believed, and is only expected at home. So a stray press, or a rotary joint's press a whole turn away, can be taken for a slip and move the count. That's so with or without a `switch` line.
- The motor is taken not to reverse between two counts, however far apart they are, and even across rows with no count. If it does, the count is still true, but the slack may be put on the wrong side, and a visit may take that for a slip.
- At the start of a log and after a doubtful step, the slack is assumed to be taken up the way that the joint homes. That stands if the switch is pressed before the count has changed, and a visit with the whole window doesn't mend it. If it's wrong, certain positions are off by up to the slack, and a later visit may blame the encoder.
- A joint is parked only if its counter reads exactly the same. So a tick of drift during a pause on the switch resets the slack to the homing direction, if the pause is long enough to be a gap.
- A parked joint keeps its count, even outside the window, since the log can't tell a small skip from a switch that releases late. The comparison then starts afresh. So small skips with pauses between them can add up, while the report says only that it can't tell.

### Without a `switch` line
- A slip while the switch is pressed shows only at a later visit.
- A trip away from home makes no visit if none of its rows has a count, so a slip on that trip also shows only later.
- If the slack isn't a whole number of ticks, a visit may have to guess between two counts. The next visit can then blame a sound encoder for a tick, even if both were in the homing direction. A real tick can also go unreported at a visit from the other side.

### With a `switch` line
- A certain position can be off by the size of the window and part of a tick, and a slip can hide within the two windows. Approach the switch slowly, or sample faster, to shrink them. If the log begins on the switch, or a gap ends there, the visit uses the whole window.
- Real switches release late, so a press that's no arrival is allowed some error. A dead encoder or a skipping belt can hide a slip there as large as the reference's window and twice the whole one, and the joint stays `certain`. A switch that releases later than is allowed is taken for a slip.
- A bounce that hides the first press makes the joint seem nearer the edge than it is. So can a logger that reads the switch well before the counter. Either can be reported as ticks gained or lost, and miscorrect the count.
- A later bounce does no harm, unless the joint turns back during it or it meets a gap. If the switch was pressed before a gap and the counter reads the same after it, the joint may have stayed there. So its next visit uses the whole window, and it's uncertain until then. Where the counter changed, or the log begins on a bounce, nothing can tell a bounce from an arrival, and the joint may be placed at the switch's edge. The same goes for a bounce that began before the gap.
- An edge that wanders, or a width that's wrong, looks like a slipping encoder too. Overstating the width is no safety margin, since it moves the far edge.
- A joint that arrives against the way that its count last changed, or whose motor reverses in that step, can be placed at the wrong edge and blamed for a slip. A tick that's miscounted in the step of arrival can put the range off.
- A joint that crosses the whole switch between two counts makes no visit.

### In your files
- If the log's last column isn't `time`, `joint` or `count`, a last row with no line ending is read as it stands. So a cut that takes the 1 from a last `home` cell goes unnoticed, and the switch reads as released.
- Both files have to be UTF-8, even in their comments. The log has to be valid CSV even in a column that's ignored, so a bare note such as `5" bolt` is refused.
- Nothing is approximated to make it fit. Counts and unwrapped counts have to fit in 64 signed bits, and times have to be within 292 years of 0. A joint is refused if its numbers over a common denominator need more than about 18 digits for a tick, the slack, the switch's width or the speed, or 30 for home. So round a number such as 171.88733853924697 before you paste it.

## What's proved
The compiler proves the statements below. [Where the proofs stop](#where-the-proofs-stop) says what they assume.

About a joint's numbers:
- The tick's size is exactly what its encoder, gears, belts and screw make it. The slack, home, the switch's width and the speed limit are exactly as given, in any of their units.

For each step from one count to the next:
- A step is trusted exactly when the speed limit leaves one possibility, and no wrap is inferred otherwise.
- If the joint kept to the top speed that you gave, and the encoder missed nothing, a trusted step is the number of ticks that really passed, and no step is called too fast. The motor may stop anywhere between two ticks.
- After a doubtful step, a joint is uncertain until a sample with a count has the switch pressed.
- In a trusted step, slack never moves the joint against the motor or further than it, and holds it back by no more than the slack. A doubtful step sets it to the homing direction, unless the joint is parked at home.
- While the count is true, a position that's less than a tick from the real joint's stays that close through any trusted step that isn't a visit.
- A joint refuses a sample only if its count is out of range, its time runs backward, or the unwrapped count outgrows 64 bits. That mistake gets the row's line.
- No row changes another joint.

About positions and home:
- Equal unwrapped counts, with the slack taken up the same way, give equal positions. That's home plus so many ticks, less the slack if it's taken up against the homing direction.
- A joint's first sample has a count of 0 and is at home's position, whatever the counter reads.
- A joint that's parked on its switch keeps its position through any pause in the log, if the counter reads the same afterward.
- A visit checks for ticks gained or lost if, and only if, there was an earlier visit and every step since the last one was trusted.
- Rounding to six places gives the nearest such number.

About a row with no count:
- It never moves its joint, and is never certain. It's held if the joint was certain, and otherwise keeps its status. No row with a count is held.
- Before the joint's first count, it's as a log begins.
- It's never a visit or a doubtful step. The joint remembers only its time, to refuse a later row that goes back.

With a `switch` line:
- The rules in [NOTES.md](NOTES.md) are followed exactly: which samples are visits, their windows, counts and slack, the range of gains, and which visit is the reference.
- After a clean arrival, the window holds the true count, and the visit never changes a true count. The motor may stop anywhere between two ticks.
- If a certain joint takes a trusted step to a pressed sample, and the smallest possible gain or loss is more than the whole window's size, ticks are found to be gained or lost. So they are if the joint is on its switch, the reference's window held the true count, and the real slip since then is more than that window and twice the whole one.
- If the switch was pressed before a doubtful step and the counter reads the same after it, the next visit uses the whole window. So it keeps a true count, wherever on the switch the joint is.
- If a visit and its reference were both clean arrivals, what was really gained or lost between them is within the range that's found. Putting that range into words, with the reference's time, is only tested.

An arrival is *clean* if the switch is as you described, the joint was really off it at the count before, and it came on the way that its count last changed, with no reversal and no miscount in that step. A bounce can spoil that. For a visit that uses the whole window, the joint only has to be on the switch.

Without a `switch` line:
- Each new press of the switch, in a row with a count, is a visit. A switch that stays pressed is another only after a doubtful step.
- A visit after a trusted step leaves the slack alone, unless it was only assumed and the counts allow it to be taken up on just one side. Then it's set to that side.
- Unless the joint is parked, a visit shows it less than a tick from home, and exactly there if the slack is taken up in the homing direction.
- Ticks gained or lost equal the correction to the count. There are none if the count already put the joint less than a tick from home.

About your files:
- No file is changed except by saving the position log, and that's done only after checking that `--out` isn't one of the inputs.

### Where the proofs stop
The proofs are about numbers that have already been read, and end before those are written. They take one step at a time, so a whole run is only tested, and they don't rule out a crash. They take the switch to be a point or as wide as you said, the motor not to reverse between two counts, and the slack to be as assumed at the start and after a doubtful step until the counts or an arrival settle it.

The program checks as it runs that a count is in its counter's range, and that time doesn't run backward. It also checks that nothing is left over when a fraction is reduced, since the library's greatest common divisor isn't proved.

## What's only tested
`stet prove` checks the proofs, and `stet test --scripts` runs the tests.

Reading both files, accepting every joint whose numbers fit, handing each sample to its joint, and writing the position log and the report are only tested. The results are compared with a plain model's, for two random joints with every kind of stage and unit, with and without a `switch` line, rows with no count and `--exact`.

These are only tested too:
- Certain positions are true over a whole run, and ticks that were really gained or lost are reported. A simulated robot stops between ticks, and reaches home from either side, even just after a gap or the start of the log. It keeps within the assumptions above.
- Each range in a wide switch's report holds the real slip over a whole run, and true counts stay true. The same robot crosses the switch at any pace, with gaps, bounces that end them, and an encoder that slips.
- The same robot is never shown far from a wide switch that it's pressing, over a run with no gaps, when its encoder dies or its belt skips.
- Certain counts stay true while the same robot moves with its encoder unread, and deleting the rows with no count from a log of a million changes none of the other positions.
- Every line of the log that isn't blank gets its own row, or is refused, whatever quotes its notes have.
- A log has the same samples with any of the line endings, blank lines and zeros after a point that are allowed.
- A log which is cut at any byte gives no false row, if its last column is `time`, `joint` or `count`.
- The line given for a mistake is the right one. The example's files are damaged at every byte.
- A save is all or nothing, through kills, power cuts and a failing disk.
- The built program stays exact over a million samples, blames no sound encoder for as many over a wide switch that bounces, finds a belt that skips through as many, and exits with 2 if its report can't be written.
