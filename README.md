# unwind

Turns the raw counts of wrapping motor encoders into exact joint positions, through gears, belts and screws. It flags the samples whose number of wraps is uncertain, and reports the ticks gained or lost between visits to the home switch.

    stet build -o tmp/unwind
    tmp/unwind example/robot.txt example/counts.csv --out tmp/positions.csv

That prints the report:

    shoulder (9/250 deg a tick): 7 samples, 2 uncertain, 0 unhomed
      0.0 s (line 2): home, first visit
      1.5 s (line 7): home, lost 3 ticks (0.108000 deg) since 0.0 s
      4.0 s (line 8): ambiguous gap
      5.0 s (line 10): home, can't tell what was gained or lost since 1.5 s
    lift (1/24 mm a tick): 2 samples, 0 uncertain, 0 unhomed
      0.0 s (line 3): home, first visit

Without `--out`, the position log goes to standard output and the report to standard error. Distances are rounded to six places only as they're printed, and `--exact` prints them as fractions. The exit code is 1 for a mistake in a file, 2 for a bad option or a file that can't be read or written, and otherwise 0, even if some samples are uncertain.

## Describing the robot
Each joint has a `joint` line and then its settings, as in [example/robot.txt](example/robot.txt). `#` begins a comment. `encoder`, `counter` and `top_speed` are required.

| Line | Meaning |
|-|-|
| `joint shoulder` | The name that the log uses |
| `encoder 1000 ticks/turn` | Counts for each turn of the motor, after any quadrature decoding |
| `counter 0..4095` | The counter's lowest and highest values. Add `reversed` if it falls as the joint moves forward |
| `gear 12:60` | Teeth on the driving gear and on the driven one |
| `belt 20:40` | Teeth or diameters of the driving pulley and of the driven one |
| `screw 2 mm` | A screw's pitch. Add `4 starts` if it has several threads |
| `linear_belt 20 teeth 2 mm` | A pulley that pulls a belt of that pitch, or a pinion on a rack |
| `top_speed 90 deg/s` | The joint's top speed in `deg/s` or `mm/s`, or the motor's in `motor_rpm` |
| `slack 0.18 deg` | All of the drive's slack, in `deg` or `mm` at the joint, or in `ticks`. The default is 0 |
| `home -10 deg moving backward` | Where the switch is, and whether homing approaches it `forward` or `backward`. The defaults are 0 and backward |
| `switch 2 deg` | Recommended. The switch is pressed from home to this far beyond it in the homing direction, in `deg` or `mm`, with both edges included |

List any number of stages, from the motor outward. A screw or a linear belt comes last, and makes the joint move in millimeters. Forward is the way that the position rises.

## Give your switch a width
Measure how far the joint travels with its switch pressed, and add a `switch` line. Without one, the switch is taken to be a point, and every new press to be exactly at home. A real switch is wide, bounces and is sampled late, so a sound encoder gets the blame, and its count is miscorrected.

With the line, a visit works out a *window* of possible counts, from the edge that the joint met and the length of its last step. It leaves a count alone if that's in the window, and the report gives ranges:

    2 s (line 4): home, first visit, placed to within 3 ticks
    5 s (line 7): home, no ticks gained or lost since 2 s, to within 5 ticks
    8 s (line 10): home, lost 1 to 7 ticks (1.000000 to 7.000000 deg) since 2 s

Visits are compared with the same reference until one finds ticks gained or lost, has a smaller window or follows a doubtful step. So a slow creep adds up until it shows. While a joint is certain, a press is a new visit if its position has both risen and fallen since the last pressed sample.

Any other pressed sample is checked against the *whole window*, which is for anywhere on the switch with any slack. It's a visit if the smallest possible gain or loss is more than that window's size. That finds an encoder that died on the way home, or a belt that skips on the switch.

The setting has limits:
- A certain position can be off by the size of the window and part of a tick, and a slip can hide within the two windows. Approach the switch slowly, or sample faster, to shrink them. If the log begins on the switch, or a gap ends there, the visit uses the whole window.
- Real switches release late, so a press with no rise and fall before it isn't a visit while the smallest possible gain or loss is at most the whole window's size. So a dead encoder or a skipping belt can hide a slip as large as the reference's window and twice the whole one, and the joint stays `certain`. A switch that releases later, or a stray press far from home, is taken for a slip.
- A pause on the switch starts the comparison afresh, and the joint keeps its count. So small skips with pauses between them can add up, while the report says only that it can't tell.
- A bounce that hides the first press makes the joint seem nearer the edge than it is. So can a logger that reads the switch well before the counter. Either can be reported as ticks gained or lost, and miscorrect the count.
- A later bounce does no harm, unless the joint turns back during it or it meets a gap. If the switch was pressed before a gap and the counter reads the same after it, the joint may have stayed there. So its next visit uses the whole window, and it's uncertain until then. Where the counter changed, or the log begins on a bounce, nothing can tell a bounce from an arrival, and the joint may be placed at the switch's edge. The same goes for a bounce that began before the gap.
- An edge that wanders, or a width that's wrong, looks like a slipping encoder too. Overstating the width is no safety margin, since it moves the far edge.
- So does a motor that reverses between two counts, or a joint that arrives against the way that its count last changed. A tick that's miscounted in the step of arrival can put the range off.
- A joint that crosses the whole switch between two counts makes no visit. A rotary joint's switch is only expected at home, so a press that's a whole turn away is taken for a slip.

## The logs
The log of counts is a CSV file with the columns `time` (in seconds), `joint`, `count` and `home` (1 while the switch is pressed, and otherwise 0 or empty), as in [example/counts.csv](example/counts.csv). A row is one line, so a quote that isn't closed on the line where it opens is refused, in the header too. The position log has a row for each row of the log:

    time,joint,ticks,slack,position,unit,status,event
    0.0,shoulder,0,backward,-10.000000,deg,certain,home
    0.0,lift,0,,0.000000,mm,certain,home
    0.5,shoulder,1005,forward,26.000000,deg,certain,

- `ticks` is the unwrapped count, measured from home. Each visit home corrects it, if it has to.
- `slack` is the way that the slack is taken up: `forward`, `backward`, or `loose` while the motor is crossing it. It's empty for a joint with no slack.
- `status` is `certain` after a visit home. It's `uncertain` from a doubtful step until the next visit. A joint that has had neither is `unhomed`, and is shown as if the log began at home. A row with no count shows `held` in place of `certain`.
- `event` marks a visit `home`, a row with `no count`, or a doubtful step. That's an `ambiguous gap` if the speed limit leaves several possible numbers of wraps, and `too fast` if it leaves none. No wrap is inferred across either.

### Logs from common tools
- A count or `home` cell that ends in a point and one or more zeros, such as `240.0`, is that whole number. `240.5`, `240.` and `2e2` are refused.
- A row whose cells are all empty or spaces, such as `,,,`, is a blank line, and has no row in the position log.
- A line ends in LF, CR LF or CR CR LF.

### A log that's cut short
A logger that's killed as it writes 245 can leave `24`. So if the last column is `time`, `joint` or `count`, a last row with no line ending is refused. Delete that row, or end its line if you know that it's whole.

With any other last column, such a row is read as it stands. So a cut that takes the 1 from a last `home` cell goes unnoticed, and the switch reads as released.

### Rows with no count
If your logger fails to read an encoder, it can leave `count` empty, or only spaces. That row repeats the ticks, slack and position of the joint's row before it. It keeps the status too, except that `certain` becomes `held`, since it's no measurement:

    1.0,arm,20,forward,18.000000,deg,certain,
    1.5,arm,20,forward,18.000000,deg,held,no count
    2.0,arm,45,forward,43.000000,deg,certain,

- Before a joint's first count, the row has 0 ticks, the homing slack and home's position, and is `unhomed`.
- The next count goes on from the last one, as a single step over all the time between them. So a long run of these rows can end in an `ambiguous gap`. Don't fill the cells in by hand, which hides that gap and can give a wrong wrap. As in any step, the motor is taken not to have reversed.
- The switch is taken to read as it did before, whatever `home` says. So the row is never a visit, and neither begins nor ends a press.
- Its other cells are checked as usual, and a joint's times may not go back to it or from it. Any other count that isn't a whole number, such as `NaN`, is refused.

The report counts these rows among the joint's samples, and as uncertain or unhomed if they show that. If there are any, it gives their number:

    arm (1 deg a tick): 9 samples, 0 uncertain, 2 unhomed, 3 with no count

[NOTES.md](NOTES.md) has the finer rules, and what's assumed about the switch and the slack.

## What's proved
From a joint's numbers:
- The tick's size is exactly what its encoder, gears, belts and screw make it. The slack, home, the switch's width and the speed limit are exactly as given, in any of their units.

For each step from one count to the next:
- A step is trusted exactly when the speed limit leaves one possibility, and no wrap is inferred otherwise.
- If the joint kept to the top speed that you gave, and the encoder missed nothing, a trusted step is the number of ticks that really passed, and no step is called too fast. The motor may stop anywhere between two ticks.
- After a doubtful step, a joint is uncertain until a sample with a count has the switch pressed.
- In a trusted step, slack never moves the joint against the motor or further than it, and holds it back by no more than the slack. A doubtful step sets it to the homing direction, unless the joint is parked at home.
- While the count is true, a position that's less than a tick from the real joint's stays that close through any trusted step that isn't a visit.
- A joint refuses a sample only if its count is out of range, its time runs backward, or the unwrapped count outgrows 64 bits. That mistake gets the row's line.
- No row changes another joint.

About positions and home:
- Equal unwrapped counts, with the slack taken up the same way, give equal positions. That's home plus so many ticks, less the slack if it's taken up against the homing direction.
- A joint's first sample has a count of 0 and is at home's position, whatever the counter reads.
- A joint that's parked on its switch keeps its position through any pause in the log, if the counter reads the same afterward.
- A visit checks for ticks gained or lost if, and only if, there was an earlier visit and every step since the last one was trusted.
- Rounding to six places gives the nearest such number.

About a row with no count:
- It never moves its joint, and is never certain. It's held if the joint was certain, and otherwise keeps its status. No row with a count is held.
- Before the joint's first count, it's as a log begins.
- It's never a visit or a doubtful step. The joint remembers only its time, to refuse a later row that goes back.

With a `switch` line:
- The rules in [NOTES.md](NOTES.md) are followed exactly: which samples are visits, their windows, counts and slack, the range of gains, and which visit is the reference.
- After a clean arrival, the window holds the true count, and the visit never changes a true count. The motor may stop anywhere between two ticks.
- If a certain joint takes a trusted step to a pressed sample, and the smallest possible gain or loss is more than the whole window's size, ticks are found to be gained or lost. So they are if the joint is on its switch, the reference's window held the true count, and the real slip since then is more than that window and twice the whole one.
- If the switch was pressed before a doubtful step and the counter reads the same after it, the next visit uses the whole window. So it keeps a true count, wherever on the switch the joint is.
- If a visit and its reference were both clean arrivals, what was really gained or lost between them is within the range that's found. Putting that range into words, with the reference's time, is only tested.

An arrival is *clean* if the switch is as you described, the joint was really off it at the count before, and it came on the way that its count last changed, with no reversal and no miscount in that step. A bounce can spoil that. For a visit that uses the whole window, the joint only has to be on the switch.

Without a `switch` line:
- Each new press of the switch, in a row with a count, is a visit. A switch that stays pressed is another only after a doubtful step.
- A visit after a trusted step leaves the slack alone, unless it was only assumed and the counts allow it to be taken up on just one side. Then it's set to that side.
- Unless the joint is parked, a visit shows it less than a tick from home, and exactly there if the slack is taken up in the homing direction.
- Ticks gained or lost equal the correction to the count. There are none if the count already put the joint less than a tick from home.

About your files:
- No file is changed except by saving the position log, and that's done only after checking that `--out` isn't one of the inputs.

## Where the proofs stop
They're about numbers that have already been read, and end before those are written. They take one step at a time, so a whole run is only tested. They take the switch to be a point or as wide as you said, the motor not to reverse between two counts, and the slack to be as assumed at the start and after a doubtful step until the counts or an arrival settle it (see [NOTES.md](NOTES.md)).

`certain` is proved to mean that no wrap has been in doubt since a visit, and not that the encoder is sound. Only a visit can find a slip. [REVIEWS.md](REVIEWS.md) has cases that follow the rules and could still mislead you.

**Checked as it runs:** that a count is in its counter's range, that time doesn't run backward, and that nothing is left over when a fraction is reduced, since the library's greatest common divisor isn't proved.

**Only tested:**
- Reading both files, accepting every joint whose numbers fit, handing each sample to its joint, and writing the position log and the report. They're compared with a plain model, for two drawn joints with every kind of stage and unit, with and without a `switch` line and rows with no count, in both notations.
- That certain positions are true over a whole run, and that ticks which were really gained or lost are reported. A simulated robot stops between ticks, and reaches home from either side, even just after a gap or the start of the log. It keeps within the assumptions above.
- That each range in a wide switch's report holds the real slip over a whole run, and that true counts stay true. The same robot crosses one at any pace, with gaps, bounces that end them, and an encoder that slips.
- That the same robot is never shown far from a wide switch that it's pressing, over a run with no gaps, when its encoder dies or its belt skips.
- That certain counts stay true while the same robot moves with its encoder unread, and that deleting the rows with no count from a million changes none of the other positions.
- That every line of the log that isn't blank gets its own row, or is refused, whatever quotes its notes have.
- That a log has the same samples in any of the spellings from common tools.
- That a log which is cut at any byte gives no false row, if its last column is `time`, `joint` or `count`.
- That the line given for a mistake is the right one. The example's files are damaged at every byte.
- That a save is all or nothing, through kills, power cuts and a failing disk.
- That the built program stays exact over a million samples, blames no sound encoder for as many over a wide switch that bounces, finds a belt that skips through as many, and exits with 2 if its report can't be written.
