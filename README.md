# unwind

Turns the raw counts of wrapping motor encoders into exact joint positions, through gears, belts and screws. It flags the samples whose number of wraps is uncertain, and reports the ticks gained or lost between visits to the home switch.

    stet build -o tmp/unwind
    tmp/unwind example/robot.txt example/counts.csv --out tmp/positions.csv

That prints the report:

    shoulder (9/250 deg a tick): 7 samples, 2 uncertain, 0 unhomed
      0.0 s (line 2): home, first visit
      1.5 s (line 7): home, lost 3 ticks (0.108000 deg) since 0.0 s
      4.0 s (line 8): ambiguous gap
      5.0 s (line 10): home, can't tell what was gained or lost since 1.5 s
    lift (1/24 mm a tick): 2 samples, 0 uncertain, 0 unhomed
      0.0 s (line 3): home, first visit

Without `--out`, the position log goes to standard output and the report to standard error. Distances are rounded to six places only as they're printed, and `--exact` prints them as fractions. The exit code is 1 for a mistake in a file, 2 for a bad option or a file that can't be read or written, and otherwise 0, even if some samples are uncertain.

## Describing the robot
Each joint has a `joint` line and then its settings, as in [example/robot.txt](example/robot.txt). `#` begins a comment. `encoder`, `counter` and `top_speed` are required.

| Line | Meaning |
|-|-|
| `joint shoulder` | The name that the log uses |
| `encoder 1000 ticks/turn` | Counts for each turn of the motor, after any quadrature decoding |
| `counter 0..4095` | The counter's lowest and highest values. Add `reversed` if it falls as the joint moves forward |
| `gear 12:60` | Teeth on the driving gear and on the driven one |
| `belt 20:40` | Teeth or diameters of the driving pulley and of the driven one |
| `screw 2 mm` | A screw's pitch. Add `4 starts` if it has several threads |
| `linear_belt 20 teeth 2 mm` | A pulley that pulls a belt of that pitch, or a pinion on a rack |
| `top_speed 90 deg/s` | The joint's top speed in `deg/s` or `mm/s`, or the motor's in `motor_rpm` |
| `slack 0.18 deg` | All of the drive's slack, in `deg` or `mm` at the joint, or in `ticks`. The default is 0 |
| `home -10 deg moving backward` | Where the switch is, and whether homing approaches it `forward` or `backward`. The defaults are 0 and backward |

List any number of stages, from the motor outward. A screw or a linear belt comes last, and makes the joint move in millimeters. Forward is the way that the position rises.

## The logs
The log of counts is a CSV file with the columns `time` (in seconds), `joint`, `count` and `home` (1 while the switch is pressed, and otherwise 0 or empty), as in [example/counts.csv](example/counts.csv). The position log has a row for each of its rows:

    time,joint,ticks,slack,position,unit,status,event
    0.0,shoulder,0,backward,-10.000000,deg,certain,home
    0.0,lift,0,,0.000000,mm,certain,home
    0.5,shoulder,1005,forward,26.000000,deg,certain,

- `ticks` is the unwrapped count, measured from home. Each visit home corrects it.
- `slack` is the way that the slack is taken up: `forward`, `backward`, or `loose` while the motor is crossing it. It's empty for a joint with no slack.
- `status` is `certain` after a visit home. It's `uncertain` from a doubtful step until the next visit. A joint that has had neither is `unhomed`, and is shown as if the log began at home.
- `event` marks a visit `home`, or a doubtful step. That's an `ambiguous gap` if the speed limit leaves several possible numbers of wraps, and `too fast` if it leaves none. No wrap is inferred across either.

[NOTES.md](NOTES.md) has the finer rules, and what's assumed about the switch and the slack.

## What's proved
- Equal unwrapped counts, with the slack taken up the same way, give equal positions.
- A step is trusted exactly when the speed limit leaves one possibility, and no wrap is inferred otherwise.
- If the motor kept to its limit, a trusted step is the number of ticks that really passed, and no step is called too fast.
- After a doubtful step, a joint is uncertain until a sample has the switch pressed.
- In a trusted step, slack never moves the joint against the motor or further than it, and holds it back by no more than the slack.
- Each arrival at the switch puts the joint less than a tick from home, and exactly there if the slack is taken up in the homing direction.
- Ticks gained or lost are measured exactly when every step since the last visit was trusted, and equal the correction to the count.
- Rounding to six places gives the nearest such number.

Those proofs are about numbers that have already been read. Reading the two files, working out a tick's size and the speed limit from the description, and writing the position log and the report are only tested: by examples, against a plain model, with a simulated robot, with damaged files, and on a million samples. So is leaving your files unspoiled when a run fails. That a count is in its counter's range, and that time doesn't run backward, is checked at every sample.
