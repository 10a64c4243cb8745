# Notes

## Open questions
- **Is the home switch a point?** The spec gives it no width, so a sample with the switch pressed is taken to be exactly at home when it's the first of a run of such samples, or the first after a doubtful step that changed the count. A wide switch that's met from both sides, or one that's sampled late, shows up as ticks gained or lost. A joint that's sampled 4 ticks past the edge is said to have lost 4, and its positions are 4 off, though marked certain, until the next visit. The alternative is a setting for the switch's width, within which a count is left alone.
- **Should a visit home correct the count, or only report on it?** It corrects it. So "unwrapped count" means ticks from home, and lost ticks spoil positions only until the next visit.
- **Which way is the slack taken up when the counts can't say,** at the start of a log and after a doubtful step? It's assumed to be the way that the joint homes. That stands if the switch is already pressed there, or is pressed before the count has changed. If it's wrong, positions are marked certain but are off by up to the slack until the next visit, which reports that as ticks gained or lost. The alternative is for that visit to say "can't tell" of anything within the slack, even in a log that begins just after homing.
- **May the motor reverse between two samples?** It's taken not to. With a 32-bit counter, even a pause of a minute is a trusted step. If the joint overshoots the switch and homes in that time, its count is true but the slack is put on the wrong side. That visit then reports the slack as ticks gained or lost and miscorrects the count, and the next one undoes it. The alternative is to doubt the slack after any step with time enough to reverse.
- **What if a trusted count says that the slack is still loose as the joint reaches the switch?** The slack is left loose, since a switch may bounce or be sampled late. If the encoder really missed ticks while crossing the slack, only some are reported at this visit and the rest at the next, and positions in between are off by the rest. The alternative is to take up the slack at every arrival, which would blame a bounce on the encoder.
- **Should one tick at the far side of the switch count as gained or lost?** If the slack isn't a whole number of ticks, a sound encoder can show either of two counts there, and both are accepted. So a real tick can go unreported until a visit in the homing direction. A first visit from that side, or the first after a doubtful step, has to guess between the two, and a correction there does too. If the guess is wrong, the count is a tick off until a visit in the homing direction reports that tick. The alternative is to report "0 or 1" at such visits.
- **What if the speed limit leaves no possibility at all?** The sample is marked `too fast`, and is treated like an ambiguous gap.

## Rules that must always hold
1. The same unwrapped count, with the slack taken up the same way, always gives me exactly the same position.
2. A wrap is inferred only when the speed limit leaves one possibility.
3. If my joint kept to its top speed, a count that's trusted is the true one.
4. After an ambiguous gap, positions stay marked uncertain until the joint returns home.
5. Slack only holds a joint back. It never moves it against the motor, or further than the motor went.
6. Ticks are reported as gained or lost only when every step between the two visits home was trusted.
7. A mistake in my files is refused with its line, and a failed run never spoils my files.

## Other rules
- A speed limit is rounded up to a whole tick, since a motor that's about to tick needs only part of one. A limit in deg/s or mm/s also lets the motor cross the slack at no cost in time. One in motor_rpm doesn't.
- A trusted count that puts the joint less than a tick from home is left alone, with no ticks gained or lost, since the motor may rest between two ticks. Any other count is corrected to the one that's nearest home.
- A joint has to move to reach its switch. So if the slack was only assumed, and the counts since then allow it to be taken up on just one side, the visit takes that side.
- Times are taken as true, to the nearest nanosecond, and have to be within 292 years of 0. A joint's times may repeat but not go back. Different joints' rows may come in any order.
- Gears don't change the direction. Only `reversed` does.
- "Gained" means that the counter read higher than it should at home, and "lost" lower, even on a reversed counter.
- The report lists only the first doubtful step of each uncertain stretch. The position log marks them all.
- A doubtful step that ends at home is a visit, so its row is certain, and its event is, for example, `ambiguous gap then home`. If the switch was pressed before it too, and the counter reads the same, the joint is taken to have been parked, and keeps its count and its slack.
- Both files have to be UTF-8, even in their comments.
- A setting that's missing, or numbers with too many digits, are blamed on the `joint` line.
- The log's columns may come in any order and in either case. Other columns, blank lines and spaces around a cell are ignored, but a space outside a cell's quotes is refused.
- The first mistake ends the run, with no report. `--out` then keeps its old contents, but rows that were already printed stay printed. `--out` can't name an input.
- The report is written last. If that fails, the exit code is 2, though the position log is complete.
- Nothing is approximated to make it fit. Counts and unwrapped counts have to fit in 64 signed bits, and a joint is refused if its numbers over a common denominator need more than about 18 digits for a tick, the slack or the speed, or 30 for home.
- Positions in degrees aren't reduced to one turn.
