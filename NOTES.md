# Notes

## Rules that must always hold
1. The same unwrapped count, with the slack taken up the same way, always gives me exactly the same position.
2. A wrap is inferred only when the speed limit leaves one possibility.
3. If my joint kept to its top speed, a count that's trusted is the true one. With a `switch` line, it starts from where a visit placed it, which is within that visit's window. The exception is a parked joint, which keeps its count even outside the window, since the log can't tell a small skip from a switch that releases late.
4. After an ambiguous gap, positions stay marked uncertain until the joint returns home.
5. Slack only holds a joint back. It never moves it against the motor, or further than the motor went.
6. Ticks are reported as gained or lost only when every step between the two visits home was trusted.
7. A mistake in my files is refused with its line, and a failed run never spoils my files. A refused run leaves its inputs and `--out` as they were.
8. With a `switch` line, a visit never changes a true count, and what was really gained or lost lies within what the report says, so a sound encoder is never blamed. That's provided the switch is as I described, the joint kept to its top speed and arrived the way that its count last changed, the motor didn't reverse between two counts, and no tick was miscounted in a step of arrival.
9. A row with no count never moves its joint, and is never shown as `certain`.
10. With a `switch` line, a joint never shows `certain` on a pressed switch, with nothing reported, when its count is *far off* (see below).
11. If a run succeeds, every line after the header that isn't blank has its own row in the position log.
12. A time, a joint's name or a count that may be cut short is never believed.
13. With a `switch` line, if the switch was pressed before a doubtful step and the counter reads the same after it, the next visit uses the whole window, however many steps or gaps come first.

## Other rules
- A speed limit is rounded up to a whole tick, since a motor that's about to tick needs only part of one. A limit in deg/s or mm/s also lets the motor cross the slack at no cost in time. One in motor_rpm doesn't.
- Times are taken as true, to the nearest nanosecond. A joint's times may repeat but not go back. Different joints' rows may come in any order.
- Gears don't change the direction. Only `reversed` does.
- The report's numbers of samples have commas, as in 1,002, but its numbers of ticks don't.
- The report lists only the first doubtful step of each uncertain stretch. The position log marks them all.
- A setting that's missing, or numbers with too many digits, are blamed on the `joint` line.
- The log's columns may come in any order and in either case. Other columns and spaces around a cell are ignored, but a space outside a cell's quotes is refused.
- A blank line may have any number of cells, and may come before the header. Tabs count as spaces there, and a cell may be in quotes.
- A count of tabs, or one that's empty or blank inside quotes, is no count too.
- `.0` is refused as a count or as `home`, since it has no whole number before its point.
- A last row that may be cut short is refused as that, whatever else is wrong with it. A CR alone is no line ending. A blank line or a header needs none.
- The first mistake ends the run, with no report. Rows that were already printed stay printed.
- `--out` can't name an input.
- The report is written last. If that fails, the exit code is 2, though the position log is complete.
- Positions in degrees aren't reduced to one turn.

### With a `switch` line
- A width that isn't above 0, a wrong unit or a repeat is refused with its line.
- A pressed sample is an *arrival* if the joint was unhomed or uncertain, the step was doubtful, or the position has both risen and fallen since the last pressed sample, counting this step before any correction. Leaving the switch measures nothing.
- A joint that arrives came the way that its count last changed, and the visit takes the slack up that way. It's between the edge that it meets first that way and this step's ticks past that edge, but not beyond the other edge. The *window* is the counts that this allows, rounded outward to whole ticks, and its size is its highest count less its lowest.
- The *whole window* is the one for anywhere on the switch with any slack, and a visit that uses it leaves the slack alone. An arrival uses it if no trusted step has changed the count since the start or the last doubtful step, or if rule 13 says so.
- Any other pressed sample is compared with the reference, using the whole window. The count is *far off* if the smallest possible gain or loss is more than that window's size. Then the sample is a visit with that window, and otherwise it's no visit.
- A visit moves a trusted count that's outside the window to the nearer end, and any other that's outside it to the window's count nearest 0. Rule 3 gives the exception.
- A first visit, or the first after a doubtful step, becomes the *reference*, and gives its window's size. "Can't tell" is since the last visit.
- Any other visit is compared with the reference, and is "since" that one. The possible gains are any count in the reference's window, shifted by the ticks counted since without corrections, less any count in this visit's window. If they include 0, the report gives the largest gain or loss possible, even if that's "to within 0 ticks". Otherwise it gives their range, the smaller amount first, or their one number.
- That visit then becomes the reference only if it found ticks gained or lost, or its window is strictly smaller.

### Without a `switch` line
- A trusted count that puts the joint less than a tick from home is left alone, with no ticks gained or lost, since the motor may rest between two ticks. Any other count is corrected to the one that's nearest home.
- A joint has to move to reach its switch. So if the slack was only assumed, and the counts since then allow it to be taken up on just one side, the visit takes that side.
- If a trusted count says that the slack is still loose at the switch, it's left loose. Ticks that were missed while crossing the slack are then reported partly at this visit, and partly at the next.
