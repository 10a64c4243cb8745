# Notes

## Rules that must always hold
1. The same unwrapped count, with the slack taken up the same way, always gives me exactly the same position.
2. A wrap is inferred only when the speed limit leaves one possibility.
3. If my joint kept to its top speed, a count that's trusted is the true one. With a `switch` line, it starts from where a visit placed it, which is within that visit's window. The exception is a parked joint, which keeps its count even outside the window, since the log can't tell a small skip from a switch that releases late.
4. After an ambiguous gap, positions stay marked uncertain until the joint returns home.
5. Slack only holds a joint back. It never moves it against the motor, or further than the motor went.
6. Ticks are reported as gained or lost only when every step between the two visits home was trusted.
7. A mistake in my files is refused with its line, and a failed run never spoils my files. It leaves its inputs as they were, and saves no position log.
8. With a `switch` line, a visit never changes a true count, and what was really gained or lost lies within what the report says, so a sound encoder is never blamed. That's provided the switch is as I described, the joint kept to its top speed and arrived the way that its count last changed, the motor didn't reverse between two counts, and no tick was miscounted in a step of arrival.
9. A row with no count never moves its joint, and is never shown as `certain`.
10. With a `switch` line, a joint never shows `certain` on a pressed switch, with nothing reported, when its count is *far off* (see below).
11. If a run succeeds, every line after the header that isn't blank has its own row in the position log.
12. A time, a joint's name or a count that may be cut short is never believed.
13. With a `switch` line, if the switch was pressed before a doubtful step and the counter reads the same after it, the next visit uses the whole window, however many steps or gaps come first.

## Other rules
- A speed limit is rounded up to a whole tick, since a motor that's about to tick needs only part of one. A limit in deg/s or mm/s also lets the motor cross the slack at no cost in time. One in motor_rpm doesn't.
- If the speed limit leaves no possibility at all, the sample is `too fast`, and is treated like an ambiguous gap.
- The motor is taken not to reverse between two counts, however far apart they are. If it does, the count is still true, but the slack may be put on the wrong side, and a visit may report that as ticks gained or lost.
- At the start of a log and after a doubtful step, the slack is assumed to be taken up the way that the joint homes. That stands if the switch is pressed before the count has changed, and a visit with the whole window doesn't mend it. If it's wrong, certain positions are off by up to the slack.
- A visit corrects the count, and doesn't only report on it. So lost ticks spoil positions only until the next visit, and the position may jump either way there.
- Times are taken as true, to the nearest nanosecond, and have to be within 292 years of 0. A joint's times may repeat but not go back. Different joints' rows may come in any order.
- Gears don't change the direction. Only `reversed` does.
- "Gained" means that the counter read higher than it should at home, and "lost" lower, even on a reversed counter.
- The report's numbers of samples have commas, as in 1,002, but its numbers of ticks don't.
- The report lists only the first doubtful step of each uncertain stretch. The position log marks them all.
- A doubtful step that ends at home is a visit, so its row is certain, and its event is, for example, `ambiguous gap then home`. If the switch was pressed before it too, and the counter reads the same, the joint is taken to have been parked, and keeps its count and its slack.
- Both files have to be UTF-8, even in their comments.
- A setting that's missing, or numbers with too many digits, are blamed on the `joint` line.
- The log's columns may come in any order and in either case. Other columns, blank lines and spaces around a cell are ignored, but a space outside a cell's quotes is refused.
- A blank line may have any number of cells, and may come before the header. Tabs count as spaces there, and a cell may be in quotes.
- `.0` is refused as a count or as `home`, since it has no whole number before its point.
- A last row that may be cut short is refused as that, whatever else is wrong with it. A CR alone is no line ending. A blank line or a header needs none.
- The first mistake ends the run, with no report. `--out` then keeps its old contents, but rows that were already printed stay printed. `--out` can't name an input.
- The report is written last. If that fails, the exit code is 2, though the position log is complete.
- Nothing is approximated to make it fit. Counts and unwrapped counts have to fit in 64 signed bits, and a joint is refused if its numbers over a common denominator need more than about 18 digits for a tick, the slack, the switch's width or the speed, or 30 for home.
- Positions in degrees aren't reduced to one turn.

### Rows with no count
- A step runs from one count to the next, and the speed limit gets all the time between them. The joint may have moved while its encoder went unread, so timing the step from a row with no count would break rules 2 and 3.
- A count of tabs, or one that's empty or blank inside quotes, is no count too.

### With a `switch` line
- The switch is pressed from home to its width beyond home in the homing direction, both edges included. A width that isn't above 0, a wrong unit or a repeat is refused with its line.
- A pressed sample is an *arrival* if the joint was unhomed or uncertain, the step was doubtful, or the position has both risen and fallen since the last pressed sample, counting this step before any correction. Every arrival is a visit. Leaving the switch measures nothing.
- A joint that arrives came the way that its count last changed, and the visit takes the slack up that way. It's between the edge that it meets first that way and this step's ticks past that edge, but not beyond the other edge. The *window* is the counts that this allows, rounded outward to whole ticks, and its size is its highest count less its lowest.
- The *whole window* is the one for anywhere on the switch with any slack, and a visit that uses it leaves the slack alone. An arrival uses it if no trusted step has changed the count since the start or the last doubtful step, or if rule 13 says so.
- Any other pressed sample is compared with the reference, using the whole window. The count is *far off* if the smallest possible gain or loss is more than that window's size. Then the sample is a visit with that window, and otherwise it's no visit.
- A visit keeps a count that's in the window. Otherwise a trusted count moves to the window's nearer end, and any other becomes the window's count nearest 0. A parked joint keeps its count, even outside the window.
- A first visit, or the first after a doubtful step, becomes the *reference*, and gives its window's size. "Can't tell" is since the last visit.
- Any other visit is compared with the reference, and is "since" that one. The possible gains are any count in the reference's window, shifted by the ticks counted since without corrections, less any count in this visit's window. If they include 0, the report gives the largest gain or loss possible, even if that's "to within 0 ticks". Otherwise it gives their range, the smaller amount first, or their one number.
- That visit then becomes the reference only if it found ticks gained or lost, or its window is strictly smaller.

### Without one
- The switch is a point. A pressed sample is taken to be exactly at home if it's the first of a run of them, or the first after a doubtful step that changed the count. So a switch that's wide, bounces or is sampled late shows up as ticks gained or lost, and so does a slack that was wrongly assumed.
- A trusted count that puts the joint less than a tick from home is left alone, with no ticks gained or lost, since the motor may rest between two ticks. Any other count is corrected to the one that's nearest home.
- So if the slack isn't a whole number of ticks, either of two counts is accepted at the far side of the switch, and a real tick can go unreported there. A visit that sets the count from that side has to guess between the two. If it's wrong, the next visit in the homing direction reports that tick.
- A joint has to move to reach its switch. So if the slack was only assumed, and the counts since then allow it to be taken up on just one side, the visit takes that side.
- If a trusted count says that the slack is still loose at the switch, it's left loose. Ticks that were missed while crossing the slack are then reported partly at this visit, and partly at the next.
