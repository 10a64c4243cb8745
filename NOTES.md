# Notes

## Open questions
- **Is the home switch a point?** The spec gives it no width, so a sample with the switch pressed is taken to be exactly at home when it's the first of a run of such samples, or the first after a doubtful step. A wide switch that's met from both sides, or one that's sampled late, shows up as ticks gained or lost.
- **Should a visit home correct the count, or only report on it?** It corrects it. So "unwrapped count" means ticks from home, and lost ticks spoil positions only until the next visit.
- **Which way is the slack taken up when the counts can't say,** at the start of a log and after a doubtful step? It's assumed to be the way that the joint homes. If that's wrong and the joint is at home before the motor has crossed the slack, positions are off by up to the slack until the next visit, which reports that as ticks gained or lost.
- **What if the speed limit leaves no possibility at all?** The sample is marked `too fast`, and is treated like an ambiguous gap.

## Rules that must always hold
1. The same unwrapped count, with the slack taken up the same way, always gives me exactly the same position.
2. A wrap is inferred only when the speed limit leaves one possibility.
3. If my joint kept to its top speed, a count that's trusted is the true one.
4. After an ambiguous gap, positions stay marked uncertain until the joint returns home.
5. Slack only holds a joint back. It never moves it against the motor, or further than the motor went.
6. Ticks are reported as gained or lost only when every step between the two visits home was trusted.
7. A mistake in my files is refused with its line, and a failed run never spoils my files.
