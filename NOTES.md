# Notes

## Open questions about the spec
None.

## Rules that must always hold
They cover an estimate, each stretch of a history, each period and the total. The known exceptions are the limits in README.md, which the owner has accepted.

1. Each raw count is exactly the number of my events in its window, stretch or period. Every moment and every event is in exactly one stretch of a history, and I get exactly the periods that I asked for.
2. Before the background is subtracted, no `value` is below the observed rate, and no total's is below the raw count.
3. When two true rates could explain my reading, I'm given both.
4. Near saturation I'm given a lower bound, and never a figure that looks exact, also when my times jitter. So I am for a period or a total that a jam plainly reaches into, and for a total if any stretch has a lower bound or two rates.
5. The truth is inside the range that I'm given at least as often as the confidence says, at any precision. That includes a blurred edge in my gaps, a slow clock with uneven steps, and a period or a total that plainly came in waves.
6. I'm told that my precision was reached only if it was, and scarcer events are averaged for longer.
7. Gaps that plainly show too many echoes never give me a rate, unless my blind time is calibrated. That includes gaps that plainly crowd far below my nominal blind time while the rest agree with it, however scarce my events are.
8. If my source is steady and my times are sound, I get the value and the form of answer that its count calls for, with a range that's hardly wider.

## Other rules that a user would notice
- Near saturation means 90% of the highest possible reading (an option), or any reading whose range reaches that peak. Both go by the longest that the blind time could be.
- A `low` can be under the observed rate, since it has to allow for a lucky count.
- The precision is the farther end of the range, as a fraction of the rate after the background is subtracted. Of two rates, the lower has to meet it.
- The latest stretch is averaged, as on a rate meter. A precision that can't be reached uses all of a steady recording.
- A saturation or any other change that's under six standard errors is averaged with its past, and may be called precise. For a `:fixed` counter with a well-known blind time, 100 events at its peak are enough to show. A `:prolonged` one that was already close to saturation can take 1,500.
- A window grows by a sixteenth at a time, in whole intervals or clock steps, so it can be that much longer than needed.
- A window has to be precise both at its own rate and at that of the whole steady stretch, back to the latest change. So a call searches all of that stretch, even when the window is short.
- The clock's step is the greatest common divisor of the gaps. A learned blind time is uncertain by at least that. It takes 20 gaps to show that the clock is really so coarse.
- With events on 20 ticks or fewer, a flash makes the step one tick. That's a tick with over three events, and four standard errors over an even share, or either of only two ticks if the recording doesn't start on the first. There's no flash if three steps in a row each have two events or more, or if two do that are at most a second apart.
- A step that isn't a whole number of ticks shows as clumps in the gaps. The blind time is then `:blurred`, and uncertain by that step. If it's under about three steps, the clumps are refused as echoes instead.
- A clock is refused as uneven only if some tick has four events and three have more than one, and only after the checks of the blind time. It shows by an edge in the gaps between ticks that have events, a third above the blind time or more, by piles of eight that keep coming equally far apart, or by an eighth of the events being in three or more lone piles of eight, which the counter needs over two steps for. A source that flashes on such a beat is refused too.
- A coarse clock is taken to round down. If the recording starts or ends between two of its steps, the range and the test for saturation allow for up to a step of time that wasn't watched, so a precision takes more steps. The value still goes by the window's ticks.
- A change in the rate stops the averaging at six standard errors of the blinded count, which varies less the busier the counter is, up to the onset of saturation. Three events or fewer are never a rise.
- Of n gaps, up to √n / 2 may be strays that are shorter than the blind time. Learning skips them, and the count keeps them.
- More than that are refused as echoes if they're under three quarters of the length at which the rest begin, which is the refusal's figure. The stretch between has to be emptier than chance would leave it once in a million, but may hold one stray for every 16 echoes.
- A `:nominal` blind time is checked for echoes first, with a figure of three quarters of the low end of its range, less a step of the clock. The gaps under that have to be more than the strays, and bunched as chance would leave them once in 100. With those events dropped, at most one gap in 16 may undercut the blind time. So with only a few dozen events, a blind time that's just far shorter than stated is now and then refused as echoes.
- An edge is `:blurred` if the gaps get more crowded above it by 4.5 standard errors, or stay level and then drop by 8. The range runs from the shortest gap that isn't a stray to the top of the blur, and more gaps don't narrow it. The value is only rough, and errs low on a busy counter.
- A `:nominal` blind time is used if its range overlaps the one from the gaps and is no wider, whether the edge is sharp or blurred.
- A `:bounded` blind time makes no correction to the value, and widens the range upward.
- A `:nominal` blind time is refused if more gaps than that undercut it, and they show no other.
- A lower bound stops rising at the rate where saturation begins, unless the observed rate is higher. A reading above the highest possible is a lower bound too, and not a failure.
- A counted background takes the lower of two rates, and is refused if it may be near saturation.
- A forecast takes the present reading at face value, so for a source that's barely above the background it's rough, and a reading that's at or under the background is `:out_of_reach`, however few its events. It expects more gaps to sharpen any blind time, unless it's `:calibrated` or the gaps show a blur.
- Seconds, tick rates and stated figures other than 0 have to be from 1e-30 to 1e30, so that no float overflows.
- A source that's switched on and off leaves an empty stretch in the gaps, as echoes do. Short gaps are echoes up to 2.5 events for each long gap, and bursts over 10, unless they all share a time stamp or are far below a `:nominal` blind time that's about as long as the rest. Between those it goes by the shape of the gaps. So a pulsed source with an event or two in each pulse may be refused or called `:blurred`, and with an `:unknown` blind time, ten echoes after every event go unnoticed.
- A blurred range covers only the blur that shows. With a long tail of spells, or on a jammed counter, it can miss the mean, which is an accepted limit of rule 5.
- A sharp `:nominal` figure gives the same answer as a `:calibrated` one, even when the spells vary, which is another accepted limit of rule 5.

### Of a history
- It refuses what an estimate does, with the same problem, and has an estimate's blind time and background for the whole recording.
- Cuts fall only between intervals, or between steps of the clock. There's one wherever the rate changes by an estimate's test of six standard errors, and wherever a drift adds up to that.
- A step is cut where it fits best, and a drift midway between the cuts on each side. A cut leans toward leaving a silence empty, so that a jammed `:prolonged` counter gets its bound above.
- Three events or fewer are never a burst, on either side of a cut. The event that a burst ends at is no evidence for it.
- Between changes, stretches average at most half as long again as an estimate's window at that rate. A leftover that's too short joins a neighbor, but never across a change.
- A stretch has to be precise both at its own rate and at that of its whole run, from one change to the next.
- A stretch misses the precision only if it runs from one change, or the start, to the next, or the end. It then says `:rate_changed`, or gives an estimate's reason and forecast if it's the whole recording.
- On a drift, rule 5 asks only that 90 ranges in 100 hold their stretch's mean, at a confidence of 0.95.
- A stretch has the answer that an estimate gives for the same count and seconds. So rule 5 bends for an interval that a change falls inside, and for a rate that keeps swinging by barely six standard errors, which is an accepted limit.
- The total's value corrects each run from one change to the next in one piece, so it isn't quite the sum over the stretches. Only its range allows for a cut that's an event off, a change inside an interval, or a slight swing.
- Errors in the blind time and the background are shared by all stretches, and don't shrink with their number.
- Before the background, the total's `low` is never below 0. After it, the `low` and the `value` may be negative.
- A total that's a lower bound counts each stretch at its bound, or at the lower of its rates.

### Of waves, in a total or a period
- Waves show when neighboring cells of time are alike, or the shortest cells vary more than random events can. Cells are compared among about 32 events at a time, and are never shorter than the blind time, or an eighth of the mean gap.
- Waves never move a `value` or a `low`. From three standard errors, the range's high end rises by twice what the waves seem to hide. From 4.5, the answer is a lower bound if that's over 2% of its value, or a quarter of the range above it.
- Where plain waves leave two rates, the higher has only a lower bound, which is the lower's value.
- A period also has its share, by count, of the waves in each run that it reaches, unless it's steadier than that by three standard errors. A run of under 512 events is judged together with its neighbors.
- Events within half a blind time of the one before are no evidence of a wave, unless a cell is a single interval or step. Later echoes, and those in counts, can look like waves.

### Of periods
- There have to be two boundaries or more, each later than the one before, and none outside the recording. That's checked first, and then whatever an estimate refuses is refused with the same problem.
- The blind time, the background and the changes come from the whole recording, even where it's in no period.
- A period's mean rate is the events that arrived in it, added up as for a history's total, over its seconds. So it can be higher than the count alone suggests.
- Three events or fewer at the edge of a jam don't make a period a lower bound, and counts may not show a rate that switches every three intervals or faster. Both are accepted limits of rules 4 and 5.
- An interval or clock step at a jam's edge has part of it if it holds over three events, and reads three standard errors over the rest of the calm run. If it's a run by itself, it's compared with the run on its other side, and between two jams it always counts. A period that has any of it is a lower bound, with the `value` and `low` that it would otherwise have.
- A period that lies between two steps of a coarse clock has a count of 0, and a lower bound of 0.
- A period with no change in it has the value that an estimate gives for the same count and seconds. Its range may reach higher, to allow for what a total's does.
- If a period has a change in it and any part has two rates, the higher has only a lower bound, since each part could be at either of its own.
- Where a boundary near a change leaves a part that's too short to rule out saturation, it's counted at the rate of its whole run, unless that run is near saturation.
- A boundary between two steps of a coarse clock widens the range, as the recording's own start or end does.
