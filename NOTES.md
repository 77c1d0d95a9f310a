# Notes

## Open questions about the spec
None.

## Rules that must always hold
They cover an estimate, each stretch of a history, each period and the total. The known exceptions are the limits in README.md, which the owner has accepted.

1. Each raw count is exactly the number of my events in its window, stretch or period. Every moment and every event is in exactly one stretch of a history, and I get exactly the periods that I asked for.
2. Before the background is subtracted, no `value` is below the observed rate, and no total's is below the raw count.
3. When two true rates could explain my reading, I'm given both.
4. Near saturation I'm given a lower bound, and never a figure that looks exact, also when my times jitter. So I am for a period or a total that a jam plainly reaches into, and for a total if any stretch has a lower bound or two rates.
5. The truth is inside the range that I'm given at least as often as the confidence says, at any precision. That includes a blurred edge in my gaps, a slow clock with uneven steps, and a period or a total that plainly came in waves.
6. I'm told that my precision was reached only if it was, and scarcer events are averaged for longer.
7. Gaps that plainly show too many echoes never give me a rate, unless my blind time is calibrated. That includes gaps that plainly crowd far below my nominal blind time while the rest agree with it, however scarce my events are.
8. If my source is steady and my times are sound, I get the value and the form of answer that its count calls for, with a range that's hardly wider.

## Other rules that a user would notice

### Rates
- Near saturation also means any reading whose range passes the highest possible one, with the longest that the blind time could be.
- A lower bound stops rising at the rate where saturation begins, unless the observed rate is higher. A reading above the highest possible is a lower bound too, and not a failure.
- A `low` can be under the observed rate, since it has to allow for a lucky count.
- The precision is the farther end of the range, as a fraction of the rate after the background is subtracted.
- A counted background takes the lower of two rates. A background's error adds to the rate's in quadrature, and a bound loses the most that the background could be.
- Seconds, tick rates and stated figures other than 0 have to be from 1e-30 to 1e30, so that no float overflows.

### Averaging and changes
- A window grows by a sixteenth at a time, in whole intervals or clock steps, so it can be that much longer than needed.
- A window or a stretch has to be precise both at its own rate and at that of its whole steady run. So an estimate searches back to the latest change, even when its window is short.
- A change's six standard errors are those of the blinded count, which varies less the busier the counter is, up to the onset of saturation. Three events or fewer are never a rise, and the event that a burst ends at is no evidence for it.
- At the end of a recording, 100 events at a `:fixed` counter's peak are enough to show, if its blind time is well known. A `:prolonged` one that was already close to saturation can take 1,500.
- A forecast takes the present reading at face value. So it's rough for a source that's barely above the background, and a reading that's at or under the background is `:out_of_reach`, however few its events. It expects more gaps to sharpen any blind time, unless that's `:calibrated` or the gaps show a blur.

### The blind time
- Of n gaps, up to √n / 2 may be strays that are shorter than the blind time. Learning skips them, and the count keeps them.
- A `:nominal` blind time is used if its range overlaps the one from the gaps and is no wider, and then gives the same rates as a `:calibrated` one. It's refused if more gaps than the strays undercut it, and they show no other.
- A `:bounded` blind time makes no correction to the value, and widens the range upward.
- An edge is `:blurred` if the gaps get more crowded above it by 4.5 standard errors, or stay level and then drop by 8. The range runs from the shortest gap that isn't a stray to the top of the blur, and more gaps don't narrow it. The value is only rough, and errs low on a busy counter.

### Echoes
- More short gaps than the strays are echoes if they're under three quarters of the length at which the rest begin, which is the refusal's figure. The band between has to be emptier than chance would leave it once in a million, but may hold one stray for every 16 echoes.
- A `:nominal` blind time is checked first, with a figure of three quarters of the low end of its range, less a step of the clock. The gaps under that have to be more than the strays, and bunched as chance would leave them once in 100. With those events dropped, at most one gap in 16 may undercut the blind time. So with only a few dozen events, a blind time that's just far shorter than stated is now and then refused as echoes.
- A source that's switched on and off leaves an empty band in the gaps, as echoes do. Short gaps are echoes up to 2.5 events for each long gap, and bursts over 10, unless they all share a tick or are far below a `:nominal` blind time that's about as long as the rest. Between those it goes by the shape of the gaps. So a pulsed source with an event or two in each pulse may be refused or called `:blurred`, and with an `:unknown` blind time, ten echoes after every event go unnoticed.

### The clock
- Its step is the greatest common divisor of the gaps. A learned blind time is uncertain by at least that. It takes 20 gaps to show that the clock is really so coarse.
- With events on 20 ticks or fewer, a flash makes the step one tick. That's a tick with over three events, and four standard errors over an even share, or either of only two ticks if the recording doesn't start on the first. There's no flash if three steps in a row each have two events or more, or if two do that are at most a second apart.
- A coarse clock is taken to round down. If a recording or a period starts or ends between two of its steps, the range and the test for saturation allow for up to a step of time that wasn't watched, so a precision takes more steps. The value still goes by the window's ticks.
- A step that isn't a whole number of ticks shows as clumps in the gaps. The blind time is then `:blurred`, and uncertain by that step. If it's under about three steps, the clumps are refused as echoes instead.
- A clock is refused as uneven only after the checks of the blind time, and only if three ticks have more than one event. It shows by an edge in the gaps between ticks that have events, a third above the blind time or more, by piles of eight that keep coming equally far apart, or by an eighth of the events being in three or more lone piles of eight, which the counter needs over two steps for.

### A history
- Cuts fall only between intervals, or between steps of the clock. A step in the rate is cut where it fits best. A drift is cut wherever it adds up to a change, midway between the cuts on each side. A cut leans toward leaving a silence empty, so that a jammed `:prolonged` counter gets its bound above.
- Between changes, stretches average at most half as long again as an estimate's window at that rate. A leftover that's too short joins a neighbor, but never across a change.
- The first stretch never starts with a change. If it's the whole recording and misses the precision, it gives an estimate's reason and forecast.
- The total's value corrects each run from one change to the next in one piece, so it isn't quite the sum over the stretches. Only its range allows for a cut that's an event off, a change inside an interval, or a slight swing.
- A total that's a lower bound counts each run at its bound, or at the lower of its rates.
- Before the background, the total's `low` is never below 0. After it, the `low` and the `value` may be negative.

### Periods
- The boundaries are checked before anything else. The blind time, the background and the changes come from the whole recording, even where it's in no period.
- A period's mean rate is the events that arrived in it, added up as for a history's total, over its seconds. With no change in it, that's the value that an estimate gives for the same count and seconds, though its range may reach higher.
- Where a boundary near a change leaves a part that's too short to rule out saturation, it's counted at the rate of its whole run, unless that run is near saturation.
- An interval or clock step at the start or the end of a jam is partly jammed if it holds over three events, and is plainly busier than the rest of the calm run. If it's a run by itself, it's compared with the run on its other side, and between two jams it always counts. A period that has any of it is a lower bound, with the `value` and `low` that it would otherwise have.

### Waves, in a total or a period
- Waves show when neighboring cells of time are alike, or the shortest cells vary more than random events can. Cells are compared among about 32 events at a time, and are never shorter than the blind time, or an eighth of the mean gap.
- Waves never move a `value` or a `low`. From three standard errors, the range's high end rises by twice what the waves seem to hide. From 4.5, the answer is a lower bound if that's over 2% of its value, or a quarter of the range above it.
- Where plain waves leave two rates, the higher has only a lower bound, which is the lower's value.
- A period also has its share, by count, of the waves in each run that it reaches, unless it's steadier than that by three standard errors. A run of under 512 events is judged together with its neighbors.
- Events within half a blind time of the one before are no evidence of a wave, unless a cell is a single interval or step. Later echoes, and those in counts, can look like waves.
