# Reviews

Bugs 1, 3, 6 and 7, and the second review's gap about a slow clock, have since been fixed, within the limits that README.md gives.

## 2027-01-08, of commit 421a039
Five bugs. The first four give a wrong answer with no warning.

**Tried,** through a caller with a simulated counter of its own: 1,000 random sources with up to five rates, 100 runs each, as counts and as event times, on both kinds of counter, with a stated or a learned blind time. Also a turnstile's day on fine and coarse clocks, periods from two blind times to an hour, confidences from 0.5 to 0.9999, changes at many places inside an interval, pulses and swings, and a week of counts in 16 shapes. Nothing panicked. Steady sources, and steps on a `:fixed` counter that fall between intervals, held their rates, but for one estimate whose window took in a step that it didn't notice (79 runs of 100). The slowest call took 16 s, for 604,800 periods of 80 events each.

Unless it says otherwise, the counter is `:fixed`, its blind time is calibrated at exactly 1 ms, and the options are the defaults. Rates are per second.

### Bugs
**1. A jam that starts in a period's last interval, or ends in its first, leaves it with one rate.**
- Input: one-second counts, 59 of 200, one of 595 and 60 of 990, with boundaries 0, 60 and 120. That's a rate of 250 until 59.5 s, and then a jam.
- Right: the first period is a lower bound. README.md says "A jam in any part makes the period a lower bound", and rules 4 and 5 cover each period. About 500 of its events are the jam's, and the jam is plain in the recording. With a jam of 100,000 its mean is 1,081.
- Got: `:single` 270, from 265 to 337. The counts in reverse give the same for the second period.
- Simulated with jams of 20,000 and 100,000, which start 0.1, 0.5 or 0.8 s before the boundary, it was never a lower bound, and the range held in 0 runs of 1,200. Event times on a clock of whole seconds do the same. So does a turnstile (0.8 s, counts by the minute) that jams 30 s before the hour.

**2. On a `:prolonged` counter, a period can leave out the true rate when a change falls in its last interval.**
- Input: one-second counts, 59 of 200, one of 180 and 60 of 0, with boundaries 0 and 60. That's a rate of 259 until 59.9 s, and then 20,000, which silences the counter.
- Right: an answer that allows the mean of 292, such as `:either_or_above`. Rules 3 and 5 cover each period, and README.md says that the range allows for a change inside an interval.
- Got: `:either` 259 (254 to 264) or 2,545 (2,522 to 2,568). Simulated, neither range held in any of 200 runs.
- A period of that one interval misses too. For 3,000 and then 8,000, half a second of each, the mean is 5,500, and it gave 93 or 3,800 (3,536 to 4,079), which held in 0 of 200.
- So does one that runs into the peak. For 100 until 59.5 s and then 1,000, with a `max_rate` of 1,100, the first minute is `:single`, and held in 106 of 200.

**3. Periods and totals read far too low, with a narrow range, for a source that switches every few dozen events or faster, even from event times.**
- Input: event times from a turnstile with a blind time of 0.8 s, behind a traffic light. In each minute people arrive at 1 a second for 20 s, and then none for 40 s. There are three hourly periods.
- Right: a range that holds the mean of 0.333, or a lower bound. Of a rate that keeps swinging by about as little as can be seen, README.md says "The total still holds". The only limit that it gives for switching is for counts, at three intervals or faster, and its advice is to use event times. It does assume a steady rate within a window, but here the gaps show a lull of 40 s in every minute.
- Got: about 0.217, from 0.201 to 0.234. The range held in 0 periods of 300, and the history's total in 0 runs of 100. An estimate gives 0.218 and calls it `:precise`. A learned blind time, or counts of 2 s each, make no difference.
- With no luck in it: 12,000 counts of 5 ms, which repeat 2, 3, 2, 3, 2, 3, 2, 3 and eight of 0, as one period. That's 1,000 for half of the time, so 500, and it switches only every eight intervals. Got 333, from 328 to 342.
- A swing of 30% around 1,000, twenty times a second, held in 3 runs of 100 over a minute of event times. At five times a second it held in 99.

**4. A period's range holds too seldom when a short part of its last interval is much busier.**
- Input: one-second counts of a source at 250, which steps up to 6,000 at 19.98 s and stays there until 40 s. That's short of saturation. The boundaries are 19 and 20.
- Right: the range holds the mean of 365 in 95 runs of 100, by rule 5. README.md says that it allows for a change inside an interval.
- Got: it held in 663 runs of 1,000. One miss was 252, from 218 to 289. With the step at 19.95 s and boundaries 10 and 20, it held in 862. A history's total held in 967 for both.
- A turnstile's hour (0.8 s, counts by the quarter hour), where 0.05 steps up to 6 for the last 40 s and stays there, held in 354 of 1,000.

**5. A reading whose range just reaches the peak gives one rate with an absurd range, and not a lower bound.**
- Input: `Recording.of_counts([4], 1.0)` with a blind time of exactly 0.2 s. One event in 1 s at 0.5 s does the same, and so do five in 60 s at 10 s.
- Right: a lower bound, since NOTES.md says that near saturation includes "any reading whose range reaches that peak". A blind time of 0.2000001 s gives one.
- Got: `:single` 20, from 2.7 to 45,035,996,273,704,952, from an estimate and from a period. A history's total is `:about` the same.

### Gaps for the owner to decide
These could hurt a user too. README.md or NOTES.md names the first five, and the last two only follow from what they assume.
- **Three events at the edge of a jam can be half of a period's arrivals.** A turnstile (0.8 s, event times) at 0.05, which jams at 100 for the hour's last 2 s, has a mean of 0.106. It gave 0.048, from 0.040 to 0.061, and held in 5 runs of 100.
- **A burst inside one interval, or across two, isn't allowed for.** A jam of 20,000 for 1.4 s, in a minute of one-second counts at 250, has a mean of 711. It gave 333, from 326 to 341, and no lower bound. Switching between 100 and 5,000 every 1.4 intervals reads a third low.
- **A blur that's too slight to show can hide a jam.** With 50 µs of jitter, an unknown blind time and 0.15 s at 20,000, the answer missed in 59 runs of 200, as with 5,267, from 4,073 to 6,635.
- **Echoes that are counted are called precise.** With an echo after one event in five, the rate reads about a fifth high, and misses a precision of 0.1 in over 90 runs of 100. That's so for echoes just after the blind spell, and for earlier ones with a `:calibrated` blind time.
- **A long tail of spells puts the rate above the range.** Spells of 1 ms, plus a tail that averages 0.5 ms, gave 1,691 (1,399 to 3,537) for 5,000, and held in 0 runs of 200.
- **A `:prolonged` counter that jumps across its peak to a like reading is taken to be on one side throughout.** A minute that's dark for 54 s and jammed at 20,000 for 6 s has a mean of 2,000, and gave 0.017 or 13,613. Nothing in the reading could show the jump, but README.md doesn't warn that the mean may lie between the two rates.
- **A change inside a recording's first or last interval isn't allowed for,** though README.md doesn't except it. A minute at 250 whose last half second is at 5,000 has a mean of 290, and gave 267, from 262 to 272. The total missed as well, in 100 runs of 100.

## 2027-01-08, second review, of commit 2bc46f1
Five more bugs, all wrong answers with no warning. The code is the same as in the review above, whose bugs still stand. The numbers go on from there, and the same defaults apply.

**Tried,** from another project that added the package as README.md says:
- 60,000 random recordings through all three calls, with jitter, echoes, odd clocks, ticks at both ends of an Int, uneven intervals and every option. Nothing panicked, and every value was finite and inside its range.
- 1,200 steady sources, 120 runs each, with counted and stated backgrounds, ceilings, blind times that are off by their error, and intervals that end at a preset count. Their ranges held.
- Shifting the clock changed no answer. Writing it in finer ticks changed only an estimate's window, in one case of six.
- Forecasts from short recordings with a learned or `:nominal` blind time erred long, typically by a factor of two and at worst of about ten.
- A history of a week of counts at the onset of saturation, at the limit of its precision, or with 274,000 changes took under 4 s.

### Bugs
**6. A scarce source that echoes is given a precise rate, up to double, and the echo's delay overrules a correct `:nominal` blind time.**
- Input: an hour of event times in milliseconds from a turnstile at 0.05, with a `:nominal` blind time of 0.8 s ± 8 ms. Every event is logged again 50 ms later. The precision is 0.2.
- Right: a refusal, by rule 7. Half of the gaps are a sixteenth of the stated blind time, and there's nothing between them and 0.75 s. README.md promises `:echoing` "if too many gaps lie far below the rest", and its limits name only late echoes and those that leave no empty stretch. NOTES.md's test of once in a million isn't met, but the caller has stated the blind time, and the same events logged twice on one tick are refused as contradicting it.
- Got: `:precise` in 199 runs of 200, as with 0.098, from 0.081 to 0.118, and a blind time `:learned(0)` as 0.050 s ± 1 ms. The range held in none, and nor did a period's or a total's. Ten hours of the same are refused.
- It isn't only short recordings. Ten hours of a tube at 0.5 (`:nominal` 200 ± 2 µs, in nanoseconds), with an echo 20 µs after one event in five, gave a precise 0.63, from 0.60 to 0.66. It held in 0 of 200.

**7. Events that fall on only a few ticks of a slow clock can hide a jam.**
- Input: `Recording.of_times(List.filled(950, 100) + [400], 0, 600, 1.0)`. That's a dark detector with a clock of whole seconds, a flash that saturates it for one second, and one dark count five minutes later.
- Right: a total of at least 9,000, by rule 4. It gives just that without the dark count. One more event can't mean that fewer arrived.
- Got: a total `:about` 953, from 893 to 1,357. The period from 60 to 120 is `:single` 16, from 3 to 53, where without the dark count it's at least 150. The empty minutes beside it lose their rates, and are lower bounds of 0.
- Simulated with a flash of 20,000 and dark counts at 0.003, the total was `:about` and missed in 427 runs of 1,000. As one-second counts, the same runs were all lower bounds.
- A beacon does it too. With 950 events on every tenth second for ten minutes, the total is 62,983 ± 520 and every stretch is a precise 105. As counts it's at least 540,000.

**8. Jitter of a few blind times makes false jams on a steady, busy counter, with the `:calibrated` blind time that README.md advises for it.**
- Input: 20 s of event times in nanoseconds from a steady 4,000, each with a normal error of 5 ms, and then sorted. The precision is 0.05.
- Right: no change, and ranges that hold 4,000, by rule 5. For "jitter as large as the blind time", README.md says to pass a `:calibrated` one, and it expects a false change once in ten million events.
- Got: 43 changes in 16,000 events, on average. Only 27 stretches in 100 held the rate, and every total of 300 was a lower bound. One estimate said at least 9,000, with a `low` of 9,000.
- With 10 ms, 11 stretches in 100 held, and 220 estimates of 300. With 2 ms all is well at 4,000, but at 7,000 the total was a lower bound in 37 runs of 300.

**9. An estimate averages over a plain jam or outage in the middle of its window, and calls the result precise.**
- Input: 7,200 one-second counts of 200, except that the 3,000th from the end is 990. The precision is 0.002.
- Right: `:rate_changed`, with a window that stops after the jam. README.md says "Averaging stops at a change of six standard errors", and NOTES.md that 100 events at the peak are enough to show. This is 990 events and about 70 standard errors, and a history of the same counts finds it.
- Got: a precise `:single` 250.25, from 249.76 to 250.74, over 4,939 s that include the jam. With a jam of 100,000, that window's mean is 270.
- The range also holds the latest rate too seldom. From event times at 250, with a precision of 0.01, a jam of 0.2 s that ended 170 s ago was averaged in 390 runs of 400, and the range held 250 in 333. With a second's outage instead, it held in 303, and with neither in 390.

**10. A period's higher rate doesn't allow for slight swings, though its lower one does.**
- Input: one period of ten minutes on a `:prolonged` counter, whose source switches between 3,600 and 4,400 every half second. It's given as event times, or as counts of 0.1 s.
- Right: a range that holds the mean of 4,000, or `:either_or_above`, by rule 5. README.md says that a period's range "allows for slight swings".
- Got: `:either` 83 or 3,943, the higher from 3,932 to 3,954. It missed in 92 runs of 100 from times, and 97 from counts. A swing of 5% around 3,000 missed in 22 of 100 over ten minutes, and in 68 over half an hour. A swing of 20% around 300, where the lower rate is the true one, always held.

### Gaps for the owner to decide
- **With an `:unknown` blind time, a scarce source whose every event is logged twice reads double, and is called precise.** Ten hours of a tube at 0.5, in nanoseconds, gave 0.99, from 0.95 to 1.04, though half of the gaps are exactly 0. A photon counter (20 ns, at 1,000) does the same. README.md names echoes that leave no empty stretch, but not that a log which was merged with itself is such a case.
- **With a `:calibrated` blind time, a slow clock whose steps aren't exactly even gives a steady source a rate of 0.** A steady 1,000, stamped at 30 frames a second in milliseconds, gave 0, from 0 to 123, and `:rate_changed`. Whole seconds in milliseconds, on a clock that was once put forward by 3 ms, gave 0, from 0 to 4. README.md says to give such times in the clock's own steps, but of a `:calibrated` blind time it warns only that echoes stay in the count. With any other blind time, the second of these is refused.
