# Reviews

## 2027-01-08, of commit 421a039
Five bugs. The first four give a wrong answer with no warning.

**Tried,** through a caller with a simulated counter of its own: 1,000 random sources with up to five rates, 100 runs each, as counts and as event times, on both kinds of counter, with a stated or a learned blind time. Also a turnstile's day on fine and coarse clocks, periods from two blind times to an hour, confidences from 0.5 to 0.9999, changes at many places inside an interval, pulses and swings, and a week of counts in 16 shapes. Nothing panicked. Steady sources, and steps on a `:fixed` counter that fall between intervals, held their rates, but for one estimate whose window took in a step that it didn't notice (79 runs of 100). The slowest call took 16 s, for 604,800 periods of 80 events each.

Unless it says otherwise, the counter is `:fixed`, its blind time is calibrated at exactly 1 ms, and the options are the defaults. Rates are per second.

### Bugs
**1. A jam that starts in a period's last interval, or ends in its first, leaves it with one rate.**
- Input: one-second counts, 59 of 200, one of 595 and 60 of 990, with boundaries 0, 60 and 120. That's a rate of 250 until 59.5 s, and then a jam.
- Right: the first period is a lower bound. README.md says "A jam in any part makes the period a lower bound", and rules 4 and 5 cover each period. About 500 of its events are the jam's, and the jam is plain in the recording. With a jam of 100,000 its mean is 1,081.
- Got: `:single` 270, from 265 to 337. The counts in reverse give the same for the second period.
- Simulated with jams of 20,000 and 100,000, which start 0.1, 0.5 or 0.8 s before the boundary, it was never a lower bound, and the range held in 0 runs of 1,200. Event times on a clock of whole seconds do the same. So does a turnstile (0.8 s, counts by the minute) that jams 30 s before the hour.

**2. On a `:prolonged` counter, a period can leave out the true rate when a change falls in its last interval.**
- Input: one-second counts, 59 of 200, one of 180 and 60 of 0, with boundaries 0 and 60. That's a rate of 259 until 59.9 s, and then 20,000, which silences the counter.
- Right: an answer that allows the mean of 292, such as `:either_or_above`. Rules 3 and 5 cover each period, and README.md says that the range allows for a change inside an interval.
- Got: `:either` 259 (254 to 264) or 2,545 (2,522 to 2,568). Simulated, neither range held in any of 200 runs.
- A period of that one interval misses too. For 3,000 and then 8,000, half a second of each, the mean is 5,500, and it gave 93 or 3,800 (3,536 to 4,079), which held in 0 of 200.
- So does one that runs into the peak. For 100 until 59.5 s and then 1,000, with a `max_rate` of 1,100, the first minute is `:single`, and held in 106 of 200.

**3. Periods and totals read far too low, with a narrow range, for a source that switches every few dozen events or faster, even from event times.**
- Input: event times from a turnstile with a blind time of 0.8 s, behind a traffic light. In each minute people arrive at 1 a second for 20 s, and then none for 40 s. There are three hourly periods.
- Right: a range that holds the mean of 0.333, or a lower bound. Of a rate that keeps swinging by about as little as can be seen, README.md says "The total still holds". The only limit that it gives for switching is for counts, at three intervals or faster, and its advice is to use event times. It does assume a steady rate within a window, but here the gaps show a lull of 40 s in every minute.
- Got: about 0.217, from 0.201 to 0.234. The range held in 0 periods of 300, and the history's total in 0 runs of 100. An estimate gives 0.218 and calls it `:precise`. A learned blind time, or counts of 2 s each, make no difference.
- With no luck in it: 12,000 counts of 5 ms, which repeat 2, 3, 2, 3, 2, 3, 2, 3 and eight of 0, as one period. That's 1,000 for half of the time, so 500, and it switches only every eight intervals. Got 333, from 328 to 342.
- A swing of 30% around 1,000, twenty times a second, held in 3 runs of 100 over a minute of event times. At five times a second it held in 99.

**4. A period's range holds too seldom when a short part of its last interval is much busier.**
- Input: one-second counts of a source at 250, which steps up to 6,000 at 19.98 s and stays there until 40 s. That's short of saturation. The boundaries are 19 and 20.
- Right: the range holds the mean of 365 in 95 runs of 100, by rule 5. README.md says that it allows for a change inside an interval.
- Got: it held in 663 runs of 1,000. One miss was 252, from 218 to 289. With the step at 19.95 s and boundaries 10 and 20, it held in 862. A history's total held in 967 for both.
- A turnstile's hour (0.8 s, counts by the quarter hour), where 0.05 steps up to 6 for the last 40 s and stays there, held in 354 of 1,000.

**5. A reading whose range just reaches the peak gives one rate with an absurd range, and not a lower bound.**
- Input: `Recording.of_counts([4], 1.0)` with a blind time of exactly 0.2 s. One event in 1 s at 0.5 s does the same, and so do five in 60 s at 10 s.
- Right: a lower bound, since NOTES.md says that near saturation includes "any reading whose range reaches that peak". A blind time of 0.2000001 s gives one.
- Got: `:single` 20, from 2.7 to 45,035,996,273,704,952, from an estimate and from a period. A history's total is `:about` the same.

### Gaps for the owner to decide
These could hurt a user too. README.md or NOTES.md names the first five, and the last two only follow from what they assume.
- **Three events at the edge of a jam can be half of a period's arrivals.** A turnstile (0.8 s, event times) at 0.05, which jams at 100 for the hour's last 2 s, has a mean of 0.106. It gave 0.048, from 0.040 to 0.061, and held in 5 runs of 100.
- **A burst inside one interval, or across two, isn't allowed for.** A jam of 20,000 for 1.4 s, in a minute of one-second counts at 250, has a mean of 711. It gave 333, from 326 to 341, and no lower bound. Switching between 100 and 5,000 every 1.4 intervals reads a third low.
- **A blur that's too slight to show can hide a jam.** With 50 µs of jitter, an unknown blind time and 0.15 s at 20,000, the answer missed in 59 runs of 200, as with 5,267, from 4,073 to 6,635.
- **Echoes that are counted are called precise.** With an echo after one event in five, the rate reads about a fifth high, and misses a precision of 0.1 in over 90 runs of 100. That's so for echoes just after the blind spell, and for earlier ones with a `:calibrated` blind time.
- **A long tail of spells puts the rate above the range.** Spells of 1 ms, plus a tail that averages 0.5 ms, gave 1,691 (1,399 to 3,537) for 5,000, and held in 0 runs of 200.
- **A `:prolonged` counter that jumps across its peak to a like reading is taken to be on one side throughout.** A minute that's dark for 54 s and jammed at 20,000 for 6 s has a mean of 2,000, and gave 0.017 or 13,613. Nothing in the reading could show the jump, but README.md doesn't warn that the mean may lie between the two rates.
- **A change inside a recording's first or last interval isn't allowed for,** though README.md doesn't except it. A minute at 250 whose last half second is at 5,000 has a mean of 290, and gave 267, from 262 to 272. The total missed as well, in 100 runs of 100.
