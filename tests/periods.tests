// Periods of the caller's own, on recordings with no luck in them.

import deadtime {
  Answer, Counter, Interval, Options, Problem, Recording, Stated, estimate, history, periods,
}
import ./helpers/checks { allows, range_of }
import ./helpers/counters { exactly, fixed, never_blind, prolonged, runs_of, unknown }

fn quiet_then_busy() -> Recording { runs_of([(10, 200), (4, 500)]) }

// Whether it's one rate, whose value and ends round to these.
fn is_about(answer: Answer, value: F64, low: F64, high: F64) -> Bool {
  answer is :single(rate)
    and (rate.value.round(), rate.low.round(), rate.high.round()) == (value, low, high)
}

test "there's a period from each boundary to the next" {
  found = periods(quiet_then_busy(), fixed, [0, 4, 10, 14]).periods
  expect found.map(each => (each.start, each.end)) == [(0, 4), (4, 10), (10, 14)]
  expect found.map(each => each.start_seconds) == [0.0, 4.0, 10.0]
  expect found.map(each => each.window.count) == [800, 1200, 2000]
  expect is_about(found[0].rate, 250.0, 233.0, 268.0)
  expect is_about(found[1].rate, 250.0, 236.0, 265.0)
  expect is_about(found[2].rate, 1000.0, 956.0, 1045.0)
}

test "what's outside the boundaries is in no period" {
  [only] = periods(quiet_then_busy(), fixed, [2, 5]).periods else panic("expected one period")
  expect (only.start_seconds, only.window.seconds, only.window.count) == (2.0, 3.0, 600)
  expect is_about(only.rate, 250.0, 230.0, 271.0)
}

test "intervals of different lengths, over a background" {
  lengths = [(200, 1.0), (400, 2.0), (100, 0.5), (600, 3.0)]
  recording = Recording.of_intervals(lengths.map(((count, seconds)) => Interval { count, seconds }))
  options = Options { background: :rate(exactly(50.0)) }
  found = periods(recording, fixed, [1, 3, 4], options)
  expect found.background.value == 50.0
  expect found.periods.map(each => (each.start_seconds, each.window.seconds, each.window.count))
    == [(1.0, 2.5, 500), (3.5, 3.0, 600)]
  for period in found.periods {
    expect period.gross_rate is :single(rate) and rate.value == 250.0
    expect period.rate is :single(rate) and rate.value == 200.0
  }
}

test "an event on a boundary belongs to the period that starts there" {
  recording = Recording.of_times([1000, 20_999, 21_000, 21_507, 60_999], 1000, 61_000, 1000.0)
  found = periods(recording, fixed, [1000, 21_000, 41_000, 51_000, 61_000]).periods
  expect found.map(each => each.start_seconds) == [0.0, 20.0, 40.0, 50.0]
  expect found.map(each => each.window.count) == [2, 2, 0, 1]
  expect found[2].rate is :single(rate)
    and (rate.value, rate.low) == (0.0, 0.0)
    and rate.high.is_near(0.37, 0.005)
  expect periods(recording, fixed, [20_999, 21_000]).periods is [only] and only.window.count == 1
}

test "rounding doesn't build up in the seconds to a period's start" {
  recording = Recording.of_times([], 0, 2000, 1000.0)
  found = periods(recording, fixed, List.filled_by(21, at => 100 * at)).periods
  expect found[10].start_seconds == 1.0
}

test "a prolonged counter gives two rates, unless a ceiling rules out the higher" {
  recording = runs_of([(10, 200)])
  both = periods(recording, prolonged, [0, 5, 10]).periods
  capped = periods(recording, prolonged, [0, 5, 10], Options { max_rate: 900.0 }).periods
  expect both.size == 2 and capped.size == 2
  at = each(0, 1)
  expect both[at].rate is :either(lower, higher)
    and lower.value.is_near(259.2, 0.05)
    and higher.value.is_near(2542.6, 0.05)
  expect capped[at].rate is :single(rate) and rate.value.is_near(259.2, 0.05)
}

test "the blind time and the background are an estimate's" {
  counter = Counter { ..fixed, blind_time: :nominal(Stated { value: 0.001, standard_error: 1e-5 }) }
  background = Interval { count: 300, seconds: 10.0 }
  options = Options { background: :counted(background), confidence: 0.9 }
  wanted = estimate(runs_of([(3, 200)]), counter, 0.01, options)
  found = periods(quiet_then_busy(), counter, [2, 5], options)
  expect (found.blind_time, found.background) == (wanted.blind_time, wanted.background)
  expect found.periods is [only]
    and (only.window, only.rate, only.gross_rate) == (wanted.window, wanted.rate, wanted.gross_rate)
}

test "boundaries that are too few, out of order or outside the recording are refused first" {
  boundaries: List<Int> = each([], [3], [0, 5, 5], [5, 2], [-1, 5], [0, 15], [0, 20, 14])
  options = each(Options {}, Options { confidence: 2.0, saturation: 1.0 })
  expect periods(quiet_then_busy(), each(fixed, unknown), boundaries, options) fails :bad_boundaries
}

test "the refusal says what's needed" {
  expect "{Problem.bad_boundaries}"
    == "periods need at least two boundaries, each later than the one before, "
      + "and none before the recording's start or after its end"
}

test "event times are bounded by their own start and end" {
  recording = Recording.of_times([], 1000, 61_000, 1000.0)
  boundaries: List<Int> = each([999, 2000], [2000, 61_001], [Int.min_value(), Int.max_value()])
  expect periods(recording, fixed, boundaries) fails :bad_boundaries
}

test "then it refuses what an estimate does, with the same problem" {
  jammed = Options { background: :counted(Interval { count: 990, seconds: 1.0 }) }
  (counter, options, wanted): (Counter, Options, Problem) = each(
    (unknown, Options {}, :blind_time_unknown),
    (fixed, Options { confidence: 2.0 }, :bad_confidence),
    (fixed, Options { saturation: 1.0 }, :bad_saturation),
    (fixed, Options { max_rate: 0.0 }, :bad_max_rate),
    (fixed, jammed, :background_near_saturation),
  )
  expect periods(quiet_then_busy(), counter, [2, 5], options) fails problem and problem == wanted
}

// Whole seconds that are written in milliseconds, with this many events in each.
fn on_coarse_clock(counts: [Size]) -> Recording {
  times = List.filled_by(counts.size, at => List.filled(counts[at], 1000 * at)).join([])
  Recording.of_times(times, 0, 1000 * counts.size, 1000.0)
}

test "a period between two steps of a coarse clock says nothing of the rate" {
  recording = on_coarse_clock(List.filled(10, 200))
  [only] =
    periods(recording, each(fixed, never_blind), [3001, 4000]).periods else panic("expected one")
  expect only.window.count == 0
  expect only.rate is :at_least(bound) and (bound.value, bound.low) == (0.0, 0.0)
}

test "a steady rate is in range, wherever boundaries fall among the steps of a coarse clock" {
  recording = on_coarse_clock(List.filled(10, 200))
  (counter, truth) = each((fixed, 250.0), (never_blind, 200.0))
  start = each(0, 1, 500, 999)
  for length in [1, 2, 499, 500, 501, 1000, 1001, 2500, 9000] {
    expect allows(periods(recording, counter, [start, start + length]).periods[0].rate, truth)
  }
}

test "each side of a change inside a period is corrected at its own rate" {
  // In one piece it would read 400. The total of 6,500 has a standard error of 105.5.
  expect periods(quiet_then_busy(), fixed, [0, 14]).periods[0].rate is :single(rate)
    and rate.value == 6500.0 / 14.0
    and rate.low.is_near(449.5, 1.0)
    and rate.high.is_near(479.1, 1.0)
  expect periods(quiet_then_busy(), fixed, [6, 12]).periods[0].rate is :single(rate)
    and rate.value == 500.0
}

test "a period of the whole recording has a history's total, over its seconds" {
  recording = runs_of([(10, 200), (4, 500), (7, 0), (11, 800)])
  total = range_of(history(recording, fixed, 0.05).total)
  expect periods(recording, fixed, [0, 32]).periods[0].rate is :single(rate)
    and (rate.value * 32.0, rate.low * 32.0, rate.high * 32.0)
      == (total.value, total.low, total.high)
}

test "a jam makes a lower bound of each period that it reaches, and of no other" {
  found = periods(runs_of([(19, 200), (5, 950), (16, 200)]), fixed, [0, 10, 20, 30, 40]).periods
  expect found.map(each => each.rate is :at_least(_)) == [false, true, true, false]

  // The jam is counted at 9,000 a second, where saturation begins.
  expect found[1].rate is :at_least(bound)
    and bound.value.is_near(1125.0, 1e-6)
    and 1110.0 < bound.low < 1120.0
}

test "across a change, either side alone may be at its higher rate" {
  // The lower rates are 111.8 and 489.4, and the higher ones 3,577 and 1,781.
  recording = runs_of([(100, 100), (100, 300)])
  options = Options { max_rate: each(2000.0, F64.infinity()) }
  expect periods(recording, prolonged, [0, 200], options).periods[0].rate
      is :either_or_above(lower, bound)
    and lower.value.is_near(300.6, 0.05)
    and 920.0 < bound < (111.8 + 1781.0) / 2.0
  expect periods(recording, prolonged, [0, 200], Options { max_rate: 900.0 }).periods[0].rate
      is :single(rate)
    and rate.value.is_near(300.6, 0.05)
}

test "a prolonged counter's silence inside a period may be a jam" {
  rate = periods(runs_of([(50, 200), (1, 0), (49, 200)]), prolonged, [0, 100]).periods[0].rate
  for in_silence in [0.0, 9000.0, 1e5, 1e9] {
    expect allows(rate, 0.99 * 259.2 + 0.01 * in_silence)
  }
}

// Event times in microseconds. Each pair is a number of events, and the gap after each of them.
fn spaced(runs: [(Size, Int)]) -> Recording {
  var times = List<Int>(), now = 0
  for (events, gap) in runs {
    // The odd microsecond keeps the clock from looking coarse.
    times.extend(List.filled_by(events, at => now + at * gap + at % 2))
    now += events * gap
  }

  Recording.of_times(times, 0, now, 1e6)
}

test "a boundary just past a change doesn't make a lower bound" {
  recording = spaced([(2000, 5000), (5000, 2000)])
  end = 10_000_000 + each(-3000, -1, 1, 500, 2500, 4500, 9000)
  found = periods(recording, fixed, [0, end, 20_000_000]).periods
  expect found[0].rate is :single(rate) and rate.value.is_near(250.0, 1.0) and rate.is_within(0.06)
  expect found[1].rate is :single(rate) and rate.value.is_near(1000.0, 1.0) and rate.is_within(0.04)
}

test "it takes four events of a jam to make a lower bound of the period beside it" {
  events = each(1, 3, 4, 50)
  end = 10_000_000 + 1010 * events
  found = periods(spaced([(2000, 5000), (1000, 1010)]), fixed, [0, end]).periods[0]
  expect found.window.count == 2000 + events and (found.rate is :at_least(_)) == (events >= 4)
}

test "a change inside a period holds its mean, wherever boundaries fall on a coarse clock" {
  recording = on_coarse_clock(List.filled(10, 200) + List.filled(10, 500))
  (counter, before, after) = each((fixed, 250.0, 1000.0), (never_blind, 200.0, 500.0))
  start = each(0, 500, 9000, 9001, 9999)
  for end in [10_001, 10_500, 11_000, 11_001, 19_500] {
    truth = (before * F64(10_000 - start) + after * F64(end - 10_000)) / F64(end - start)
    expect allows(periods(recording, counter, [start, end]).periods[0].rate, truth)
  }
}

test "part of a jammed step of a coarse clock makes a lower bound, though it has no event" {
  recording = on_coarse_clock(List.filled(10, 990) + List.filled(10, 200))
  expect periods(recording, fixed, [9500, 20_000]).periods[0].rate is :at_least(_)
}

test "a period's range allows for a change inside its last interval, though the rest is outside" {
  // The middle second may be half at 250 and half at 1,000, and reads 538 in one piece.
  found = periods(runs_of([(10, 200), (1, 350), (4, 500)]), fixed, [10, 11]).periods
  expect found[0].rate is :single(rate)
    and rate.value.round() == 538.0
    and 660.0 < rate.high < 700.0
}
