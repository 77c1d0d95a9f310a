// Odd input that's still accepted, and what every answer to it has to be.

import deadtime {
  Answer, Blindness, Counter, Interval, Options, Problem, Recording, Stated, Uncertain,
}

pub type Exponent = Int where -29 <= it <= 29
pub type Percent = Int where 1 <= it <= 99
pub type Runs = List<(u8, u16)> where 1 <= it.size <= 8

// With any more, the times wouldn't fit in an Int.
pub type StepBits = Int where 0 <= it <= 36

// Each run is up to 32 counts that are alike, from silence to past the peak of a 1 ms counter.
pub fn counts_in(runs: Runs) -> List<Int> {
  runs.flat_map(((length, count)) => List.filled(1 + length / 8, Int(count) % 1100))
}

// A stated background, and a ceiling that drops some of a prolonged counter's higher rates.
pub fn options_over(background: u8) -> Options {
  stated = Stated { value: F64(background), standard_error: 1.0 }
  Options { background: :rate(stated), max_rate: 1500.0 }
}

// One second, and then intervals that each last for a power of ten.
pub fn wild_intervals(first: u16, rest: [(u16, Exponent)]) -> Recording {
  intervals = rest.map(((count, scale)) => Interval { count, seconds: F64.powi(10.0, scale) })
  Recording.of_intervals([Interval { count: first, seconds: 1.0 }] + intervals)
}

// Each run is a number of events, and about twice the steps of the clock between them.
pub fn bursts_and_lulls(runs: Runs, step: Int) -> List<Int> {
  var times = List<Int>(), now = 0
  for (events, wait) in runs {
    for at in 0..Int(events) {
      now += (Int(wait) + at % 3) / 2 * step
      times.push(now)
    }
  }

  times
}

// It starts these ticks before 0, and ends these ticks after the last event.
pub fn with_margins(times: [Int], before: u32, after: u32, scale: Exponent) -> Recording {
  last = times.last() else 0
  Recording.of_times(times, -Int(before), last + 1 + after, F64.powi(10.0, scale))
}

// A test that calls this runs with every mix of the ends of each range.
pub fn each_extreme() -> (Recording, Counter, Options) {
  most = Int.max_value()
  scale = each(1e-30, 1.0, 1e30)
  recording = each(
    Recording.of_counts([0], scale),
    Recording.of_counts([most / 2, 0, 1, most / 2], scale),
    Recording.of_counts(List.filled(4, most / 4), scale),
    Recording.of_times([], -most, 0, scale),
    Recording.of_times(List.filled(30, 0) + List.filled(30, most - 1), 0, most, scale),
    Recording.of_times(List.filled_by(60, at => Int.min_value() + at), Int.min_value(), -1, scale),
  )
  stated = Stated { value: each(0.0, 1e-30, 3.6e-20, 1e30), standard_error: each(0.0, 1e30) }
  options = each(
    Options { confidence: 0.5, saturation: 0.999, max_rate: 1.0 },
    Options { confidence: 0.9999, saturation: 0.001, background: :rate(stated) },
  )
  counter = Counter { blindness: each(Blindness.all), blind_time: :calibrated(stated) }
  (recording, counter, options)
}

pub fn is_ordered(range: Uncertain) -> Bool {
  range.low.is_finite() and range.low <= range.value <= range.high and range.high.is_finite()
}

pub fn is_sound(answer: Answer) -> Bool {
  match answer {
    :single(only) => is_ordered(only)
    :either(lower, higher) =>
      is_ordered(lower) and is_ordered(higher) and lower.value <= higher.value
    :either_or_above(lower, bound) => is_ordered(lower) and bound.is_finite()
    :at_least(bound) =>
      bound.low.is_finite() and bound.low <= bound.value and bound.value.is_finite()
  }
}

pub fn has_four_on_a_tick(times: [Int]) -> Bool {
  times.any(time => times.count(other => other == time) >= 4)
}

// The clock was called uneven, four events share a tick, and some gap isn't a multiple of the
// shortest.
pub fn expect_uneven(problem: Problem, times: [Int]) {
  expect problem is :uneven_clock and has_four_on_a_tick(times)
  gaps = List.filled_by(times.size - 1, at => times[at + 1] - times[at]).filter(gap => gap > 0)
  expect gaps.min() is some(shortest) and gaps.any(gap => gap % shortest != 0)
}
