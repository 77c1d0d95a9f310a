// Any input that's accepted gives periods that keep their rules, and never a panic or a NaN.

import deadtime {
  Answer, Blindness, Counter, Interval, Options, Period, Recording, Stated, periods,
}
import ./helpers/counters { exactly, fixed }
import ./helpers/odd { Exponent, Runs, StepBits, expect_uneven, is_sound }

// The recording's two ends, and a boundary at each of these 255ths of it.
fn boundaries_in(recording: Recording, places: [u8]) -> List<Int> {
  inner = places.map(place => recording.length().mul_div(place, 255, :half_even) else panic("fits"))
  var offsets = ([0, recording.length()] + inner).sorted()
  offsets.dedup()
  offsets.map(offset => recording.start() + offset)
}

fn least_value(answer: Answer) -> F64 {
  match answer {
    :single(rate) | :either(rate, _) => rate.value
    :either_or_above(rate, bound) => min(rate.value, bound)
    :at_least(bound) => bound.value
  }
}

fn checked_periods(
  recording: Recording,
  counter: Counter,
  places: [u8],
  options: Options = Options {},
) -> List<Period> {
  boundaries = boundaries_in(recording, places)
  found = periods(recording, counter, boundaries, options).periods
  expect found.map(each => each.start) + [recording.end()] == boundaries
  expect [recording.start()] + found.map(each => each.end) == boundaries
  expect found.sum(each => each.window.count) == recording.count()
  for period in found {
    expect is_sound(period.rate) and is_sound(period.gross_rate)
    expect least_value(period.gross_rate) >= period.window.observed_rate()
  }

  found
}

test "any runs of counts" (runs: Runs, places: List<u8>, blindness: Blindness, background: u8) {
  counts = runs.flat_map(((length, count)) => List.filled(1 + length / 8, Int(count) % 1100))
  stated = Stated { value: F64(background), standard_error: 1.0 }
  options = Options { background: :rate(stated), max_rate: 1500.0 }
  counter = Counter { ..fixed, blindness }
  for period in checked_periods(Recording.of_counts(counts, 1.0), counter, places, options) {
    expect period.window.count == counts[period.start..period.end].sum()
    expect period.start_seconds == F64(period.start)
  }
}

test "intervals of wildly different lengths" (
  first: u16,
  rest: List<(u16, Exponent)>,
  places: List<u8>,
  blind: Exponent,
  blindness: Blindness,
) {
  intervals = rest.map(((count, scale)) => Interval { count, seconds: F64.powi(10.0, scale) })
  recording = Recording.of_intervals([Interval { count: first, seconds: 1.0 }] + intervals)
  stated = exactly(each(0.0, F64.powi(10.0, blind)))
  _ = checked_periods(recording, Counter { blindness, blind_time: :calibrated(stated) }, places)
}

test "bursts and lulls on any clock, with any start and end" (
  runs: Runs,
  places: List<u8>,
  bits: StepBits,
  before: u32,
  after: u32,
  scale: Exponent,
  blindness: Blindness,
) {
  var times = List<Int>(), now = 0
  for (events, wait) in runs {
    for at in 0..Int(events) {
      now += (Int(wait) + at % 3) / 2 * (1 << bits)
      times.push(now)
    }
  }

  recording = Recording.of_times(times, -Int(before), now + 1 + after, F64.powi(10.0, scale))
  stated = exactly(each(0.0, 1e-6))
  counter = Counter { blindness, blind_time: :calibrated(stated) }
  found = checked_periods(recording, counter, places) catch problem {
    return expect_uneven(problem, times)
  }

  for period in found {
    expect period.window.count == times.count(time => period.start <= time < period.end)
  }
}

test "the ends of every range, together" {
  set_time_limit(120s)
  most = Int.max_value()
  scale = each(1e-30, 1.0, 1e30)
  recording = each(
    Recording.of_counts([0], scale),
    Recording.of_counts([most / 2, 0, 1, most / 2], scale),
    Recording.of_counts(List.filled(4, most / 4), scale),
    Recording.of_times([], -most, 0, scale),
    Recording.of_times(List.filled(30, 0) + List.filled(30, most - 1), 0, most, scale),
    Recording.of_times(List.filled_by(60, at => Int.min_value() + at), Int.min_value(), -1, scale),
  )
  stated = Stated { value: each(0.0, 1e-30, 3.6e-20, 1e30), standard_error: each(0.0, 1e30) }
  options = each(
    Options { confidence: 0.5, saturation: 0.999, max_rate: 1.0 },
    Options { confidence: 0.9999, saturation: 0.001, background: :rate(stated) },
  )
  counter = Counter { blindness: each(Blindness.all), blind_time: :calibrated(stated) }
  _ = checked_periods(recording, counter, [], options)
  _ = checked_periods(recording, counter, [1, 128, 254], options)
}

test "no neighbors or boundaries hide a hundred events at a fixed counter's peak" {
  boundaries: List<Int> = each([0, 201], [0, 101], [100, 150], [99, 102])
  for usual in 0..=100 {
    side = List.filled(100, usual)
    recording = Recording.of_counts(side + [100] + side, 0.1)
    expect periods(recording, fixed, boundaries).periods[0].rate is :at_least(_)
  }
}
