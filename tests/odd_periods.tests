// Any input that's accepted gives periods that keep their rules, and never a panic or a NaN.

import deadtime { Answer, Blindness, Counter, Options, Period, Recording, periods }
import ./helpers/counters { exactly, fixed }
import ./helpers/odd {
  Exponent, Runs, StepBits, bursts_and_lulls, counts_in, each_extreme, expect_uneven, is_sound,
  options_over, wild_intervals, with_margins,
}

// The recording's two ends, and a boundary at each of these 255ths of it.
fn boundaries_in(recording: Recording, places: [u8]) -> List<Int> {
  inner = places.map(place => recording.length().mul_div(place, 255, :half_even) else panic("fits"))
  var offsets = ([0, recording.length()] + inner).sorted()
  offsets.dedup()
  offsets.map(offset => recording.start() + offset)
}

fn least_value(answer: Answer) -> F64 {
  match answer {
    :single(rate) | :either(rate, _) => rate.value
    :either_or_above(rate, bound) => min(rate.value, bound)
    :at_least(bound) => bound.value
  }
}

fn checked_periods(
  recording: Recording,
  counter: Counter,
  places: [u8],
  options: Options = Options {},
) -> List<Period> {
  boundaries = boundaries_in(recording, places)
  found = periods(recording, counter, boundaries, options).periods
  expect found.map(each => each.start) + [recording.end()] == boundaries
  expect [recording.start()] + found.map(each => each.end) == boundaries
  expect found.sum(each => each.window.count) == recording.count()
  for period in found {
    expect is_sound(period.rate) and is_sound(period.gross_rate)
    expect least_value(period.gross_rate) >= period.window.observed_rate()
  }

  found
}

test "any runs of counts" (runs: Runs, places: List<u8>, blindness: Blindness, background: u8) {
  counts = counts_in(runs)
  options = options_over(background)
  counter = Counter { ..fixed, blindness }
  for period in checked_periods(Recording.of_counts(counts, 1.0), counter, places, options) {
    expect period.window.count == counts[period.start..period.end].sum()
    expect period.start_seconds == F64(period.start)
  }
}

test "intervals of wildly different lengths" (
  first: u16,
  rest: List<(u16, Exponent)>,
  places: List<u8>,
  blind: Exponent,
  blindness: Blindness,
) {
  recording = wild_intervals(first, rest)
  stated = exactly(each(0.0, F64.powi(10.0, blind)))
  _ = checked_periods(recording, Counter { blindness, blind_time: :calibrated(stated) }, places)
}

test "bursts and lulls on any clock, with any start and end" (
  runs: Runs,
  places: List<u8>,
  bits: StepBits,
  before: u32,
  after: u32,
  scale: Exponent,
  blindness: Blindness,
) {
  times = bursts_and_lulls(runs, 1 << bits)
  recording = with_margins(times, before, after, scale)
  stated = exactly(each(0.0, 1e-6))
  counter = Counter { blindness, blind_time: :calibrated(stated) }
  found = checked_periods(recording, counter, places) catch problem {
    return expect_uneven(problem, times)
  }

  for period in found {
    expect period.window.count == times.count(time => period.start <= time < period.end)
  }
}

test "the ends of every range, together" {
  set_time_limit(120s)
  (recording, counter, options) = each_extreme()
  _ = checked_periods(recording, counter, [], options)
  _ = checked_periods(recording, counter, [1, 128, 254], options)
}

test "no neighbors or boundaries hide a hundred events at a fixed counter's peak" {
  boundaries: List<Int> = each([0, 201], [0, 101], [100, 150], [99, 102])
  for usual in 0..=100 {
    side = List.filled(100, usual)
    recording = Recording.of_counts(side + [100] + side, 0.1)
    expect periods(recording, fixed, boundaries).periods[0].rate is :at_least(_)
  }
}
