import ./tests/helpers/counters { exactly, millisecond, unknown }
import ./tests/helpers/detector { Detector, prolonged_sensor, sensor }

const nominal = Counter { blindness: :fixed, blind_time: :nominal(millisecond) }
const nominal_prolonged = Counter { ..nominal, blindness: :prolonged }

// The same count in each of many seconds.
fn steady(count: Int, seconds: Size) -> Recording {
  Recording.of_counts(List.filled(seconds, count), 1.0)
}

test "scarcer events are averaged for longer" {
  // Precision of 5% takes about 1,600 events, whatever their rate.
  per_second = each(1, 10, 100)
  found = estimate(steady(per_second, 5000), nominal, 0.05)
  expect found.averaging == :precise
  expect 1590 <= found.window.count <= 1700
  expect found.window.seconds == F64(found.window.count / per_second)
}

test "only the latest intervals are used when they're enough" {
  found = estimate(Recording.of_counts([3, 0, 5000], 10.0), nominal, 0.05)
  expect found.window == Window { length: 1, count: 5000, seconds: 10.0 }
  expect found.rate is :single(rate) and rate.value == 1000.0
}

test "event times give the same rate as their counts" {
  times = List.filled_by(10_000, at => at * 2)
  found = estimate(Recording.of_times(times, 0, 20_000, 1000.0), nominal, 0.05)
  expect found.averaging == :precise
  expect found.rate is :single(rate) and rate.value.is_near(1000.0, 1.0)
}

test "two rates are both given, and the lower one sets the precision" {
  found = estimate(steady(100, 100), nominal_prolonged, 0.05)
  expect found.averaging == :precise
  expect found.rate is :either(lower, higher)
    and lower.value.is_near(111.83, 0.01)
    and higher.value.is_near(3577.15, 0.01)
}

test "a lower bound is never called precise" {
  found = estimate(steady(990, 100), nominal, 0.5)
  expect found.rate is :at_least(_) and found.averaging == :out_of_reach
}

test "a lower bound is the rate at which the caller says that saturation begins" {
  (saturation, onset_rate) = each((0.5, 1000.0), (0.98, 49_000.0))
  found = estimate(steady(990, 100), nominal, 0.05, Options { saturation })
  expect found.rate is :at_least(bound) and bound.low.is_near(onset_rate, 1e-6)
}

test "no amount of counting makes up for a rough blind time" {
  rough = Counter {
    ..nominal,
    blind_time: :nominal(Stated { value: 0.001, standard_error: 0.0001 }),
  }

  found = estimate(steady(500, 10_000), rough, 0.05)
  expect found.averaging == :out_of_reach and found.window.length == 10_000
  expect found.rate is :single(rate)
    and rate.low.is_near(835.0, 1.0)
    and rate.high.is_near(1245.0, 1.0)
}

test "bad settings are refused" {
  bad = each(-0.1, 1e40, F64.nan(), F64.infinity())
  recording = steady(5, 5)
  expect estimate(recording, nominal, each(0.0, 1.0, bad)) fails :bad_precision
  expect estimate(recording, nominal, 0.1, Options { confidence: bad }) fails :bad_confidence
  expect estimate(recording, nominal, 0.1, Options { saturation: bad }) fails :bad_saturation
  expect estimate(recording, nominal, 0.1, Options { max_rate: -bad.abs() }) fails :bad_max_rate
  blind_time =
    each(Stated { ..millisecond, value: bad }, Stated { ..millisecond, standard_error: bad })
  expect estimate(
    recording,
    Counter { ..nominal, blind_time: :nominal(blind_time) },
    0.1,
  ) fails :bad_blind_time
}

fn over_rate(value: F64, standard_error: F64) -> Options {
  Options { background: :rate(Stated { value, standard_error }) }
}

fn over_run(count: Int, seconds: F64) -> Options {
  Options { background: :counted(Interval { count, seconds }) }
}

test "a counted background is corrected before it's subtracted" {
  found = estimate(steady(500, 100), nominal, 0.05, over_run(200_000, 1000.0))
  expect found.background.value == 250.0
  expect found.gross_rate is :single(gross) and gross.value == 1000.0
  expect found.rate is :single(net) and net.value == 750.0
}

test "a prolonged counter's background is the lower of its two rates" {
  (count, rate) = each((100_000, 111.83), (0, 0.0))
  found = estimate(steady(300, 100), nominal_prolonged, 0.05, over_run(count, 1000.0))
  expect found.background.value.is_near(rate, 0.01)
}

test "a source is averaged for longer over a background" {
  // Half of the events are background, so the same precision takes four times as many.
  found = estimate(steady(2, 10_000), nominal, 0.05, over_rate(1.0, 0.0))
  expect found.averaging == :precise and 6200 <= found.window.count <= 6700
}

test "the background's error adds to the count's in quadrature" {
  // The count's standard error is 1, so the two together have 1.25.
  found = estimate(steady(500, 2000), nominal, 0.001, over_rate(100.0, 0.75))
  expect found.rate is :single(net) and net.uncertainty().is_near(1.96 * 1.25, 0.01)
}

test "a background run that saw nothing can only widen the range downward" {
  found = estimate(Recording.of_counts([100_000_000], 1e7), nominal, 0.05, over_run(0, 1.0))
  :single(net) = found.rate else panic("expected one rate")
  expect (net.value - net.low).is_near(3.689, 0.02) and net.high - net.value < 0.01
}

test "a reading under the background gives a negative rate, which is never precise" {
  found = estimate(steady(2, 100), nominal, 0.9, over_rate(5.0, 0.0))
  expect found.rate is :single(net) and net.value.is_near(-3.0, 0.01)
  expect found.averaging == :out_of_reach
}

test "the background comes off both rates, and the most that it could be off a bound" {
  options = over_rate(10.0, 1.0)
  expect estimate(steady(100, 100), nominal_prolonged, 0.05, options).rate is :either(lower, higher)
    and lower.value.is_near(101.83, 0.01)
    and higher.value.is_near(3567.15, 0.01)
  expect estimate(steady(990, 100), nominal, 0.05, options).rate is :at_least(bound)
    and bound.value.is_near(9000.0 - 11.96, 0.01)
    and bound.low == bound.value

  silent = estimate(steady(0, 100), nominal_prolonged, 0.05, options)
  expect silent.gross_rate is :either_or_above(_, gross)
    and silent.rate is :either_or_above(quiet, net)
    and quiet.value == -10.0
    and net.is_near(gross - 11.96, 0.01)
}

test "a background that can't be used is refused" {
  recording = steady(5, 5)
  bad = each(over_rate(-1.0, 0.0), over_rate(1.0, F64.nan()), over_run(-1, 1.0), over_run(1, 0.0))
  expect estimate(recording, nominal, 0.1, bad) fails :bad_background
  expect estimate(recording, nominal, 0.1, over_run(990, 1.0)) fails :background_near_saturation
}

test "a known ceiling between two rates leaves the lower" {
  options = Options { max_rate: 2000.0 }
  expect estimate(steady(100, 100), nominal_prolonged, 0.05, options).rate is :single(rate)
    and rate.value.is_near(111.83, 0.01)
  expect estimate(steady(0, 100), nominal_prolonged, 0.05, options).rate is :single(_)
}

test "a ceiling that allows any of the lower rate's range leaves it" {
  expect estimate(steady(100, 100), nominal_prolonged, 0.05, Options { max_rate: 110.0 }).rate
      is :single(rate)
    and rate.low < 110.0 < rate.value
}

test "a ceiling that rules out both rates, or neither for sure, leaves both" {
  options = Options { max_rate: each(50.0, 3570.0, 5000.0) }
  expect estimate(steady(100, 100), nominal_prolonged, 0.05, options).rate is :either(_, _)
}

test "a ceiling drops the higher rate only if the blind time's error can't bring it under" {
  // The higher rate is 3,577, but would be 3,391 with the longest blind time.
  rough = Counter {
    ..nominal_prolonged,
    blind_time: :nominal(Stated { value: 0.001, standard_error: 2e-5 }),
  }

  recording = Recording.of_counts([10_000_000_000], 1e8)
  expect estimate(recording, rough, 0.05, Options { max_rate: 3390.0 }).rate is :single(_)
  expect estimate(recording, rough, 0.05, Options { max_rate: 3391.0 }).rate is :either(_, _)
}

test "event times need no stated blind time, and interval counts do" {
  times = sensor.watch(2000.0, 100.0, 1)
  found = estimate(Recording.of_times(times, 0, 100_000_000_000, 1e9), unknown, 0.01)
  expect found.blind_time.source == :learned(0) and found.averaging == :precise
  expect found.rate is :single(rate) and rate.low <= 2000.0 <= rate.high
  expect estimate(steady(5, 5), unknown, 0.01) fails :blind_time_unknown
}

test "a quiet past doesn't hide that the counter is saturated now" {
  seconds = each(1, 5, 100, 777)
  counts = List.filled(5000, 20) + List.filled(seconds, 990)
  found = estimate(Recording.of_counts(counts, 1.0), nominal, 0.05)
  expect found.rate is :at_least(_) and found.averaging == :rate_changed
  expect seconds * 7 / 8 <= found.window.length <= seconds
}

test "a source that was taken away doesn't lend its counts to the present" {
  counts = List.filled(100, 500) + List.filled(10, 2)
  found = estimate(Recording.of_counts(counts, 1.0), nominal, 0.05)
  expect found.averaging == :rate_changed
  expect found.window == Window { length: 10, count: 20, seconds: 10.0 }
}

test "a busy counter that falls silent may be jammed" {
  times = prolonged_sensor.watch(200.0, 20.0, 1)
  recording = Recording.of_times(times, 0, 25_000_000_000, 1e9)
  found = estimate(recording, Counter { blindness: :prolonged }, 0.05)
  expect found.averaging == :rate_changed and found.window.count == 0
  expect found.rate is :either_or_above(_, jammed) and jammed > 8000.0
}

test "rounding isn't taken for a change" {
  counter = Counter { blindness: :fixed, blind_time: :nominal(exactly(0.0)) }
  recording = each(
    Recording.of_counts(List.filled(90, 100_000_000_000_000_003), 0.1),
    Recording.of_intervals([
      Interval { count: 1, seconds: 1e-30 },
      Interval { count: 9, seconds: 1.0 },
    ]),
  )
  expect estimate(recording, counter, 1e-12).window.length == recording.length()
}

test "stopping right after an event isn't taken for a burst" {
  detector = Detector { ..sensor, ticks_per_second: 1e12 }
  times = detector.watch(10.0, 300.0, 1)
  recording = Recording.of_times(times, 0, times[times.size - 1] + 1, 1e12)
  expect estimate(recording, nominal, 0.05).averaging == :precise
}

test "whole seconds written in milliseconds aren't taken for bursts and lulls" {
  times = List.filled_by(10_000, at => at / 200 * 1000)
  found = estimate(Recording.of_times(times, 0, each(49_001, 50_000), 1000.0), nominal, 0.05)
  expect found.averaging == :precise and found.window.observed_rate() == 200.0
}

test "a short recording says how long would do" {
  options = each(Options {}, over_rate(1.0, 0.01))
  found = estimate(steady(2, 10), nominal, 0.05, options)
  :needs_seconds(needed) = found.averaging else panic("expected a forecast")
  seconds = needed.ceil().to_int() else panic("expected a finite forecast")
  expect found.window.count == 20
  expect estimate(steady(2, seconds), nominal, 0.05, options).averaging == :precise
  expect estimate(steady(2, seconds - 1), nominal, 0.05, options).averaging is :needs_seconds(_)
}

test "a blind time that's rough for want of events doesn't put precision out of reach" {
  times = sensor.watch(2.0, 15.0, 1)
  recording = Recording.of_times(times, 0, 15_000_000_000, 1e9)
  found = estimate(recording, unknown, 0.01)
  expect found.blind_time.source == :bounded
  expect found.averaging is :needs_seconds(needed) and 15_000.0 < needed < 40_000.0
}

test "silence gives nothing to forecast from" {
  expect estimate(steady(0, 10), nominal, 0.05).averaging == :out_of_reach
}

expect "{Problem.time_out_of_order(2)}" == "event 2 is earlier than the one before it"
