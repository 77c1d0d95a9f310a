// Every range in an estimate is at the confidence that was asked for.

import deadtime { Counter, Estimate, Interval, Options, Recording, Stated, Uncertain, estimate }
import ./helpers/counters { never_blind, unknown }

// The normal curve's limit, and the Poisson limits of ten events, are from mpmath.
table Level | confidence: F64 | sigmas: F64 | ten_low: F64 | ten_high: F64 {
  lowest    | 0.5             | 0.6744898   | 7.725887     | 13.01963
  one_sigma | 0.6827          | 1.000022    | 6.891252     | 14.26704
  usual     | 0.95            | 1.959964    | 4.795389     | 18.39036
  highest   | 0.9999          | 3.890592    | 2.017777     | 28.80744
}

fn ten_events(counter: Counter, options: Options) -> Estimate {
  estimate(Recording.of_counts([10], 1.0), counter, 0.05, options)
}

fn spans(range: Uncertain, low: F64, high: F64) -> Bool {
  range.low.is_near(low, low * 1e-6) and range.high.is_near(high, high * 1e-6)
}

test "the rate's range" {
  level = each(Level.all)
  found = ten_events(never_blind, Options { confidence: level.confidence })
  expect found.rate is :single(rate) and spans(rate, level.ten_low, level.ten_high)
}

test "a stated background's range" {
  level = each(Level.all)
  stated = Stated { value: 5.0, standard_error: 1.0 }
  found =
    ten_events(never_blind, Options { confidence: level.confidence, background: :rate(stated) })
  expect spans(found.background, 5.0 - level.sigmas, 5.0 + level.sigmas)
}

test "a counted background's range" {
  level = each(Level.all)
  run = Interval { count: 10, seconds: 4.0 }
  found =
    ten_events(never_blind, Options { confidence: level.confidence, background: :counted(run) })
  expect spans(found.background, level.ten_low / 4.0, level.ten_high / 4.0)
}

test "a stated blind time's range" {
  level = each(Level.all)
  stated = Stated { value: 1e-3, standard_error: 1e-4 }
  counter = Counter { blindness: :fixed, blind_time: each(:nominal(stated), :calibrated(stated)) }
  found = ten_events(counter, Options { confidence: level.confidence })
  expect spans(found.blind_time.seconds, 1e-3 - level.sigmas * 1e-4, 1e-3 + level.sigmas * 1e-4)
}

test "a learned blind time's range" {
  // The gaps are 1,000 s, 1,001 s and so on, so with a tick for rounding 32 spaces span 33 s. The
  // chance that a random space is over x times the next 32 together is (1 + x) to the power -32.
  level = each(Level.all)
  times = List.filled_by(100, at => 1000 * at + at * (at - 1) / 2)
  recording = Recording.of_times(times, 0, 200_000, 1.0)
  options = Options { confidence: level.confidence }
  seconds = estimate(recording, unknown, 0.05, options).blind_time.seconds
  chance_of_shorter = (1.0 + (999.0 - seconds.low) / 33.0).powi(-32)
  expect chance_of_shorter.is_near((1.0 - level.confidence) / 2.0, 1e-9)
  expect seconds.value == 1000.0 - 33.0 / 32.0 and seconds.high == 1001.0
}

test "the averaging and the forecast" {
  // Precision of 1% takes about (sigmas / 0.01)² events, and a window can be a sixteenth too long.
  level = each(Level.all)
  seconds = (level.sigmas / 0.01).powi(2) / 10.0
  options = Options { confidence: level.confidence }
  long = estimate(Recording.of_counts(List.filled(20_000, 10), 1.0), never_blind, 0.01, options)
  expect long.averaging == :precise and seconds < long.window.seconds < seconds * 1.13
  short = estimate(Recording.of_counts([10], 1.0), never_blind, 0.01, options)
  expect short.averaging is :needs_seconds(needed) and seconds < needed <= long.window.seconds
}
