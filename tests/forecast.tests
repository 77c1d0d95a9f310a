// Nobody is told that waiting won't help when it would, or to wait for what won't come.

import deadtime { Counter, Estimate, Interval, Options, Recording, Stated, estimate }
import ./helpers/counters { unknown }
import ./helpers/detector { Detector, sensor }
import ./helpers/flaws { in_frames, jittered }

const sensor_in_micros = Detector { ..sensor, ticks_per_second: 1e6 }
const rough = Stated { value: 0.001, standard_error: 0.0003 }

// A long run at a true 40 a second.
const background = Options { background: :counted(Interval { count: 38_461_538, seconds: 1e6 }) }

fn watched(rate: F64, seconds: F64, seed: Int = 1) -> Recording {
  times = sensor_in_micros.watch(rate, seconds, seed)
  Recording.of_times(times, 0, sensor_in_micros.tick_at(seconds), 1e6)
}

fn has_forecast(found: Estimate) -> Bool { found.averaging is :needs_seconds(_) }

test "more gaps will improve on a rough nominal blind time" {
  counter = Counter { blindness: :fixed, blind_time: :nominal(rough) }
  expect estimate(watched(100.0, 600.0), counter, 0.01).averaging == :precise
  expect has_forecast(estimate(watched(100.0, 0.3), counter, 0.01))
}

test "more gaps will sharpen the correction of a counted background" {
  expect estimate(watched(60.0, 600.0), unknown, 0.05, background).averaging == :precise
  expect has_forecast(estimate(watched(60.0, 1.0), unknown, 0.05, background))
}

test "one gap isn't taken for a step of the clock" {
  expect has_forecast(estimate(Recording.of_times([3000, 7101], 0, 10_000, 1000.0), unknown, 0.05))
}

test "a precision that a run reaches was never out of reach while the source showed" {
  counter = each(unknown, Counter { ..unknown, blind_time: :nominal(rough) })
  options = each(Options {}, background)
  for seed in 0..10 {
    times = sensor_in_micros.watch(100.0, 300.0, seed)
    expect estimate(watched(100.0, 300.0, seed), counter, 0.03, options).averaging == :precise
    for events in [2, 3, 4, 6, 10, 30, 100, 300, 1000] {
      so_far = Recording.of_times(times[..events], 0, times[events], 1e6)
      found = estimate(so_far, counter, 0.03, options) catch :background_near_saturation {
        continue
      }

      expect has_forecast(found) or found.window.observed_rate() < 1.2 * found.background.value
    }
  }
}

test "more gaps don't improve on a calibrated blind time, or on a clock that's too coarse" {
  calibrated = Counter { ..unknown, blind_time: :calibrated(rough) }
  expect estimate(watched(100.0, 3.0), calibrated, 0.01).averaging == :out_of_reach

  times = sensor_in_micros.watch(100.0, 3.0, 1).map(time => time / 500 * 500)
  counter = each(unknown, Counter { ..unknown, blind_time: :nominal(rough) })
  expect estimate(Recording.of_times(times, 0, 3_000_000, 1e6), counter, 0.01).averaging
    == :out_of_reach
}

// Five seconds at a true 1,000 a second, with 50 µs of jitter.
fn blurred() -> Recording {
  times = jittered(sensor_in_micros.watch(1000.0, 5.0, 1), 50.0, 5_000_000, 1)
  Recording.of_times(times, 0, 5_000_000, 1e6)
}

test "more gaps don't narrow a blur, or a clock's hidden step" {
  nanoseconds = sensor.watch(1000.0, 5.0, 1)
  frames = Recording.of_times(in_frames(nanoseconds, 7000.0, 1e6), 0, 5_000_000, 1e6)
  found = estimate(each(blurred(), frames), unknown, 0.05)
  expect found.blind_time.source == :blurred and found.averaging == :out_of_reach
}

test "blurred gaps won't improve on a nominal blind time either" {
  stated = Stated { value: 0.001, standard_error: 3e-5 }
  precision = each(0.03, 0.08)
  found = estimate(blurred(), Counter { ..unknown, blind_time: :nominal(stated) }, precision)
  expect found
    == estimate(blurred(), Counter { ..unknown, blind_time: :calibrated(stated) }, precision)
  expect has_forecast(found) == (precision == 0.08)
}

test "more events still narrow the count, when the edge is blurred" {
  // The count's own error is about a sixth of the range, and the blur is the rest.
  :single(rate) = estimate(blurred(), unknown, 0.01).rate else panic("expected one rate")
  reached = rate.uncertainty() / rate.value
  expect has_forecast(estimate(blurred(), unknown, 0.9 * reached))
  expect estimate(blurred(), unknown, 0.7 * reached).averaging == :out_of_reach
}
