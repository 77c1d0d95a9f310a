// Nobody is told that waiting won't help when it would.

import deadtime { Counter, Estimate, Interval, Options, Recording, Stated, estimate }
import ./detector { Detector }

const tube = Detector { blind_seconds: 0.001, prolongs: false, ticks_per_second: 1e6 }
const rough = Stated { value: 0.001, standard_error: 0.0003 }
const unknown = Counter { blindness: :fixed }

// A long run at a true 40 a second.
const background = Options { background: :counted(Interval { count: 38_461_538, seconds: 1e6 }) }

fn watched(rate: F64, seconds: F64, seed: Int = 1) -> Recording {
  Recording.of_times(tube.watch(rate, seconds, seed), 0, tube.tick_at(seconds), 1e6)
}

fn has_forecast(found: Estimate) -> Bool { found.averaging is :needs_seconds(_) }

test "more gaps will improve on a rough nominal blind time" {
  counter = Counter { blindness: :fixed, blind_time: :nominal(rough) }
  expect estimate(watched(100.0, 600.0), counter, 0.01).averaging == :precise
  expect has_forecast(estimate(watched(100.0, 0.3), counter, 0.01))
}

test "more gaps will sharpen the correction of a counted background" {
  expect estimate(watched(60.0, 600.0), unknown, 0.05, background).averaging == :precise
  expect has_forecast(estimate(watched(60.0, 1.0), unknown, 0.05, background))
}

test "one gap isn't taken for a step of the clock" {
  expect has_forecast(estimate(Recording.of_times([3000, 7101], 0, 10_000, 1000.0), unknown, 0.05))
}
