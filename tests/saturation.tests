// Near saturation the answer is a lower bound, however little is known of the blind time.

import deadtime { Blindness, Counter, KnownBlindTime, Options, Recording, Stated, estimate }
import ./helpers/counters { fixed, unknown }
import ./helpers/detector { Detector, sensor }

test "a clock that rounds the blind time down doesn't hide saturation" {
  // The counter is blind for 92% of the time, and for 3.9 ticks after each event.
  detector = Detector { ..sensor, ticks_per_second: 3900.0 }
  recording = Recording.of_times(detector.watch(12_000.0, 5.0, 1), 0, 19_500, 3900.0)
  found = estimate(recording, unknown, 0.05)
  expect found.rate is :at_least(bound) and bound.value <= 12_000.0
}

test "a saturated counter gives a lower bound on any clock, whatever is said of its blind time" {
  (blindness, rate) = each((Blindness.fixed, 11_000.0), (Blindness.prolonged, 1000.0))
  too_short = Stated { value: 0.0009, standard_error: 0.00006 }
  blind_time = each(KnownBlindTime.unknown, :nominal(too_short), :calibrated(too_short))
  for ticks in 250..12_000 by 235 {
    ticks_per_second = F64(ticks)
    detector = Detector { ..sensor, prolongs: blindness is :prolonged, ticks_per_second }

    recording = Recording.of_times(detector.watch(rate, 3.0, ticks), 0, 3 * ticks, ticks_per_second)
    expect estimate(recording, Counter { blindness, blind_time }, 0.05).rate is :at_least(_)
  }
}

test "a counter that's steadily saturated gives a lower bound, however loose the precision" {
  (blindness, rate) = each((Blindness.fixed, 12_000.0), (Blindness.prolonged, 1000.0))
  confidence = each(0.5, 0.95)
  counter = Counter { ..fixed, blindness }
  detector = Detector { ..sensor, prolongs: blindness is :prolonged }
  for seed in 0..50 {
    recording = Recording.of_times(detector.watch(rate, 3.0, seed), 0, 3_000_000_000, 1e9)
    expect estimate(recording, counter, 0.9, Options { confidence }).rate is :at_least(_)
  }
}
