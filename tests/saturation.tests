// Near saturation the answer is a lower bound, however little is known of the blind time.

import deadtime { Counter, Recording, estimate }
import ./detector { Detector }

test "a clock that rounds the blind time down doesn't hide saturation" {
  // The counter is blind for 92% of the time, and for 3.9 ticks after each event.
  detector = Detector { blind_seconds: 0.001, prolongs: false, ticks_per_second: 3900.0 }
  recording = Recording.of_times(detector.watch(12_000.0, 5.0, 1), 0, 19_500, 3900.0)
  found = estimate(recording, Counter { blindness: :fixed }, 0.05)
  expect found.rate is :at_least(bound) and bound.value <= 12_000.0
}
