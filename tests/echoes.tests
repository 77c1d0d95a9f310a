// A counter that logs too many of its events twice is refused, since its count is spoiled.

import deadtime { Counter, Estimate, KnownBlindTime, Recording, Stated, estimate }
import ./detector { Detector }
import ./flaws { Echo }

const tube = Detector { blind_seconds: 0.001, prolongs: false }
const millisecond = Stated { value: 0.001, standard_error: 1e-6 }
const minute = 60_000_000_000
const bounce = Echo { chance: 0.01, soonest: 50_000, latest: 50_000 }

// A minute at a true 1,000 a second, in nanoseconds.
fn logged(echo: Echo, seed: Int) -> List<Int> {
  echo.add_to(tube.watch(1000.0, 60.0, seed), minute, seed)
}

fn read_minute(times: [Int], blind_time: KnownBlindTime = :unknown) -> Estimate {
  recording = Recording.of_times(times, 0, minute, 1e9)
  estimate(recording, Counter { blindness: :fixed, blind_time }, 0.05)
}

test "an echo after one event in 100 is refused, and doesn't halve the rate" {
  expect read_minute(logged(bounce, 1), each(KnownBlindTime.unknown, :nominal(millisecond))) fails _
}
