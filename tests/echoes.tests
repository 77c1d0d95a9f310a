// A counter that logs too many of its events twice is refused, since its count is spoiled.

import deadtime { Blindness, Counter, Estimate, KnownBlindTime, Recording, Stated, estimate }
import ./detector { Detector }
import ./flaws { Echo, jittered }

const tube = Detector { blind_seconds: 0.001, prolongs: false }
const millisecond = Stated { value: 0.001, standard_error: 1e-6 }
const minute = 60_000_000_000
const bounce = Echo { chance: 0.01, soonest: 50_000, latest: 50_000 }

// A minute at a true 1,000 a second, in nanoseconds.
fn logged(echo: Echo, seed: Int) -> List<Int> {
  echo.add_to(tube.watch(1000.0, 60.0, seed), minute, seed)
}

fn read_minute(times: [Int], blind_time: KnownBlindTime = :unknown) -> Estimate {
  recording = Recording.of_times(times, 0, minute, 1e9)
  estimate(recording, Counter { blindness: :fixed, blind_time }, 0.05)
}

test "an echo after one event in 100 is refused, and doesn't halve the rate" {
  expect read_minute(logged(bounce, 1), each(KnownBlindTime.unknown, :nominal(millisecond))) fails _
}

type Percent = Int where 5 <= it <= 100
type Repeats = Int where 1 <= it <= 3
type Delay = Int where 0 <= it <= 80_000
type Rate = Int where 200 <= it <= 2000
type Jitter = Int where 0 <= it <= 20_000
type Step = Int where 1 <= it <= 100_000

test "too many echoes never give a rate, whatever their pattern, the counter or its clock" (
  percent: Percent,
  repeats: Repeats,
  delays: (Delay, Delay),
  rate: Rate,
  blindness: Blindness,
  jitter: Jitter,
  step: Step,
  is_nominal: Bool,
  seed: u16,
) {
  (soonest, latest) = (min(delays.0, delays.1), max(delays.0, delays.1))
  echo = Echo { chance: F64(percent) / 100.0, soonest, latest, repeats }
  end = minute / 6
  seen = Detector { ..tube, prolongs: blindness is :prolonged }.watch(F64(rate), 10.0, seed)
  times = jittered(echo.add_to(seen, end, seed), F64(jitter), end, seed)
  recording = Recording.of_times(times.map(time => time / step * step), 0, end, 1e9)
  counter = Counter {
    blindness,
    blind_time: if is_nominal { :nominal(millisecond) } else { :unknown },
  }

  expect estimate(recording, counter, 0.05) fails _
}
