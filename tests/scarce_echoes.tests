// A nominal blind time shows echoes where events are too scarce for the gaps to show them alone.

import deadtime { Counter, Recording, Stated, estimate, history, periods }
import ./coverage { allows }
import ./detector { Detector }
import ./flaws { Echo, without_echoes }
import ./sources { are_often_true }

const turnstile = Detector { blind_seconds: 0.8, prolongs: false, ticks_per_second: 1000.0 }
const hour = 3_600_000
const bounce = Echo { chance: 1.0, soonest: 50, latest: 50 }

// Its blind time is stated to within 1%.
fn nominal(value: F64) -> Counter {
  Counter {
    blindness: :fixed,
    blind_time: :nominal(Stated { value, standard_error: value / 100.0 }),
  }
}

fn echo_limit(recording: Recording, counter: Counter) -> F64 {
  _ = estimate(recording, counter, 0.2) catch :echoing(seconds) { return seconds }
  panic("expected a refusal")
}

test "a bouncing turnstile is refused by all three calls, with a figure that clears it" {
  for seed in 0..200 {
    real = turnstile.watch(0.05, 3600.0, seed)
    times = bounce.add_to(real, hour, seed)
    recording = Recording.of_times(times, 0, hour, 1000.0)
    limit = echo_limit(recording, nominal(0.8))
    expect 0.05 < limit <= 0.8 and without_echoes(times, 1000.0 * limit) == real
    expect history(recording, nominal(0.8), 0.2) fails :echoing(same) and same == limit
    expect periods(recording, nominal(0.8), [0, hour]) fails :echoing(same) and same == limit
  }
}

test "so are ten hours of a tube that echoes one event in five" {
  (seed, end) = (each(0..10), 36_000_000_000_000)
  real = Detector { blind_seconds: 200e-6, prolongs: false }.watch(0.5, 36_000.0, seed)
  times = Echo { chance: 0.2, soonest: 20_000, latest: 20_000 }.add_to(real, end, seed)
  expect 20e-6 < echo_limit(Recording.of_times(times, 0, end, 1e9), nominal(200e-6)) <= 200e-6
}

test "with no bounce, the blind time is as stated if that's right, and otherwise learned" {
  (blind_seconds, rate) = each((0.8, 0.05), (0.4, 0.5))
  found = List.filled_by(200, seed => {
    times = Detector { ..turnstile, blind_seconds }.watch(rate, 3600.0, seed)
    estimate(Recording.of_times(times, 0, hour, 1000.0), nominal(0.8), 0.2)
  })

  expect found.all(each => (each.blind_time.source is :stated) == (blind_seconds == 0.8))
  expect are_often_true(found.map(each => allows(each.rate, rate)))
}
