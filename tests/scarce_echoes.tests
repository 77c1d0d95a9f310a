// A nominal blind time shows echoes where events are too scarce for the gaps to show them alone.

import deadtime { Counter, Recording, Stated, estimate, history, periods }
import random
import ./helpers/checks { allows, are_often_true, echo_figure }
import ./helpers/detector { Detector, tube, turnstile_in_ms }
import ./helpers/flaws { Echo, without_echoes }
import ./helpers/sources { drawn_between }

const hour = 3_600_000
const bounce = Echo { chance: 1.0, soonest: 50, latest: 50 }

// Its blind time is stated to within 1%.
fn nominal(value: F64) -> Counter {
  Counter {
    blindness: :fixed,
    blind_time: :nominal(Stated { value, standard_error: value / 100.0 }),
  }
}

test "a bouncing turnstile is refused by all three calls, with a figure that clears it" {
  for seed in 0..200 {
    real = turnstile_in_ms.watch(0.05, 3600.0, seed)
    times = bounce.add_to(real, hour, seed)
    recording = Recording.of_times(times, 0, hour, 1000.0)
    limit = echo_figure(recording, nominal(0.8))
    expect 0.05 < limit <= 0.8 and without_echoes(times, 1000.0 * limit) == real
    expect history(recording, nominal(0.8), 0.2) fails :echoing(same) and same == limit
    expect periods(recording, nominal(0.8), [0, hour]) fails :echoing(same) and same == limit
  }
}

test "so are ten hours of a tube that echoes one event in five" {
  (seed, end) = (each(0..10), 36_000_000_000_000)
  real = tube.watch(0.5, 36_000.0, seed)
  times = Echo { chance: 0.2, soonest: 20_000, latest: 20_000 }.add_to(real, end, seed)
  expect 20e-6 < echo_figure(Recording.of_times(times, 0, end, 1e9), nominal(200e-6)) <= 200e-6
}

test "with no bounce, the blind time is as stated if that's right, and otherwise learned" {
  (blind_seconds, rate) = each((0.8, 0.05), (0.4, 0.5))
  found = List.filled_by(200, seed => {
    times = Detector { ..turnstile_in_ms, blind_seconds }.watch(rate, 3600.0, seed)
    estimate(Recording.of_times(times, 0, hour, 1000.0), nominal(0.8), 0.2)
  })

  expect found.all(each => (each.blind_time.source is :stated) == (blind_seconds == 0.8))
  expect are_often_true(found.map(each => allows(each.rate, rate)))
}

// A steady source, and the counter that watches it.
data Scarce { detector: Detector, rate: F64, seconds: F64 }

// About this many events arrive, from a millionth of one in each blind time to a half.
fn Scarce.new(blind_seconds: F64, events: F64, edit rng: random.Rng) -> Scarce {
  rate = drawn_between(1e-6, 0.5, edit rng) / blind_seconds
  ticks_per_second = drawn_between(1e5, 1e8, edit rng)
  Scarce {
    detector: Detector { blind_seconds, prolongs: rng.chance(0.5), ticks_per_second },
    rate,
    seconds: events / rate,
  }
}

fn Scarce.record(self, times: [Int]) -> Recording {
  Recording.of_times(times, 0, @detector.tick_at(@seconds) + 1, @detector.ticks_per_second)
}

test "echoes far below a nominal blind time are refused and cleared, however scarce the events" {
  set_time_limit(120s)
  var rng = random.new(1)
  for seed in 0..1000 {
    source = Scarce(0.001, drawn_between(80.0, 3000.0, edit rng), edit rng)
    repeats = rng.between(1, 4)
    latest = rng.between(0, source.detector.tick_at(0.0007) / repeats)
    soonest = if rng.chance(0.5) { latest } else { rng.between(0, latest) }
    echo = Echo { chance: drawn_between(0.5, 1.0, edit rng), soonest, latest, repeats }

    real = source.detector.watch(source.rate, source.seconds, seed)
    times = echo.add_to(real, source.detector.tick_at(source.seconds), seed)
    limit = echo_figure(source.record(times), nominal(0.001))
    expect limit <= 0.001
      and without_echoes(times, limit * source.detector.ticks_per_second) == real
  }
}

test "a nominal blind time that's just wrong is taken for echoes in under one recording in 100" {
  set_time_limit(120s)
  var rng = random.new(2), mistaken = 0
  for seed in 0..2000 {
    blind_seconds = drawn_between(1e-5, 0.002, edit rng)
    usual = Scarce(blind_seconds, drawn_between(3.0, 1000.0, edit rng), edit rng)
    busier = drawn_between(1.0, 100.0, edit rng)
    source = Scarce { ..usual, rate: usual.rate * busier, seconds: usual.seconds / busier }
    times = source.detector.watch(source.rate, source.seconds, seed)
    _ = estimate(source.record(times), nominal(0.001), 0.2) catch problem {
      if problem is :echoing(_) { mistaken += 1 }
      continue
    }
  }

  expect mistaken < 20
}

test "three bouncing events in an hour are enough" {
  times = bounce.add_to([400_000, 1_700_001, 3_100_000], hour, 1)
  expect 0.05 < echo_figure(Recording.of_times(times, 0, hour, 1000.0), nominal(0.8)) <= 0.8
}

test "a rush at a shorter blind time is learned, though every second event would fit the stated one" {
  times = Detector { ..turnstile_in_ms, blind_seconds: 0.45 }.watch(50.0, 3600.0, each(0..3))
  found = estimate(Recording.of_times(times, 0, hour, 1000.0), nominal(0.8), 0.2).blind_time
  expect found.source is :learned(_) and found.seconds.value.is_near(0.45, 0.002)
}
