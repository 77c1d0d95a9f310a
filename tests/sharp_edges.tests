// Lulls, changes of rate and a coarse clock don't make a sound counter look flawed.

import deadtime { Blindness, Counter, Recording, estimate }
import random
import ./helpers/detector { Detector, sensor }

// A source that's on for some seconds of every period, and then dim.
data Flicker { rate: F64, on: F64 = 1.0, period: F64 = 1.0, dim_rate: F64 = 0.0, seconds: F64 }

fn Flicker.times(self, detector: Detector, seed: Int) -> List<Int> {
  var times = List<Int>(), start = 0.0, draws = random.new(u64(seed))
  while start < @seconds {
    for (rate, from, seconds) in [(@rate, start, @on), (@dim_rate, start + @on, @period - @on)] {
      if rate == 0.0 { continue }

      // It's off for a blind time as it changes, so that no gap is shorter than that.
      seen = detector.watch(rate, seconds - detector.blind_seconds, draws.below(1 << 60))
      times.extend(seen.map(time => time + detector.tick_at(from)))
    }

    start += @period
  }

  times
}

fn looks_sharp(times: [Int], ticks_per_second: F64, blindness: Blindness) -> Bool {
  recording = Recording.of_times(times, 0, times[times.size - 1] + 1, ticks_per_second)
  found = estimate(recording, Counter { blindness }, 0.5) catch :echoing(_) { return false }
  found.blind_time.source is :learned(_) | :bounded
}

test "a sharp edge looks otherwise in under one recording in 1,000" {
  set_time_limit(120s)
  source = each(
    Flicker { rate: 1000.0, seconds: 2.0 },
    Flicker { rate: 40.0, seconds: 10.0 },
    Flicker { rate: 2000.0, on: 0.5, period: 50.0, dim_rate: 2.0, seconds: 100.0 },
    Flicker { rate: 300.0, on: 0.2, period: 10.0, seconds: 200.0 },
    Flicker { rate: 1000.0, on: 0.01, period: 0.1, seconds: 10.0 },
    Flicker { rate: 20.0, on: 0.5, period: 1.0, seconds: 60.0 },
    Flicker { rate: 2.0, on: 0.5, period: 1.0, dim_rate: 0.2, seconds: 2000.0 },
  )
  var runs = 0, flawed = 0
  for blindness in Blindness.all {
    detector = Detector { ..sensor, prolongs: blindness is :prolonged }
    for seed in 0..90 {
      times = source.times(detector, seed)
      for step in [1, 1000, 95_000, 260_000, 1_100_000, 3_000_000] {
        runs += 1
        if not looks_sharp(times.map(time => time / step * step), 1e9, blindness) { flawed += 1 }
      }
    }
  }

  expect flawed * 1000 < runs
}

test "bursts between lulls of any length aren't echoes" {
  var times = List<Int>(), rng = random.new(1)
  for burst in 0..200 {
    start = sensor.tick_at(10.0 * F64(burst) + 5.0 * rng.float())
    times.extend(sensor.watch(1000.0, 0.01, burst).map(time => start + time))
  }

  expect looks_sharp(times, 1e9, :fixed)
}
