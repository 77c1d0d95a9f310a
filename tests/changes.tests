// Whatever came before, the answer is about the counter as it is now.

import deadtime { Counter, Estimate, Interval, Options, Recording, Stated, Window, estimate }
import ./helpers/counters { fixed, prolonged, unknown }
import ./helpers/detector { Detector, sensor }

// Ten seconds at one count for each tenth of a second, and then some tenths at another. The most
// that `fixed` can read in a tenth is 100, and `prolonged` averages 36.8 at most.
fn step(before: Int, after: Int, tenths_after: Size) -> Recording {
  Recording.of_counts(List.filled(100, before) + List.filled(tenths_after, after), 0.1)
}

test "a busy past doesn't hide that the counter is saturated now" {
  found = estimate(step(80, 100, 5), fixed, 0.05)
  expect found.rate is :at_least(bound) and bound.value.is_near(9000.0, 1e-6)
  expect found.averaging == :rate_changed
  expect found.window == Window { length: 5, count: 500, seconds: 0.5 }
}

test "no past hides a hundred events at a fixed counter's peak" {
  tenths = each(1, 2, 5, 40)
  precision = each(0.01, 0.05, 0.3, 0.9)
  for before in 0..=100 {
    expect estimate(step(before, 100, tenths), fixed, precision).rate is :at_least(_)
  }
}

test "no past hides a hundred event times at the peak" {
  precision = each(0.05, 0.9)
  for gap in 1001..1500 by 7 {
    past = List.filled_by(3000, at => (at - 3000) * gap)
    recording =
      Recording.of_times(past + List.filled_by(100, at => at * 1000), past[0], 100_000, 1e6)
    expect estimate(recording, fixed, precision).rate is :at_least(_)
  }
}

test "no past hides 1,500 events at a prolonged counter's peak" {
  precision = each(0.01, 0.05, 0.3, 0.9)
  for before in 0..=37 {
    expect estimate(step(before, 37, 40), prolonged, precision).rate is :at_least(_)
  }
}

test "a climb to saturation ends in a lower bound" {
  tenths_at_each = each(1, 3, 20)
  counts = List.filled_by(20 * tenths_at_each + 1, at => 80 + at / tenths_at_each)
  expect estimate(Recording.of_counts(counts, 0.1), fixed, each(0.01, 0.05)).rate is :at_least(_)
}

test "a saturated past doesn't put a lower bound on a rate that has fallen" {
  found = estimate(step(100, 80, 5), fixed, 0.05)
  expect found.rate is :single(rate) and rate.value.is_near(4000.0, 1e-6)
  expect found.averaging == :rate_changed
}

fn has_changed(found: Estimate) -> Bool { found.averaging is :rate_changed }

test "a change takes six standard errors of the blinded count" {
  // In a second, 500 events from `fixed` have a standard error of 11.2, and 300 from `prolonged`
  // have 11.0. Poisson counts would have 22.4 and 17.3.
  (counter, before) = each((fixed, 50), (prolonged, 30))
  expect not has_changed(estimate(step(before, before + 6, 10), counter, 0.001))
  expect has_changed(estimate(step(before, before + 8, 10), counter, 0.001))
}

test "a count may vary as much as the shortest possible blind time allows" {
  rough = Counter {
    ..fixed,
    blind_time: :calibrated(Stated { value: 0.001, standard_error: 2e-4 }),
  }

  expect not has_changed(estimate(step(50, 58, 10), rough, 0.001))
}

test "a saturated counter's count may vary as much as at the onset of saturation" {
  recording = step(98, 99, 10)
  expect not has_changed(estimate(recording, fixed, 0.001))
  expect has_changed(estimate(recording, fixed, 0.001, Options { saturation: 0.999 }))
}

test "a window never reaches past a plain change, even where its lengths skip" {
  before = each(2, 80)
  for tenths in 30..400 {
    expect tenths * 7 / 8
      <= estimate(step(before, 100, tenths), fixed, 0.05).window.length
      <= tenths
  }
}

test "four events are a burst, and three aren't" {
  count = each(3, 4)
  recording = Recording.of_intervals([
    Interval { count: 10, seconds: 1000.0 },
    Interval { count, seconds: 0.1 },
  ])
  expect has_changed(estimate(recording, fixed, 0.05)) == (count == 4)
}

test "one long wait on a busy counter isn't a fall" {
  // At a true 1,000 a second, chance gives this wait more often than it gives six standard errors.
  recording = Recording.of_intervals([
    Interval { count: 5000, seconds: 10.0 },
    Interval { count: 0, seconds: 0.017 },
  ])
  expect not has_changed(estimate(recording, fixed, 0.05))
}

test "a last event that bounces on a busy counter isn't a change" {
  times = sensor.watch(7000.0, 3.0, each(1..6))
  last = times[times.size - 1]
  bounced = times + [last + 1000, last + 2000]
  expect estimate(Recording.of_times(bounced, 0, last + 2001, 1e9), fixed, 0.1).averaging
    == :precise
}

test "event times that turn saturated give a lower bound, with a learned blind time too" {
  detector = Detector { ..sensor, ticks_per_second: 1e6 }
  seed = each(1..6)
  busy = detector.watch(4000.0, 10.0, seed)
  surge_start = busy[busy.size - 1] + detector.tick_at(0.001)
  surge = detector.watch(50_000.0, 0.3, seed).map(time => surge_start + time)
  recording = Recording.of_times(busy + surge, 0, surge_start + detector.tick_at(0.3), 1e6)
  found = estimate(recording, each(fixed, unknown), 0.05)
  expect found.rate is :at_least(bound) and 8000.0 < bound.low < 50_000.0 and has_changed(found)
}
