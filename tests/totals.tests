// The total of a history, on recordings with no luck in them.

import deadtime { Counter, Options, Recording, Stated, Uncertain, history }
import ./helpers/checks { range_of }
import ./helpers/counters { exactly, fixed, never_blind, prolonged, runs_of }

fn reaches(range: Uncertain, least: F64, most: F64) -> Bool {
  least <= range.value - range.low <= most and least <= range.high - range.value <= most
}

test "each side of a change is corrected at its own rate" {
  // In one piece, it would come to 5,600.
  found = history(runs_of([(10, 200), (4, 500)]), fixed, 0.05)
  expect found.stretches.size == 2 and found.total == found.gross_total

  // The two have standard errors of 55.9 and 89.4, which make 105.5.
  total = range_of(found.total)
  expect total.value == 6500.0 and reaches(total, 200.0, 225.0)
}

test "a jam makes the total a lower bound, and is counted at its own" {
  expect history(runs_of([(10, 200), (5, 950), (4, 500)]), fixed, 0.05).total is :at_least(bound)
    and bound.value.is_near(51_500.0, 1e-6)
    and 51_250.0 < bound.low < 51_300.0
}

test "two rates make it a lower bound too, unless a ceiling rules out every higher one" {
  // The lower rates are 111.83 and 489.4, and the higher ones 3,577 and 1,781.
  recording = runs_of([(100, 100), (100, 300)])
  expect history(recording, prolonged, 0.05, Options { max_rate: each(2000.0, 9000.0) }).total
      is :at_least(bound)
    and bound.value.is_near(60_123.0, 1.0)
    and bound.low < bound.value
  total = history(recording, prolonged, 0.05, Options { max_rate: 1000.0 }).total
  expect range_of(total).value.is_near(60_123.0, 1.0)
}

test "so does one short stretch with two rates, in a run that's long enough to have one" {
  options = Options { max_rate: 3550.0 }
  recording = runs_of([(1000, 100)])
  expect history(recording, prolonged, 0.001, options).total is :about(_)
  found = history(recording, prolonged, 0.05, options)
  expect found.stretches[0].rate is :either(_, _) and found.total is :at_least(_)
}

test "a single stretch's total is its rate times its seconds" {
  found = history(runs_of([(3, 200)]), fixed, 0.05)
  total = range_of(found.total)
  expect total.value == 750.0 and total.low.floor() == 690.0 and total.high.ceil() == 813.0
  expect found.stretches[0].rate is :single(rate)
    and total.low.is_near(3.0 * rate.low, 1e-9)
    and total.high.is_near(3.0 * rate.high, 1e-9)
}

test "many stretches don't shrink the blind time's error" {
  rough = Counter {
    ..fixed,
    blind_time: :calibrated(Stated { value: 0.001, standard_error: 1e-5 }),
  }

  total = range_of(history(runs_of([(600, 500)]), rough, each(0.001, 0.05, 0.5)).total)
  expect total.value == 600_000.0 and reaches(total, 0.019 * 600_000.0, 0.03 * 600_000.0)

  // Nor do many changes. Half of this is at a true 1,000 a second, and half at 250.
  runs = List.filled_by(60, at => (Size(10), if at % 2 == 0 { 500 } else { 200 }))
  varied = range_of(history(runs_of(runs), rough, 0.05).total)
  expect varied.value == 375_000.0 and reaches(varied, 7500.0, 8500.0)
}

test "many stretches don't shrink the background's error" {
  options = Options { background: :rate(Stated { value: 100.0, standard_error: 5.0 }) }
  found = history(runs_of([(600, 500)]), fixed, 0.05, options)
  expect range_of(found.gross_total).value == 600_000.0
  total = range_of(found.total)
  expect total.value == 540_000.0 and reaches(total, 5800.0, 8500.0)
}

test "a bound loses the most that the background could be" {
  options = Options { background: :rate(Stated { value: 100.0, standard_error: 5.0 }) }
  found = history(runs_of([(10, 950)]), fixed, 0.05, options)
  expect found.gross_total is :at_least(gross) and gross.low.is_near(90_000.0, 1e-6)
  expect found.total is :at_least(net) and net.low.is_near(88_902.0, 0.1) and net.value == net.low
}

test "the total may be negative after the background, but is never under the count before it" {
  options = Options { background: :rate(exactly(5.0)) }

  // As floats, 1 / 49 * 49 is under 1.
  found = history(Recording.of_counts([1], 49.0), never_blind, 0.05, options)
  expect range_of(found.gross_total).value == 1.0 and range_of(found.total).value == -244.0
}

test "before the background, the range never reaches below 0" {
  // A brief rush, just short of saturation, leaves much in doubt.
  recording = Recording.of_counts(List.filled(50, 0) + [22] + List.filled(50, 0), 0.025)
  total = range_of(history(recording, fixed, 0.05).gross_total)
  expect 0.0 <= total.low < total.value
}
