// Answers to their last digit, at places where a slight slip in the arithmetic would pass the tests
// of a whole kind of input.

import deadtime {
  Answer, Counter, Interval, Recording, Stated, Uncertain, estimate, history, periods,
}
import ./helpers/checks { range_of }
import ./helpers/counters { calibrated, fixed, prolonged, runs_of }

// Sixteen counts, of 5 ms each.
const wave: List<Int> = [2, 3, 2, 3, 2, 3, 2, 3, 0, 0, 0, 0, 0, 0, 0, 0]

fn waves(times: Size) -> List<Int> { List.filled(times, wave).join([]) }

fn rounded(range: Uncertain, places: Size) -> Text {
  "{range.value.to_fixed(places)}, from {range.low.to_fixed(places)} to {range.high.to_fixed(places)}"
}

fn describe(answer: Answer) -> Text {
  match answer {
    :single(only) => rounded(only, 1)
    :either(lower, higher) => "{rounded(lower, 1)}, or {rounded(higher, 1)}"
    :either_or_above(lower, bound) => "{rounded(lower, 1)}, or over {bound.to_fixed(1)}"
    :at_least(bound) => "at least {bound.value.to_fixed(1)}, from {bound.low.to_fixed(1)}"
  }
}

// The rate of one period, from the recording's start to `end`.
fn rate_until(end: Int, recording: Recording, counter: Counter = fixed) -> Answer {
  periods(recording, counter, [0, end]).periods[0].rate
}

test "a total that's a lower bound has a low that allows for a lucky count" {
  expect history(Recording.of_counts([2], 0.002), fixed, 0.05).total is :at_least(bound)
    and bound.value == 2.0
    and bound.low.to_fixed(3) == "0.484"
}

test "a stretch has to be long enough at the rate of its whole run, and not only at its own" {
  expect estimate(runs_of([(8, 206)]), fixed, 0.05).averaging == :precise
  found = history(runs_of([(8, 206), (28, 198)]), fixed, 0.05).stretches
  expect found.map(each => each.end) == [9, 18, 27, 36]
  expect not found.any(each => each.starts_with_change)
}

test "the bound on a period's higher rate goes by the low end of one part's higher rate" {
  recording = runs_of([(100, 100), (100, 300)])
  expect describe(rate_until(200, recording, prolonged))
    == "300.6, from 297.0 to 304.3, or over 934.8"
  expect periods(recording, prolonged, [100, 200]).periods[0].rate is :either(_, higher)
    and higher.low.to_fixed(1) == "1764.9"
}

test "three events of a jam count at its bound in a period's high end, and six make it a bound" {
  calm = List.filled(10, Interval { count: 200, seconds: 1.0 })
  recording = Recording.of_intervals(calm + List.filled(400, Interval { count: 3, seconds: 0.003 }))
  expect describe(rate_until(11, recording)) == "250.2, from 239.0 to 263.9"
  expect rate_until(12, recording) is :at_least(_)
}

test "waves that hide little raise only the high end of a period and of the total" {
  counter = calibrated(20e-6)
  in_waves = Recording.of_counts(waves(750), 0.005)
  expect describe(rate_until(12_000, in_waves, counter)) == "251.3, from 247.3 to 257.0"
  expect rounded(range_of(history(in_waves, counter, 0.05).total), 0)
    == "15075, from 14835 to 15421"

  as_one = Recording.of_counts([15_000], 60.0)
  expect describe(rate_until(1, as_one, counter)) == "251.3, from 247.3 to 255.3"
  expect rounded(range_of(history(as_one, counter, 0.05).total), 0) == "15075, from 14835 to 15319"
}

test "on a prolonged counter, they leave the higher rate anywhere above the lower" {
  counter = Counter { ..calibrated(20e-6), blindness: :prolonged }
  expect rate_until(12_000, Recording.of_counts(waves(750), 0.005), counter)
      is :either_or_above(lower, bound)
    and lower.value.to_fixed(1) == "251.3"
    and bound == lower.value
  expect rate_until(1, Recording.of_counts([15_000], 60.0), counter) is :either(_, _)
}

test "a period that's too short to show waves goes by the rest of its run" {
  expect describe(rate_until(16, Recording.of_counts(wave, 0.005))) == "333.3, from 200.3 to 756.1"
  expect describe(rate_until(16, Recording.of_counts(waves(750), 0.005)))
    == "at least 333.3, from 200.3"
}

test "a run that's too short to show waves goes by its neighbors" {
  counts = waves(2) + List.filled(400, 0)
  expect describe(rate_until(432, Recording.of_counts(counts, 0.005))) == "27.8, from 19.0 to 38.4"

  thrice = Recording.of_counts(counts + counts + counts, 0.005)
  found = periods(thrice, fixed, [0, 432, 864, 1296]).periods
  expect found.size == 3 and found.all(each => describe(each.rate) == "at least 27.8, from 19.0")
}

test "the figure for echoes is three quarters of a nominal blind time's low end, less a tick" {
  times = [400_000, 400_050, 1_700_001, 1_700_051, 3_100_000, 3_100_050]
  stated = Stated { value: 0.8, standard_error: 0.008 }
  counter = Counter { blindness: :fixed, blind_time: :nominal(stated) }
  expect estimate(Recording.of_times(times, 0, 3_600_000, 1000.0), counter, 0.05) fails :echoing(
    seconds
  ) and seconds.to_fixed(4) == "0.5872"
}

test "an uneven clock is judged by the shortest that the blind time could be" {
  times = List.filled_by(4 * 300, at => at / 4 * 100 / 3)
  rough = Stated { value: 0.008, standard_error: 0.01 }
  counter = Counter { blindness: :fixed, blind_time: :calibrated(rough) }
  expect estimate(Recording.of_times(times, 0, 10_000, 1000.0), counter, 0.05) fails :uneven_clock
}
