// Events on only a few ticks have a common divisor by chance. If that's taken for the clock's step,
// it spreads a flash over minutes.

import deadtime { Recording, Total, estimate, history, periods }
import random
import ./helpers/checks { are_often_true }
import ./helpers/counters { calibrated, fixed }
import ./helpers/detector { Detector, sensor }
import ./helpers/sources { drawn_between }

// Ten minutes on a clock of whole seconds, with a flash at 100.
fn flash_and(dark_counts: [Int]) -> Recording {
  Recording.of_times((List.filled(950, 100) + dark_counts).sorted(), 0, 600, 1.0)
}

test "a dark count doesn't hide a flash from the total" {
  dark_counts: List<Int> = each([], [400], [0], [200, 300, 400, 500])
  expect history(flash_and(dark_counts), fixed, 0.05).total is :at_least(bound)
    and bound.low.is_near(9000.0, 10.0)
}

test "nor from its minute, and the empty minutes keep their rates" {
  [before, flash, after] =
    periods(flash_and([400]), fixed, [0, 60, 120, 180]).periods else panic("expected three")
  expect flash.rate is :at_least(bound) and bound.low.is_near(150.0, 0.5)
  for empty in [before, after] {
    expect empty.rate is :single(rate) and rate.value == 0.0 and rate.high.is_near(0.06, 0.005)
  }
}

test "nor does a second flash, a flash that's soon after it, or writing the times in finer ticks" {
  others = each(List.filled(950, 400), List.filled(950, 102) + [400])
  expect history(flash_and(others), fixed, 0.05).total is :at_least(bound)
    and bound.low.is_near(18_000.0, 10.0)

  in_milliseconds = Recording.of_times(List.filled(950, 100_000) + [400_000], 0, 600_000, 1000.0)
  expect history(in_milliseconds, fixed, 0.05).total is :at_least(_)
}

test "four events on a tick are enough for a flash, which is cut at its own tick" {
  slow = calibrated(0.25)
  recording = Recording.of_times([100, 100, 100, 100, 400], 0, 6000, 1.0)
  expect history(recording, slow, 0.05).stretches is [_, flash, _]
    and (flash.start, flash.end) == (100, 101)
    and flash.rate is :at_least(_)
}

test "two busy seconds in a row are steps of the clock, wherever the recording starts" {
  times = List.filled(500, 3000) + List.filled(500, 4000)
  found = estimate(Recording.of_times(times, each(0, 2300, 3000), 5000, 1000.0), fixed, 0.1)
  expect found.rate is :single(rate) and rate.value == 1000.0
}

test "a flash among a few steps of an even clock isn't refused as uneven" {
  ticks = [(0, 1), (1, 12), (4, 1), (5, 1), (6, 1), (7, 1), (8, 5), (9, 1), (10, 1)]
  times = ticks.flat_map(((step, count)) => List.filled(Size(count), 128 * step))
  expect history(Recording.of_times(times, 0, 1281, 1000.0), fixed, 0.05).total is :at_least(_)
}

test "a beacon that flashes in step with the clock is taken for a slower clock" {
  times = List.filled_by(60 * 950, at => at / 950 * 10)
  expect history(Recording.of_times(times, 0, 600, 1.0), fixed, 0.05).total is :about(_)
}

fn low_of(total: Total) -> F64 {
  match total {
    :about(range) => range.low
    :at_least(bound) => bound.low
  }
}

test "a few flashes and dark counts give the same total from their times as from their counts" {
  set_time_limit(120s)
  var rng = random.new(1), agreements = List<Bool>()
  for _ in 0..2000 {
    // A flash is anything from a slight rise to a jam.
    var counts = List.filled(Size(rng.between(100, 1000)), 0)
    for _ in 0..rng.between(1, 3) { counts[rng.below(counts.size)] = rng.between(50, 990) }
    for _ in 0..rng.below(5) { counts[rng.below(counts.size)] += 1 }

    times = List.filled_by(counts.size, at => List.filled(Size(counts[at]), at)).join([])
    timed = history(Recording.of_times(times, 0, counts.size, 1.0), fixed, 0.05).total
    counted = history(Recording.of_counts(counts, 1.0), fixed, 0.05).total
    agreements.push(
      (timed is :at_least(_)) == (counted is :at_least(_))
        and low_of(timed).is_near(low_of(counted), 0.02 * low_of(counted))
    )
  }

  // Flashes that happen to be evenly spaced are a beacon, which can't be told from a slow clock.
  expect are_often_true(agreements, 0.997)
}

test "a few steps of a steady source on a coarse clock give the same total as their counts too" {
  var rng = random.new(2), agreements = List<Bool>()
  for seed in 0..2000 {
    (rate, seconds) = (drawn_between(3.0, 3000.0, edit rng), rng.between(2, 20))
    stamps = Detector { ..sensor, ticks_per_second: 1.0 }.watch(rate, F64(seconds), seed)
    counts = List.filled_by(Size(seconds), at => stamps.count(stamp => stamp == at))
    if counts[0] == 0 or counts[1] == 0 { continue }

    recording = Recording.of_times(stamps.map(stamp => 1000 * stamp), 0, 1000 * seconds, 1000.0)
    timed = history(recording, fixed, 0.05).total
    counted = history(Recording.of_counts(counts, 1.0), fixed, 0.05).total
    agreements.push(timed is :about(_) and low_of(timed).is_near(low_of(counted), 1e-6))
  }

  expect agreements.all(each => each)
}
