// Periods of simulated sources.

import deadtime { Options, Recording, estimate, periods }
import math { tau }
import ./helpers/checks { are_often_true, echo_figure, match_chance }
import ./helpers/detector { Detector, Phase, sensor, turnstile }
import ./helpers/flaws { Echo }
import ./helpers/sources { Source }

const second = 1_000_000_000
const steady = Source { phases: [Phase { rate: 1000.0, seconds: 60.0 }], learns: true }

fn every_second_until(last: Size) -> List<Int> { List.filled_by(last + 1, at => at * second) }

test "the seconds of a steady source hold its rate 95 times in 100, and aren't needlessly wide" {
  set_time_limit(120s)
  var held = List<Bool>()
  for seed in 0..40 {
    recording = steady.record(seed)
    found = periods(recording, steady.counter(), every_second_until(60))
    expect found.periods.size == 60 and found.periods.all(each => each.rate is :single(_))
    expect found.periods.sum(each => each.window.count) == recording.count()
    expect found.blind_time == estimate(recording, steady.counter(), 0.05).blind_time
    held.extend(found.periods.map(each => steady.is_held_by_period(each)))
  }

  expect match_chance(held)
}

test "echoes are refused with an estimate's figure, even if they're in no period" {
  times = steady.detector.follow(steady.phases, 1)
  echoed = Echo { chance: 0.01, soonest: 50_000, latest: 50_000 }.add_to(times, 60 * second, 1)
  recording = Recording.of_times(echoed, 0, 60 * second, 1e9)
  figure = echo_figure(recording, steady.counter())
  boundaries: List<Int> = each(every_second_until(60), [0, 1])
  expect periods(recording, steady.counter(), boundaries) fails :echoing(seconds)
    and seconds == figure
}

test "a turnstile's shifts hold their means, though a rush falls inside two of them" {
  set_time_limit(120s)
  hours = [(0.0, 6.0), (0.05, 3.0), (1.0, 1.0), (0.05, 7.0), (1.0, 1.0), (0.05, 4.0), (0.0, 2.0)]
  day = Source {
    phases: hours.map(((rate, length)) => Phase { rate, seconds: 3600.0 * length }),
    detector: turnstile,
    interval: 60.0,
  }

  days = List.filled_by(200, seed => periods(day.record(seed), day.counter(), [0, 480, 960, 1440]))
  for shift in 0..3 {
    expect days.all(each => each.periods[shift].rate is :single(rate) and rate.is_within(0.2))
    expect are_often_true(days.map(each => day.is_held_by_period(each.periods[shift])))
  }
}

// It switches between two rates, and each lasts for these seconds.
fn switching(one: F64, other: F64, seconds: F64, phases: Size) -> Source {
  Source {
    phases: List.filled_by(phases, at => Phase {
      rate: if at % 2 == 0 { one } else { other },
      seconds,
    }),
  }
}

test "a source that switches on the boundaries, or near them, has one rate that holds in each" {
  set_time_limit(120s)
  (low, high, prolongs) = each((0.0, 1000.0, false), (250.0, 5000.0, false), (50.0, 400.0, true))
  detector = Detector { ..sensor, prolongs }
  source = Source { ..switching(low, high, each(4.0, 4.003), 10), detector }
  boundaries = List.filled_by(11, at => 4 * at * second)
  found = List.filled_by(15, seed => source.record(seed)).flat_map(recording => {
    periods(recording, source.counter(), boundaries, Options { max_rate: 900.0 }).periods
  })

  expect found.all(each => each.rate is :single(_))
  expect are_often_true(found.map(each => source.is_held_by_period(each)))
}

test "half a second's jam makes a lower bound of its own minute alone" {
  set_time_limit(120s)
  calm = Phase { rate: 250.0, seconds: each(60.0, 80.0) }
  source = Source {
    phases: [calm, Phase { rate: 1e5, seconds: 0.5 }, Phase { ..calm, seconds: 120.0 }],
  }

  boundaries = List.filled_by(4, at => 60 * at * second)
  found = periods(source.record(each(0..10)), source.counter(), boundaries).periods
  expect found.map(each => each.rate is :at_least(_)) == [false, true, false]
  expect source.is_held_by_period(found[1])
}

test "periods hold their means over swings that are seldom or only roughly cut" {
  set_time_limit(120s)
  (depth, cycle) = each((0.2, 1.0), (0.4, 0.3), (0.8, 1.0))
  source = Source {
    phases: List.filled_by(1200, at => {
      Phase { rate: 1000.0 * (1.0 + depth * (tau * F64(at) / 20.0 / cycle).sin()), seconds: 0.05 }
    }),
  }

  boundaries = [0, second, 20 * second, 59 * second]
  found = List
    .filled_by(25, seed => {
      periods(source.record(seed), source.counter(), boundaries).periods
    })
    .join([])
  expect found.all(each => each.rate is :single(rate) and rate.is_within(0.5))
  expect are_often_true(found.map(each => source.is_held_by_period(each)))
}

test "periods hold their means when the rate changes inside an interval" {
  set_time_limit(120s)
  source = Source { ..switching(100.0, 3000.0, 10.4, 10), interval: 1.0 }
  length = each(1, 13)
  boundaries = List.filled_by(104 / length + 1, at => at * length)
  found = List
    .filled_by(15, seed => {
      periods(source.record(seed), source.counter(), boundaries).periods
    })
    .join([])
  expect found.all(each => each.rate is :single(_))
  expect are_often_true(found.map(each => source.is_held_by_period(each)))
}
