// Histories of simulated sources.

import deadtime { Options, Recording, estimate, history }
import ./helpers/checks { are_often_true, changes_in, echo_figure, range_of, reach_percent }
import ./helpers/counters { exactly }
import ./helpers/detector { Phase, prolonged_sensor, tube, turnstile }
import ./helpers/flaws { Echo, jittered }
import ./helpers/sources { Source, end_seconds }

const steady = Source { phases: [Phase { rate: 1000.0, seconds: 60.0 }], learns: true }
const minute = 60_000_000_000

test "a steady source has precise stretches that hold, and no change" {
  set_time_limit(120s)
  runs = List.filled_by(100, seed => steady.history(seed))
  for found in runs {
    expect 12 <= found.stretches.size <= 19
    expect found.stretches.all(each => each.averaging is :precise)
    expect range_of(found.total).is_within(0.015)
  }

  expect runs.count(found => not changes_in(found).is_empty()) <= 1
  expect are_often_true(runs.flat_map(run => run.stretches.map(each => steady.is_held_by(each))))
  expect are_often_true(runs.map(found => steady.total_is_held_by(found)))
}

test "the precision has no part in the total" {
  seed = each(0..3)
  loose = steady.history(seed, 0.5)
  expect loose.stretches.size > 500 and loose.total == steady.history(seed).total
}

test "stretches average under half as long again as an estimate's window" {
  precision = each(0.03, 0.1, 0.5)
  source = Source { ..steady, interval: each(none, 0.01, 1.0), learns: false }
  recording = source.record(1)
  stretches = history(recording, source.counter(), precision).stretches
  window = estimate(recording, source.counter(), precision).window
  expect 60.0 / F64(stretches.size) <= 1.5 * window.seconds
}

test "a turnstile's day has six changes, and its total isn't short" {
  set_time_limit(120s)
  hours = [(0.0, 6.0), (0.05, 2.0), (1.0, 1.0), (0.05, 8.0), (1.0, 1.0), (0.05, 4.0), (0.0, 2.0)]
  day = Source {
    phases: hours.map(((rate, length)) => Phase { rate, seconds: 3600.0 * length }),
    detector: turnstile,
    interval: 60.0,
  }

  expect day.events_by(day.seconds()) == 9720.0
  runs = List.filled_by(200, seed => day.history(seed, 0.1))
  for found in runs {
    changes = changes_in(found)
    expect changes.size == 6
    for at, hour in [6.0, 8.0, 9.0, 17.0, 18.0, 22.0] {
      expect changes[at].is_near(3600.0 * hour, 180.0)
    }

    expect found.stretches is [night, .., late]
      and (end_seconds(night), late.start_seconds) == (changes[0], changes[5])
      and (night.averaging, late.averaging) == (:rate_changed, :rate_changed)
    expect range_of(found.total).is_within(0.04)
  }

  expect are_often_true(runs.map(found => day.total_is_held_by(found)))
  whole = Recording.of_counts([day.record(1).count()], 86_400.0)
  expect estimate(whole, day.counter(), 0.1).rate is :single(rate)
    and (rate.value * 86_400.0).is_near(6840.0, 250.0)
}

test "a decaying source has ever longer stretches, which hold its mean" {
  set_time_limit(120s)
  decay = Source {
    phases: List.filled_by(3600, at => {
      Phase { rate: 0.5 + 2000.0 * (-(F64(at) + 0.5) / 4.0 / 153.0).exp2(), seconds: 0.25 }
    }),
    detector: tube,
  }

  expect decay.events_by(900.0).is_near(434_431.0, 1.0)
  options = Options { background: :rate(exactly(0.5)) }
  runs = List.filled_by(8, seed => decay.history(seed, 0.05, options))
  for found in runs {
    in_third = [0.0, 300.0, 600.0].map(start => {
      found.stretches.count(each => start <= each.start_seconds < start + 300.0)
    })

    expect in_third[0] > 2 * in_third[1] > 4 * in_third[2] > 0
    expect (range_of(found.gross_total).value - range_of(found.total).value).is_near(450.0, 1e-6)
  }

  held = runs.flat_map(found => found.stretches.map(each => decay.is_held_by(each)))
  expect reach_percent(held, 90)
  expect are_often_true(runs.map(found => decay.total_is_held_by(found)))
}

test "ranges hold on a drift where nearly every stretch is beside a change" {
  set_time_limit(120s)
  ramp = Source {
    phases: List.filled_by(480, at => Phase { rate: 100.0 + 6.0 * F64(at), seconds: 0.125 }),
  }

  held = List
    .filled_by(80, seed => ramp.history(seed).stretches)
    .flat_map(stretches => stretches.map(each => ramp.is_held_by(each)))
  expect reach_percent(held, 90)
}

const calm = Phase { rate: 250.0, seconds: 300.0 }

const jammed = Source {
  phases: [calm, Phase { rate: 100_000.0, seconds: 0.5 }, Phase { ..calm, seconds: 299.5 }],
  learns: true,
}

test "half a second's jam in ten minutes has a lower bound, and so has the total" {
  found = jammed.history(each(0..4))
  expect found.stretches.filter(each => each.rate is not :single(_)) is [jam]
    and jam.rate is :at_least(_)
    and min(end_seconds(jam), 300.5) - max(jam.start_seconds, 300.0) >= 0.4
  expect found.total is :at_least(bound) and 150_000.0 < bound.low < 199_875.0
}

test "a prolonged counter falls silent there, which may be a low rate or a jam" {
  found = Source { ..jammed, detector: prolonged_sensor }.history(each(0..4))
  expect found.stretches.filter(each => each.rate is not :either(_, _)) is [jam]
    and jam.rate is :either_or_above(_, bound)
    and bound < 100_000.0
    and min(end_seconds(jam), 300.5) - max(jam.start_seconds, 300.0) >= 0.4
  expect found.total is :at_least(_)
}

test "with no jam and a ceiling, a prolonged counter has one rate, and a total that holds" {
  set_time_limit(120s)
  source = Source { phases: [calm, calm], detector: prolonged_sensor, learns: true }
  runs = List.filled_by(20, seed => source.history(seed, 0.05, Options { max_rate: 900.0 }))
  expect runs.all(found => found.stretches.all(each => each.rate is :single(_)))
  expect runs.all(found => found.total is :about(_))
  expect are_often_true(runs.map(found => source.total_is_held_by(found)))
}

test "echoes are refused, with an estimate's figure" {
  times = steady.detector.follow(steady.phases, 1)
  echoed = Echo { chance: 0.01, soonest: 50_000, latest: 50_000 }.add_to(times, minute, 1)
  recording = Recording.of_times(echoed, 0, minute, 1e9)
  figure = echo_figure(recording, steady.counter())
  expect history(recording, steady.counter(), 0.05) fails :echoing(seconds) and seconds == figure
}

test "jitter gives an estimate's blurred blind time, and a total that holds" {
  seed = each(0..5)
  times = jittered(steady.detector.follow(steady.phases, seed), 50_000.0, minute, seed)
  recording = Recording.of_times(times, 0, minute, 1e9)
  found = history(recording, steady.counter(), 0.05)
  expect found.blind_time == estimate(recording, steady.counter(), 0.05).blind_time
  expect found.blind_time.source == :blurred and steady.total_is_held_by(found)
}
