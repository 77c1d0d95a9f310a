// Events that come in waves, each too small to be a change, are undercounted if they're corrected
// at their mean reading. A period or a total then has to allow for that, or be a lower bound.

import deadtime { Interval, Period, Recording, estimate, history, periods }
import random
import ./helpers/checks { allows, allows_total, are_often_true }
import ./helpers/counters { calibrated, fixed }
import ./helpers/detector { Detector, Phase, prolonged_sensor, sensor, turnstile_in_ms }
import ./helpers/flaws { Echo }
import ./helpers/sources { Source, drawn_between }

fn traffic_light(minutes: Size) -> List<Phase> {
  List.filled(minutes, [Phase { rate: 1.0, seconds: 20.0 }, Phase { rate: 0.0, seconds: 40.0 }])
    .flat_map(minute => copy minute[..])
}

// The recording in this many equal periods.
fn divided(source: Source, recording: Recording, parts: Size) -> List<Period> {
  boundaries = List.filled_by(parts + 1, at => recording.length() * at / parts)
  periods(recording, source.counter(), boundaries).periods
}

test "the hours and the total of a turnstile behind a traffic light hold" {
  source = Source {
    phases: traffic_light(180),
    detector: turnstile_in_ms,
    interval: each(none, 2.0),
  }

  for seed in 0..100 {
    recording = source.record(seed)
    expect divided(source, recording, 3).all(hour => allows(hour.rate, 1.0 / 3.0))
    expect allows_total(history(recording, source.counter(), 0.05).total, 3600.0)
  }
}

test "so do counts that switch every eight intervals" {
  counts = List.filled_by(12_000, at => if at % 16 < 8 { 2 + at % 2 } else { 0 })
  recording = Recording.of_counts(counts, 0.005)
  expect allows(periods(recording, fixed, [0, 12_000]).periods[0].rate, 500.0)
  expect allows_total(history(recording, fixed, 0.05).total, 30_000.0)
}

test "as many people at a steady rate keep one rate for each hour, and a total with a range" {
  phases: List<Phase> = [Phase { rate: 1.0 / 3.0, seconds: 10_800.0 }]
  source = Source { phases, detector: turnstile_in_ms, interval: each(none, 2.0) }
  hours = List
    .filled_by(200, seed => {
      recording = source.record(seed)
      expect history(recording, source.counter(), 0.05).total is :about(_)
      divided(source, recording, 3)
    })
    .join([])

  // The range is from about 0.312 to 0.355.
  expect hours.all(hour => hour.rate is :single(_))
  expect are_often_true(hours.map(hour => allows(hour.rate, 1.0 / 3.0)))
  expect are_often_true(hours.map(hour => hour.rate is :single(rate) and rate.is_within(0.07)))
}

// Waves of 6 to 25 events each, which last 15 blind times or more, with lulls that are at least as
// long. Their crests run from a light load to a jam, and they come regularly or at random.
fn drawn_waves(edit rng: random.Rng) -> Source {
  crest = drawn_between(100.0, 30_000.0, edit rng)
  reading = crest / (1.0 + crest * 0.001)
  on = max(0.015, drawn_between(6.0, 25.0, edit rng) / reading)
  off = on * drawn_between(1.0, 10.0, edit rng)
  trough = if rng.chance(0.5) { 0.0 } else { reading / 20.0 }
  scatter = if rng.chance(0.5) { 0.0 } else { 1.0 }
  var phases = List<Phase>()
  for _ in 0..200 {
    phases.push(Phase { rate: crest, seconds: on })
    phases.push(Phase { rate: trough, seconds: off * (1.0 + scatter * (rng.float() - 0.5)) })
  }

  Source { phases, interval: if rng.chance(0.5) { none } else { on / 8.0 } }
}

test "totals and periods of any length hold, whatever plain waves the events come in" {
  set_time_limit(120s)
  parts = each(2, 10, 50)
  var rng = random.new(1), totals = List<Bool>(), held = List<Bool>()
  for seed in 0..150 {
    source = drawn_waves(edit rng)
    recording = source.record(seed)
    total = history(recording, source.counter(), 0.05).total
    totals.push(allows_total(total, source.events_by(source.seconds())))
    held.extend(divided(source, recording, parts).map(each => source.is_held_by_period(each)))
  }

  expect are_often_true(totals) and are_often_true(held)
}

test "any steady source keeps the form and the value of its count, with a range that's hardly wider" {
  set_time_limit(120s)
  var rng = random.new(2), is_narrow = List<Bool>()
  for seed in 0..600 {
    prolongs = rng.chance(0.3)
    detector = Detector { ..sensor, prolongs, varies_by: if rng.chance(0.2) { 1e-4 } else { 0.0 } }

    rate = drawn_between(1.0, if prolongs { 400.0 } else { 4000.0 }, edit rng)

    // A 512th of a second is a whole number of ticks, so no interval is cut short.
    intervals = drawn_between(4.0, 4000.0, edit rng).round()
    length = (512.0 * drawn_between(10.0, 10_000.0, edit rng) / rate / intervals).ceil() / 512.0
    (seconds, interval) = (intervals * length, if rng.chance(0.5) { none } else { length })
    source = Source { phases: [Phase { rate, seconds }], detector, interval }
    for period in divided(source, source.record(seed), 4) {
      alone = Recording.of_counts([period.window.count], period.window.seconds)
      match (period.rate, estimate(alone, source.counter(), 0.05).rate) {
        (:single(found), :single(plain))
            | (:either(found, _), :either(plain, _))
            | (:either_or_above(found, _), :either_or_above(plain, _)) => {
          expect (found.value, found.low) == (plain.value, plain.low)
          is_narrow.push(found.high - found.low < 1.1 * (plain.high - plain.low))
        }
        (found, plain) => expect found is :at_least(_) and found == plain
      }
    }
  }

  expect are_often_true(is_narrow, 0.98)
}

test "a steady hour keeps its one rate beside waves, even if the two read alike" {
  calm = Phase { rate: each(0.217, 0.333), seconds: 3600.0 }
  source = Source { phases: [calm] + traffic_light(60) + [calm], detector: turnstile_in_ms }
  found = List.filled_by(100, seed => divided(source, source.record(seed), 3))
  expect found.all(hours => hours[1].rate is :at_least(_))
  expect are_often_true(
    found.map(hours => hours[0].rate is :single(_) and hours[2].rate is :single(_))
  )
}

test "waves keep a range if the counter is so seldom blind that they hide little" {
  source = Source {
    phases: traffic_light(180),
    detector: Detector { ..turnstile_in_ms, blind_seconds: 0.002 },
  }

  hours = List.filled_by(50, seed => divided(source, source.record(seed), 3)).join([])
  expect hours.all(hour => hour.rate is :single(rate) and rate.is_within(0.08))
  expect are_often_true(hours.map(hour => allows(hour.rate, 1.0 / 3.0)))
}

test "waves past a prolonged counter's peak allow a mean between its two rates" {
  phases = List.filled_by(2000, at => Phase { rate: 3000.0 * F64(at % 2), seconds: 0.05 })
  source = Source { phases, detector: prolonged_sensor }
  expect divided(source, source.record(each(0..5)), 20).all(each => allows(each.rate, 1500.0))
}

test "echoes that a calibrated blind time leaves in the count aren't taken for waves" {
  source = Source { phases: [Phase { rate: 0.05, seconds: 36_000.0 }], detector: turnstile_in_ms }
  bounce = Echo { chance: 1.0, soonest: 50, latest: 50 }
  times = bounce.add_to(turnstile_in_ms.follow(source.phases, 1), 36_000_000, 1)
  recording = Recording.of_times(times, 0, 36_000_000, 1000.0)
  expect divided(source, recording, 10).all(hour => hour.rate is :single(_))
}

test "one interval that's plainly too full is a wave, though it's too slight for a change" {
  counter = calibrated(1.0)
  lengths = [(0, 1.0), (0, 100.0), (17, 100.0), (0, 100.0), (0, 100.0), (1, 1.0), (1, 100.0)]
  recording = Recording.of_intervals(lengths.map(((count, seconds)) => Interval { count, seconds }))
  found = history(recording, counter, 0.1)
  expect found.stretches.all(each => each.rate is :single(_)) and found.total is :at_least(_)
}

test "an estimate still takes the rate as steady, and reads low" {
  source = Source { phases: traffic_light(180), detector: turnstile_in_ms }
  expect estimate(source.record(1), source.counter(), 0.05).rate is :single(rate)
    and rate.high < 0.25
}
