// Events that come in waves, each too small to be a change, are undercounted if they're corrected
// at their mean reading. A period or a total then has to allow for that, or be a lower bound.

import deadtime { Period, Recording, history, periods }
import ./coverage { allows }
import ./detector { Detector, Phase }
import ./sources { Source, allows_total, are_often_true }
import ./stretches { fixed }

const turnstile = Detector { blind_seconds: 0.8, prolongs: false, ticks_per_second: 1000.0 }

fn traffic_light(minutes: Size) -> List<Phase> {
  List.filled(minutes, [Phase { rate: 1.0, seconds: 20.0 }, Phase { rate: 0.0, seconds: 40.0 }])
    .flat_map(minute => copy minute[..])
}

// The recording in this many equal periods.
fn divided(source: Source, recording: Recording, parts: Size) -> List<Period> {
  boundaries = List.filled_by(parts + 1, at => recording.length() * at / parts)
  periods(recording, source.counter(), boundaries).periods
}

test "the hours and the total of a turnstile behind a traffic light hold" {
  source = Source { phases: traffic_light(180), detector: turnstile, interval: each(none, 2.0) }
  for seed in 0..100 {
    recording = source.record(seed)
    expect divided(source, recording, 3).all(hour => allows(hour.rate, 1.0 / 3.0))
    expect allows_total(history(recording, source.counter(), 0.05).total, 3600.0)
  }
}

test "so do counts that switch every eight intervals" {
  counts = List.filled_by(12_000, at => if at % 16 < 8 { 2 + at % 2 } else { 0 })
  recording = Recording.of_counts(counts, 0.005)
  expect allows(periods(recording, fixed, [0, 12_000]).periods[0].rate, 500.0)
  expect allows_total(history(recording, fixed, 0.05).total, 30_000.0)
}

test "as many people at a steady rate keep one rate for each hour, and a total with a range" {
  phases: List<Phase> = [Phase { rate: 1.0 / 3.0, seconds: 10_800.0 }]
  source = Source { phases, detector: turnstile, interval: each(none, 2.0) }
  hours = List
    .filled_by(200, seed => {
      recording = source.record(seed)
      expect history(recording, source.counter(), 0.05).total is :about(_)
      divided(source, recording, 3)
    })
    .join([])

  // The range is from about 0.312 to 0.355.
  expect hours.all(hour => hour.rate is :single(_))
  expect are_often_true(hours.map(hour => allows(hour.rate, 1.0 / 3.0)))
  expect are_often_true(hours.map(hour => hour.rate is :single(rate) and rate.is_within(0.07)))
}
