// Counts how often the answer holds the rate that a simulated counter was really given.

import deadtime { Counter, Interval, Options, Recording, Stated, estimate }
import random
import ./helpers/checks { allows, are_often_true, match_chance }
import ./helpers/counters { exactly }
import ./helpers/detector { Detector }

const runs = 400
const blind_seconds = 0.001

data Experiment {
  rate: F64,
  seconds: F64,
  prolongs: Bool = false,
  learns: Bool = false,
  // The standard error by which the stated blind time misses the true one, afresh in each run.
  blind_error: F64 = 0.0,
  precision: F64 = 0.1,
  confidence: F64 = 0.95,
  background: F64 = 0.0,
  // The background's true rate is stated exactly, and not counted in a run of its own.
  knows_background: Bool = false,
  ticks_per_second: F64 = 1e6,
}

data Outcome { held: List<Bool> = [], false_changes: Int = 0 }

fn Experiment.repeat(self) -> Outcome {
  detector = Detector { blind_seconds, prolongs: @prolongs, ticks_per_second: @ticks_per_second }
  var outcome = Outcome {}, rng = random.new(u64(2 * runs))
  for seed in 0..runs {
    var options = Options { confidence: @confidence }
    if @knows_background {
      options.background = :rate(exactly(@background))
    } else if @background > 0.0 {
      count = detector.watch(@background, @seconds, runs + seed).size
      options.background = :counted(Interval { count, seconds: @seconds })
    }

    times = detector.watch(@rate + @background, @seconds, seed)
    recording = Recording.of_times(times, 0, detector.tick_at(@seconds), @ticks_per_second)
    found = estimate(recording, @counter(edit rng), @precision, options)
    outcome.held.push(allows(found.rate, @rate))
    if found.averaging is :rate_changed { outcome.false_changes += 1 }
  }

  outcome
}

fn Experiment.counter(self, edit rng: random.Rng) -> Counter {
  stated = Stated {
    value: blind_seconds + @blind_error * rng.normal(),
    standard_error: @blind_error,
  }

  Counter {
    blindness: if @prolongs { :prolonged } else { :fixed },
    blind_time: if @learns { :unknown } else { :calibrated(stated) },
  }
}

test "ranges hold the true rate 95 times in 100, and aren't needlessly wide" {
  set_time_limit(120s)
  experiment = each(
    Experiment { rate: 100.0, seconds: 10.0 },
    Experiment { rate: 1000.0, seconds: 3.0, learns: true },
    Experiment { rate: 500.0, seconds: 3.0, prolongs: true },
    Experiment { rate: 3000.0, seconds: 3.0, prolongs: true },
    Experiment { rate: 300.0, seconds: 10.0, prolongs: true, learns: true },
    Experiment { rate: 50.0, seconds: 20.0, background: 100.0, precision: 0.3 },
  )
  outcome = experiment.repeat()
  expect match_chance(outcome.held) and outcome.false_changes == 0
}

test "ranges hold the true rate as often as another confidence says" {
  set_time_limit(120s)
  confidence = each(0.6827, 0.999)
  experiment = each(
    Experiment { rate: 100.0, seconds: 10.0, confidence },
    Experiment { rate: 3000.0, seconds: 3.0, prolongs: true, confidence },
  )
  expect match_chance(experiment.repeat().held, confidence)
}

test "answers hold with few events, no source, a coarse clock, saturation or a jam" {
  set_time_limit(120s)
  experiment = each(
    Experiment { rate: 5.0, seconds: 0.3 },
    Experiment { rate: 5.0, seconds: 3.0, prolongs: true, learns: true },
    Experiment { rate: 0.0, seconds: 10.0, background: 20.0, precision: 0.9 },
    Experiment { rate: 300.0, seconds: 5.0, learns: true, ticks_per_second: 1900.0 },
    Experiment { rate: 2000.0, seconds: 2.0, learns: true, ticks_per_second: 10_900.0 },
    Experiment { rate: 8000.0, seconds: 0.03 },
    Experiment { rate: 9000.0, seconds: 0.3 },
    Experiment { rate: 600.0, seconds: 3.0, prolongs: true },
    Experiment { rate: 8000.0, seconds: 0.3, prolongs: true },
  )
  outcome = experiment.repeat()
  expect are_often_true(outcome.held) and outcome.false_changes == 0
}

test "answers hold when the stated blind time is off by its error" {
  set_time_limit(120s)
  experiment = each(
    Experiment { rate: 3000.0, seconds: 2.0 },
    Experiment { rate: 6000.0, seconds: 1.0 },
    Experiment { rate: 500.0, seconds: 3.0, prolongs: true },
    Experiment { rate: 3000.0, seconds: 3.0, prolongs: true },
  )
  outcome = Experiment { ..experiment, blind_error: 8e-5 }.repeat()
  expect are_often_true(outcome.held) and outcome.false_changes == 0
}

test "a loose precision doesn't let the averaging pick out a lucky window" {
  set_time_limit(120s)
  confidence = each(0.6827, 0.95)
  experiment = each(
    Experiment { rate: 0.0, seconds: 200.0, background: 20.0, knows_background: true },
    Experiment { rate: 0.5, seconds: 200.0, background: 20.0, knows_background: true },
    Experiment { rate: 3.0, seconds: 200.0, background: 20.0, knows_background: true },
    Experiment { rate: 1000.0, seconds: 5.0, prolongs: true },
  )
  outcome = Experiment { ..experiment, confidence, precision: 0.9 }.repeat()
  expect are_often_true(outcome.held, confidence) and outcome.false_changes == 0
}
