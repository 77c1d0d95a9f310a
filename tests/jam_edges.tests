// A jam seldom starts or ends just between two intervals. The one that it cuts in two reads like a
// moderate rate, though any number of events may have arrived in it.

import deadtime { Answer, Recording, periods }
import ./coverage { allows }
import ./detector { Detector, Phase }
import ./sources { Source }
import ./stretches { fixed, runs_of }

fn two_minutes(recording: Recording) -> List<Answer> {
  periods(recording, fixed, [0, 60, 120]).periods.map(each => each.rate)
}

test "a jam that takes half of a period's last second, or its first, makes it a lower bound" {
  runs: List<(Size, Int)> = [(59, 200), (1, 595), (60, 990)]
  expect two_minutes(runs_of(runs)) is [:at_least(first), :at_least(_)]
    and 200.0 <= first.low <= 330.0
  expect two_minutes(runs_of(runs.reversed())) is [:at_least(_), :at_least(second)]
    and 200.0 <= second.low <= 330.0
}

test "one that starts on the boundary leaves the period before it alone" {
  expect two_minutes(runs_of([(60, 200), (60, 990)])) is [:single(calm), :at_least(jam)]
    and calm.value == 250.0
    and calm.low.is_near(245.5, 0.05)
    and calm.high.is_near(254.5, 0.05)
    and jam.low.is_near(9000.0, 1e-6)
}

// Two hours of a turnstile's minutes. It jams from these seconds before the hour until ten past.
fn two_hours(early: F64, seed: Int) -> List<Answer> {
  source = Source {
    phases: [
      Phase { rate: 0.05, seconds: 3600.0 - early },
      Phase { rate: 30.0, seconds: 600.0 + early },
      Phase { rate: 0.05, seconds: 3000.0 },
    ],
    detector: Detector { blind_seconds: 0.8, prolongs: false },
    interval: 60.0,
  }

  periods(source.record(seed), source.counter(), [0, 60, 120]).periods.map(each => each.rate)
}

test "a turnstile that jams 30 s before the hour has a lower bound for both hours" {
  for seed in 0..200 {
    hours = two_hours(30.0, seed)
    expect hours is [:at_least(_), :at_least(_)] and allows(hours[0], 0.2996)
  }
}

test "if it jams on the hour, the hour before nearly always has one rate" {
  expect List.filled_by(200, seed => two_hours(0.0, seed)).count(hours => hours[0] is :single(_))
    >= 197
}
