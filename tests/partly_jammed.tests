// A jam seldom starts or ends just between two intervals. The one that it cuts in two reads like a
// moderate rate, though any number of events may have arrived in it.

import deadtime { Answer, Recording, periods }
import random
import ./helpers/checks { allows, are_often_true }
import ./helpers/counters { calibrated, fixed, runs_of }
import ./helpers/detector { Detector, Phase, turnstile }
import ./helpers/sources { Source, drawn_between }

fn two_minutes(recording: Recording) -> List<Answer> {
  periods(recording, fixed, [0, 60, 120]).periods.map(each => each.rate)
}

test "a jam that takes half of a period's last second, or its first, makes it a lower bound" {
  runs: List<(Size, Int)> = [(59, 200), (1, 595), (60, 990)]
  expect two_minutes(runs_of(runs)) is [:at_least(first), :at_least(_)]
    and 200.0 <= first.low <= 330.0
  expect two_minutes(runs_of(runs.reversed())) is [:at_least(_), :at_least(second)]
    and 200.0 <= second.low <= 330.0
}

test "one that starts on the boundary leaves the period before it alone" {
  expect two_minutes(runs_of([(60, 200), (60, 990)])) is [:single(calm), :at_least(jam)]
    and calm.value == 250.0
    and calm.low.is_near(245.5, 0.05)
    and calm.high.is_near(254.5, 0.05)
    and jam.low.is_near(9000.0, 1e-6)
}

// Two hours of a turnstile's minutes. It jams from these seconds before the hour until ten past.
fn two_hours(early: F64, seed: Int) -> List<Answer> {
  source = Source {
    phases: [
      Phase { rate: 0.05, seconds: 3600.0 - early },
      Phase { rate: 30.0, seconds: 600.0 + early },
      Phase { rate: 0.05, seconds: 3000.0 },
    ],
    detector: turnstile,
    interval: 60.0,
  }

  periods(source.record(seed), source.counter(), [0, 60, 120]).periods.map(each => each.rate)
}

test "a turnstile that jams 30 s before the hour has a lower bound for both hours" {
  for seed in 0..200 {
    hours = two_hours(30.0, seed)
    expect hours is [:at_least(_), :at_least(_)] and allows(hours[0], 0.2996)
  }
}

test "if it jams on the hour, the hour before nearly always has one rate" {
  expect are_often_true(List.filled_by(200, seed => two_hours(0.0, seed)[0] is :single(_)), 0.996)
}

// A calm source, but for a jam that fills intervals 20 to 29, and these shares of the two beside
// them. It's recorded as counts, or on a clock that ticks once an interval, or 1,000 times.
data Jammed { source: Source, ticks_per_interval: Int?, seconds: F64 }

// An interval is from 40 to 2,000 blind times long.
fn Jammed.new(before: F64, after: F64, edit rng: random.Rng) -> Jammed {
  seconds = (512.0 * drawn_between(0.04, 2.0, edit rng)).round() / 512.0
  calm = drawn_between(1.0, 150.0, edit rng)
  phases: List<Phase> = [
    Phase { rate: calm, seconds: (20.0 - before) * seconds },
    Phase {
      rate: drawn_between(15_000.0, 50_000.0, edit rng),
      seconds: (before + 10.0 + after) * seconds,
    },
    Phase { rate: calm, seconds: (20.0 - after) * seconds },
  ]

  ticks_per_interval: Int? = [none, some(1), some(1000)][rng.below(3)]
  Jammed { source: Source { phases }, ticks_per_interval, seconds }
}

// The periods between these boundaries, which are in intervals.
fn Jammed.periods(self, boundaries: [Int], seed: Int) -> List<Answer> {
  detector = Detector { ..@source.detector, ticks_per_second: 1.0 / @seconds }
  intervals = detector.follow(@source.phases, seed)
  ticks = @ticks_per_interval else 1
  recording = if @ticks_per_interval is none {
    Recording.of_counts(List.filled_by(50, at => intervals.count(each => each == at)), @seconds)
  } else {
    Recording.of_times(intervals.map(at => at * ticks), 0, 50 * ticks, F64(ticks) / @seconds)
  }

  periods(recording, fixed, boundaries.map(at => at * ticks)).periods.map(each => each.rate)
}

test "any period that has a third of an interval or more of a jam is a lower bound" {
  set_time_limit(120s)
  var rng = random.new(1), bounds = List<Bool>()
  for seed in 0..500 {
    jammed =
      Jammed(drawn_between(0.33, 1.0, edit rng), drawn_between(0.33, 1.0, edit rng), edit rng)
    boundaries: List<Int> = [
      rng.below(20),
      rng.between(20, 22),
      rng.between(28, 30),
      rng.between(31, 50),
    ]
    bounds.extend(jammed.periods(boundaries, seed).map(each => each is :at_least(_)))
  }

  // In the shortest intervals, a lucky few calm events can blur a third of one.
  expect are_often_true(bounds, 0.99)
}

test "a period that has none of it nearly always keeps one rate" {
  set_time_limit(120s)
  var rng = random.new(2), singles = List<Bool>()
  for seed in 0..500 {
    found = Jammed(0.0, 0.0, edit rng).periods([rng.below(20), 20, 30, rng.between(31, 50)], seed)
    singles.extend([found[0] is :single(_), found[2] is :single(_)])
  }

  expect are_often_true(singles, 0.99)
}

fn is_bound(runs: [(Size, Int)], start: Int, end: Int) -> Bool {
  periods(runs_of(runs), fixed, [start, end]).periods[0].rate is :at_least(_)
}

test "the interval beside a jam has part of it from three standard errors over its run" {
  // A count of 200 has a standard error of 11.3.
  count = each(150, 230, 240, 260, 880)
  expect is_bound([(59, 200), (1, count), (60, 990)], 0, 60) == (count >= 240)
  expect not is_bound([(59, 200), (1, count), (60, 990)], 0, 59)
}

test "it may be all of the period, or lie between two jams" {
  expect is_bound([(59, 200), (1, 595), (60, 990)], 59, 60)
  expect is_bound([(59, 990), (1, 595), (60, 990)], 59, 60)
}

test "it may read so high that it's taken into the jam's run" {
  counter = calibrated(0.8)
  recording = Recording.of_counts(List.filled(359, 0) + [each(7, 8, 9)] + List.filled(60, 12), 10.0)
  expect periods(recording, counter, [0, 360]).periods[0].rate is :at_least(_)
}

test "a rise that isn't beside a jam keeps its range" {
  expect not is_bound([(59, 200), (1, 595), (60, 850)], 0, 60)
}
