// Simulated sources whose rate is known at every moment, and how often a history holds it.

import deadtime { Counter, History, Options, Recording, Stated, Stretch, Total, history }
import random
import ./coverage { allows }
import ./detector { Detector, Phase }

pub data Source {
  phases: List<Phase>,
  detector: Detector = Detector { blind_seconds: 0.001, prolongs: false },
  // It's recorded as counts of this many seconds each, or else as event times.
  interval: F64? = none,
  learns: Bool = false,
}

pub fn Source.seconds(self) -> F64 { @phases.sum(phase => phase.seconds) }

pub fn Source.record(self, seed: Int) -> Recording {
  times = @detector.follow(@phases, seed)
  end = @detector.tick_at(@seconds())
  seconds = @interval else return Recording.of_times(times, 0, end, @detector.ticks_per_second)

  ticks = @detector.tick_at(seconds)
  var counts = List.filled(end.ceil_div(ticks), 0)
  for time in times { counts[time / ticks] += 1 }
  Recording.of_counts(counts, seconds)
}

pub fn Source.counter(self) -> Counter {
  exact = Stated { value: @detector.blind_seconds, standard_error: 0.0 }
  Counter {
    blindness: if @detector.prolongs { :prolonged } else { :fixed },
    blind_time: if @learns { :unknown } else { :calibrated(exact) },
  }
}

pub fn Source.history(
  self,
  seed: Int,
  precision: F64 = 0.05,
  options: Options = Options {},
) -> History {
  history(@record(seed), @counter(), precision, options)
}

// The true rate, added up over the first seconds.
pub fn Source.events_by(self, seconds: F64) -> F64 {
  var events = 0.0, left = seconds
  for phase in @phases {
    if left <= phase.seconds { return events + phase.rate * left }
    events += phase.rate * phase.seconds
    left -= phase.seconds
  }

  events
}

// Whether the stretch's answer allows the true mean rate over it.
pub fn Source.is_held_by(self, stretch: Stretch) -> Bool {
  events = @events_by(end_seconds(stretch)) - @events_by(stretch.start_seconds)
  allows(stretch.gross_rate, events / stretch.window.seconds)
}

pub fn end_seconds(stretch: Stretch) -> F64 { stretch.start_seconds + stretch.window.seconds }

pub fn allows_total(total: Total, truth: F64) -> Bool {
  match total {
    :about(range) => range.low <= truth <= range.high
    :at_least(bound) => bound.low <= truth
  }
}

// Whether the total has a range, which holds the true one.
pub fn Source.total_is_held_by(self, found: History) -> Bool {
  found.gross_total is :about(total) and total.low <= @events_by(@seconds()) <= total.high
}

// Whether they're true as often as this chance says, less three standard errors.
pub fn are_often_true(outcomes: [Bool], chance: F64 = 0.95) -> Bool {
  expected = chance * F64(outcomes.size)
  F64(outcomes.count(each => each)) >= expected - 3.0 * (expected * (1.0 - chance)).sqrt()
}

pub fn changes_in(found: History) -> List<F64> {
  found.stretches.filter(each => each.starts_with_change).map(each => each.start_seconds)
}

// A number that's as likely to be in any one decade as in another.
pub fn drawn_between(low: F64, high: F64, edit rng: random.Rng) -> F64 {
  low * (high / low).pow(rng.float())
}
