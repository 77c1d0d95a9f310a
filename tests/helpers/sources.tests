// Simulated sources whose rate is known at every moment, and how often a history holds it.

import deadtime { Answer, Counter, History, Options, Period, Recording, Stretch, history }
import random
import ./checks { allows }
import ./counters { exactly }
import ./detector { Detector, Phase, sensor }

pub data Source {
  phases: List<Phase>,
  detector: Detector = sensor,
  // It's recorded as counts of this many seconds each, or else as event times.
  interval: F64? = none,
  learns: Bool = false,
}

pub fn Source.seconds(self) -> F64 { @phases.sum(phase => phase.seconds) }

pub fn Source.record(self, seed: Int) -> Recording {
  times = @detector.follow(@phases, seed)
  end = @detector.tick_at(@seconds())
  seconds = @interval else return Recording.of_times(times, 0, end, @detector.ticks_per_second)

  ticks = @detector.tick_at(seconds)
  var counts = List.filled(end.ceil_div(ticks), 0)
  for time in times { counts[time / ticks] += 1 }
  Recording.of_counts(counts, seconds)
}

pub fn Source.counter(self) -> Counter {
  exact = exactly(@detector.blind_seconds)
  Counter {
    blindness: if @detector.prolongs { :prolonged } else { :fixed },
    blind_time: if @learns { :unknown } else { :calibrated(exact) },
  }
}

pub fn Source.history(
  self,
  seed: Int,
  precision: F64 = 0.05,
  options: Options = Options {},
) -> History {
  history(@record(seed), @counter(), precision, options)
}

// The true rate, added up over the first seconds.
pub fn Source.events_by(self, seconds: F64) -> F64 {
  var events = 0.0, left = seconds
  for phase in @phases {
    if left <= phase.seconds { return events + phase.rate * left }
    events += phase.rate * phase.seconds
    left -= phase.seconds
  }

  events
}

// Whether the answer allows the true mean rate over these seconds.
fn Source.mean_is_in(self, answer: Answer, start_seconds: F64, seconds: F64) -> Bool {
  allows(answer, (@events_by(start_seconds + seconds) - @events_by(start_seconds)) / seconds)
}

pub fn Source.is_held_by(self, stretch: Stretch) -> Bool {
  @mean_is_in(stretch.gross_rate, stretch.start_seconds, stretch.window.seconds)
}

pub fn Source.is_held_by_period(self, period: Period) -> Bool {
  @mean_is_in(period.gross_rate, period.start_seconds, period.window.seconds)
}

pub fn end_seconds(stretch: Stretch) -> F64 { stretch.start_seconds + stretch.window.seconds }

// Whether the total has a range, which holds the true one.
pub fn Source.total_is_held_by(self, found: History) -> Bool {
  found.gross_total is :about(total) and total.low <= @events_by(@seconds()) <= total.high
}

// A number that's as likely to be in any one decade as in another.
pub fn drawn_between(low: F64, high: F64, edit rng: random.Rng) -> F64 {
  low * (high / low).pow(rng.float())
}
