// The counters and recordings that many tests share.

import deadtime { Counter, Recording, Stated }

pub fn exactly(value: F64) -> Stated { Stated { value, standard_error: 0.0 } }

// A fixed counter that's known to be blind for exactly these seconds.
pub fn calibrated(blind_seconds: F64) -> Counter {
  Counter { blindness: :fixed, blind_time: :calibrated(exactly(blind_seconds)) }
}

pub const millisecond = exactly(0.001)
pub const fixed = calibrated(0.001)
pub const prolonged = Counter { ..fixed, blindness: :prolonged }
pub const never_blind = calibrated(0.0)
pub const unknown = Counter { blindness: :fixed }

// Each pair is a number of seconds, and the count in each of them.
pub fn runs_of(runs: [(Size, Int)]) -> Recording {
  Recording.of_counts(runs.flat_map(((seconds, count)) => List.filled(seconds, count)), 1.0)
}
