// The counters and recordings that many tests share.

import deadtime { Counter, Recording, Stated }

pub const millisecond = Stated { value: 0.001, standard_error: 0.0 }
pub const fixed = Counter { blindness: :fixed, blind_time: :calibrated(millisecond) }

// Each pair is a number of seconds, and the count in each of them.
pub fn runs_of(runs: [(Size, Int)]) -> Recording {
  Recording.of_counts(runs.flat_map(((seconds, count)) => List.filled(seconds, count)), 1.0)
}
