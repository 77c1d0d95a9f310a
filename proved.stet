// Rules that compare two calls. Nothing runs this, and callers can't import it.

import ./deadtime { Counter, Options, Problem, Recording, estimate, history }

// A history refuses just what an estimate does, with the same problem, and otherwise has the same
// blind time and background.
pub fn history_agrees_with_estimate(
  recording: Recording,
  counter: Counter,
  precision: F64,
  options: Options,
) -> ProofOnly<Bool> {
  claim result

  latest = estimate(recording, counter, precision, options) catch problem {
    _ = history(recording, counter, precision, options) catch same {
      return proof_only(identical(same, problem))
    }

    return proof_only(false)
  }

  whole = history(recording, counter, precision, options) catch _ { return proof_only(false) }
  proof_only(
    identical(whole.blind_time, latest.blind_time)
      and identical(whole.background, latest.background),
  )
}
