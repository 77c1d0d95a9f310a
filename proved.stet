// Rules that compare two calls. Nothing runs this, and callers can't import it.

import ./core/period { are_boundaries }
import ./deadtime { Counter, Options, Problem, Recording, estimate, history, periods }

// A history refuses just what an estimate does, with the same problem, and otherwise has the same
// blind time and background.
pub fn history_agrees_with_estimate(
  recording: Recording,
  counter: Counter,
  precision: F64,
  options: Options,
) -> ProofOnly<Bool> {
  claim result

  latest = estimate(recording, counter, precision, options) catch problem {
    _ = history(recording, counter, precision, options) catch same {
      return proof_only(identical(same, problem))
    }

    return proof_only(false)
  }

  whole = history(recording, counter, precision, options) catch _ { return proof_only(false) }
  proof_only(
    identical(whole.blind_time, latest.blind_time)
      and identical(whole.background, latest.background),
  )
}

// With good boundaries, periods are refused just where an estimate is, with the same problem, and
// otherwise have the same blind time and background.
pub fn periods_agree_with_estimate(
  recording: Recording,
  counter: Counter,
  boundaries: [Int],
  precision: F64,
  options: Options,
) -> ProofOnly<Bool> {
  claim if are_boundaries(boundaries, recording) and 0.0 < precision < 1.0 { result }

  latest = estimate(recording, counter, precision, options) catch problem {
    _ = periods(recording, counter, boundaries, options) catch same {
      return proof_only(identical(same, problem))
    }

    return proof_only(false)
  }

  report = periods(recording, counter, boundaries, options) catch _ { return proof_only(false) }
  proof_only(
    identical(report.blind_time, latest.blind_time)
      and identical(report.background, latest.background),
  )
}
