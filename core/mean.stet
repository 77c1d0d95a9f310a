// The mean rate over any part of a recording.

import ./answer { Answer, LowerBound }
import ./correction { Correction }
import ./recording { Recording }

pub fn mean_rate(recording: Recording, start: Int, end: Int, model: Correction) -> Answer {
  // No event could have had a time here, so finding none says nothing.
  if not recording.has_step_in(start, end) { return :at_least(LowerBound { value: 0.0, low: 0.0 }) }
  model.true_rate(recording.between(start, end))
}
