// Divides a recording at the caller's own boundaries.

import ./answer { Answer }
import ./correction { Correction }
import ./mean { mean_rate }
import ./problem { Problem }
import ./recording { Recording, Window }
import ./uncertainty { Uncertain }
import ./unseen { runs_from }

pub data Period {
  // In ticks of the caller's clock, or in intervals counted from 0. An event on `end` isn't in it.
  start: Int,
  end: Int,
  // From the recording's start to its own.
  start_seconds: F64,
  // Its raw count, and its length in seconds.
  window: Window,
  // Its mean rate in events per second, after and before subtracting the background.
  rate: Answer,
  gross_rate: Answer,
}

pub fn check_boundaries(boundaries: [Int], recording: Recording) fails Problem {
  [first, .., last] = boundaries else fail :bad_boundaries
  if first < recording.start() or last > recording.end() { fail :bad_boundaries }
  for at in 1..boundaries.size {
    if boundaries[at] <= boundaries[at - 1] { fail :bad_boundaries }
  }
}

// One period from each boundary to the next. `edges` has the recording's start, each change and its
// end.
pub fn periods_between(
  boundaries: [Int],
  recording: Recording,
  edges: [Int],
  model: Correction,
  background: Uncertain,
) -> List<Period> {
  runs = runs_from(recording, edges, model)
  start_seconds = recording.seconds_until(boundaries)
  List.filled_by(boundaries.size - 1, at => {
    (start, end) = (boundaries[at], boundaries[at + 1])
    window = recording.between(start, end)
    gross_rate = mean_rate(recording, runs, start, end, model)
    Period {
      start,
      end,
      start_seconds: start_seconds[at],
      window,
      rate: gross_rate.minus(background),
      gross_rate,
    }
  })
}
