// Divides a recording at the caller's own boundaries.

import ./answer { Answer }
import ./correction { Correction, is_cautious }
import ./jams { partly_jammed_steps }
import ./mean { mean_rate }
import ./problem { Problem }
import ./recording { Recording }
import ./runs { Run }
import ./span { Span }
import ./uncertainty { Uncertain }
import ./unseen { waves_of }
import ./window { Window }

pub data Period {
  // In ticks of the caller's clock, or in intervals counted from 0. An event on `end` isn't in it.
  start: Int,
  end: Int,
  // From the recording's start to its own.
  start_seconds: F64,
  // Its raw count, and its length in seconds.
  window: Window,
  // Its mean rate in events per second, after and before subtracting the background.
  rate: Answer,
  gross_rate: Answer,
}

// Whether there are two or more, each is later than the one before, and none is outside the
// recording.
pub spec fn are_boundaries(boundaries: [Int], recording: Recording) -> Bool {
  boundaries.size >= 2
    and (every at in 1..boundaries.size { boundaries[at - 1] < boundaries[at] })
    and (every each in boundaries { recording.start() <= each <= recording.end() })
}

// Whether it's the recording's ticks or intervals `start..end`, with exactly their count and
// seconds.
pub spec fn Period.is_part(self, recording: Recording, start: Int, end: Int) -> Bool {
  @start == start
    and @end == end
    and recording.has_part(start, end, @window)
    and identical(@start_seconds, recording.seconds_between(recording.start(), start))
}

pub fn check_boundaries(boundaries: [Int], recording: Recording) fails Problem {
  claim if are_boundaries(boundaries, recording) { succeeds } else { fails :bad_boundaries }

  [first, .., last] = boundaries else fail :bad_boundaries
  if first < recording.start() or last > recording.end() { fail :bad_boundaries }
  for at in 1..boundaries.size {
    if boundaries[at] <= boundaries[at - 1] { fail :bad_boundaries }
  }
}

// One period from each boundary to the next.
pub fn periods_between(
  boundaries: [Int],
  recording: Recording,
  runs: [Run],
  model: Correction,
  background: Uncertain,
) -> List<Period> {
  proved require are_boundaries(boundaries, recording)
  claim result.size == boundaries.size - 1
  claim every at in 0..result.size {
    result[at].is_part(recording, boundaries[at], boundaries[at + 1])
  }

  claim every each in result {
    is_cautious(each.gross_rate, each.window, model)
      and each.rate.is_difference(each.gross_rate, background)
  }

  waves = waves_of(recording, runs, model)
  partly_jammed = partly_jammed_steps(recording, runs, model)
  start_seconds = recording.seconds_until(boundaries)
  List.filled_by(boundaries.size - 1, at => {
    (start, end) = (boundaries[at], boundaries[at + 1])
    window = recording.between(start, end)
    gross_rate = mean_rate(recording, runs, waves, partly_jammed, Span { start, end }, model)
    Period {
      start,
      end,
      start_seconds: start_seconds[at],
      window,
      rate: gross_rate.minus(background),
      gross_rate,
    }
  })
}
