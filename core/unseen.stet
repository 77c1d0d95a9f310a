// The events that a total may leave out, because a run that's corrected in one piece wasn't quite
// steady. The correction bends upward, so any unevenness makes the total too low.

import ./blindness { lower_rate, slope_and_bend }
import ./correction { Correction }
import ./recording { Recording }

// A run that isn't near saturation, and the correction at its reading, by the longest blind time.
data Run { start: Int, end: Int, observed: F64, bend: F64 }

// How far something is over what chance gives on average, and the variance that chance gives it.
data Excess { value: F64 = 0.0, variance: F64 = 0.0 }

// A run is looked at in parts of about this many events.
const events_in_a_part = 32.0

// Where a window's edges fall among regular events adds up to this to the variance of its count.
const variance_of_edges = 1.0 / 6.0

// What the total's high end has to allow for. No run may be near saturation.
internal fn unseen_events(recording: Recording, edges: [Int], model: Correction) -> F64 {
  runs = List.filled_by(edges.size - 1, at => Run(recording, edges[at], edges[at + 1], model))
  uneven = runs.map(run => run.unevenness(recording, model))

  // Steady runs seldom show more than two standard errors. The rest is doubled, since the parts
  // smooth over some of it.
  error = uneven.sum(each => each.variance).sqrt()
  2.0 * max(0.0, uneven.sum(each => each.value) - 2.0 * error)
}

fn Run.new(recording: Recording, start: Int, end: Int, model: Correction) -> Run {
  observed = recording.between(start, end).observed_rate()
  rate = lower_rate(model.blindness, observed, model.blind_time.high)
  (_, bend) = slope_and_bend(model.blindness, rate, model.blind_time.high)
  Run { start, end, observed, bend }
}

// A drift or a swing that's too slight to be a change still hides events: each second, half the
// bend times the variance of the reading. That variance is what the parts have beyond chance.
fn Run.unevenness(self, recording: Recording, model: Correction) -> Excess {
  if @observed == 0.0 { return Excess {} }

  seconds = events_in_a_part / @observed
  var excess = Excess {}, here = @start
  while here < @end {
    part = recording.between(here, recording.cut_after(here, seconds, @end))
    here += part.length

    // A short leftover says too little, and a partial step of the clock would look uneven.
    is_partial = part.least_watched != 1.0 or part.most_watched != 1.0
    if part.seconds < seconds / 2.0 or is_partial { continue }

    expected = @observed * part.seconds
    by_chance = model.most_variance_ratio(@observed) * expected + variance_of_edges
    weight = @bend / 2.0 / part.seconds
    excess.value += weight * ((F64(part.count) - expected).powi(2) - by_chance)
    excess.variance += 2.0 * (weight * by_chance).powi(2)
  }

  excess
}
