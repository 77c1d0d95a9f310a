// The events that a total may leave out, because a run that's corrected in one piece wasn't quite
// steady. The correction bends upward, so any unevenness makes the total too low.

import ./blindness { lower_rate, peak_load, slope_and_bend }
import ./correction { Correction }
import ./recording { Recording, Window }
import ./waves { Excess, Hidden, Waves, events_in_a_part }

// A steady run, and the correction at its reading, by the longest blind time. One that's near
// saturation is taken to read where that begins.
internal data Run {
  start: Int,
  end: Int,
  observed: F64,
  rate: F64,
  slope: F64,
  bend: F64,
  waves: Waves,
}

// Where a window's edges fall among regular events adds up to this to the variance of its count.
const variance_of_edges = 1.0 / 6.0

// Waves are looked for among at least this many events, if the recording has them.
const events_to_show_waves = 512

// `edges` has the recording's start, each change and its end.
internal fn runs_from(recording: Recording, edges: [Int], model: Correction) -> List<Run> {
  List.filled_by(edges.size - 1, at => Run(recording, edges[at], edges[at + 1], model))
}

// The position of the first run that has any of `start..end`, and of the one after the last.
internal fn runs_reaching(runs: [Run], start: Int, end: Int) -> (Int, Int) {
  (runs.partition_point(run => run.end <= start), runs.partition_point(run => run.start < end))
}

// What the high end of the total for `start..end` has to allow for.
internal fn unseen_events(
  recording: Recording,
  runs: [Run],
  start: Int,
  end: Int,
  model: Correction,
) -> F64 {
  (first, past) = runs_reaching(runs, start, end)
  var uneven = List<Excess>(), unseen = 0.0
  for at in first..past {
    run = runs[at]
    inside = Run { ..run, start: max(run.start, start), end: min(run.end, end) }
    before = if run.start < start { run } else { runs.get(at - 1) else run }
    after = if run.end > end { run } else { runs.get(at + 1) else run }
    uneven.push(inside.unevenness(recording, model))
    unseen += inside.at_edges(before, after, recording)
  }

  // Steady runs seldom show more than two standard errors. The rest is doubled, since the parts
  // smooth over some of it.
  error = uneven.sum(each => each.variance).sqrt()
  unseen + 2.0 * max(0.0, uneven.sum(each => each.value) - 2.0 * error)
}

// The events that waves hide in `start..end`. It may be too short to show them by itself,
// so it also has its share of what shows around each run that it reaches.
internal fn hidden_by_waves(
  recording: Recording,
  runs: [Run],
  start: Int,
  end: Int,
  model: Correction,
) -> Hidden {
  (first, past) = runs_reaching(runs, start, end)
  var all = Waves {}, shared = Hidden {}
  for at in first..past {
    run = runs[at]
    (from, to) = (max(run.start, start), min(run.end, end))
    own = if (from, to) == (run.start, run.end) {
      run.waves
    } else {
      Waves(recording, from, to, run.observed, run.bend, model.blind_time.high)
    }

    all.add(own)
    shared = shared.plus(waves_around(runs, at).hidden_in(own))
  }

  all.hidden_in(all).or_more(shared)
}

// A short run is judged together with its neighbors, since the changes may be only the few waves
// that happened to stand out.
fn waves_around(runs: [Run], at: Int) -> Waves {
  var around = runs[at].waves, reach = 0
  while around.count < events_to_show_waves and (reach < at or at + reach + 1 < runs.size) {
    reach += 1
    if runs.get(at - reach) is some(earlier) { around.add(earlier.waves) }
    if runs.get(at + reach) is some(later) { around.add(later.waves) }
  }

  around
}

fn Run.new(recording: Recording, start: Int, end: Int, model: Correction) -> Run {
  reading = recording.between(start, end).observed_rate()
  onset = model.saturation * peak_load(model.blindness)
  observed = if reading * model.blind_time.high < onset {
    reading
  } else {
    onset / model.blind_time.high
  }

  rate = lower_rate(model.blindness, observed, model.blind_time.high)
  (slope, bend) = slope_and_bend(model.blindness, rate, model.blind_time.high)
  waves = Waves(recording, start, end, observed, bend, model.blind_time.high)
  Run { start, end, observed, rate, slope, bend, waves }
}

// A drift or a swing that's too slight to be a change still hides events: each second, half the
// bend times the variance of the reading. That variance is what the parts have beyond chance.
fn Run.unevenness(self, recording: Recording, model: Correction) -> Excess {
  if @observed == 0.0 { return Excess {} }

  seconds = events_in_a_part / @observed
  var excess = Excess {}, here = @start
  while here < @end {
    part = recording.between(here, recording.cut_after(here, seconds, @end))
    here += part.length

    // A short leftover says too little, and a partial step of the clock would look uneven.
    is_partial = part.least_watched != 1.0 or part.most_watched != 1.0
    if part.seconds < seconds / 2.0 or is_partial { continue }

    expected = @observed * part.seconds
    by_chance = model.most_variance_ratio(@observed) * expected + variance_of_edges
    weight = @bend / 2.0 / part.seconds
    excess.value += weight * ((F64(part.count) - expected).powi(2) - by_chance)
    excess.variance += 2.0 * (weight * by_chance).powi(2)
  }

  excess
}

// A change seldom falls just between two intervals, or steps of the clock. So the one at either
// edge of a run may be partly at its neighbor's rate, and a run of only one may be a mix of both.
fn Run.at_edges(self, before: Run, after: Run, recording: Recording) -> F64 {
  first = recording.between(@start, recording.cut_after(@start, 0.0, @end))
  if @start + first.length == @end { return @if_mixed(first, before, after) }

  last = recording.between(@end - min(recording.grain(), @end - @start), @end)
  @if_mixed(first, before, self) + @if_mixed(last, self, after)
}

// How many more events a part of this run had than it's counted for, if it's a mix of two readings.
fn Run.if_mixed(self, part: Window, one: Run, other: Run) -> F64 {
  observed = part.observed_rate()
  is_between = min(one.observed, other.observed) < observed < max(one.observed, other.observed)
  if not is_between { return 0.0 }

  share = (observed - one.observed) / (other.observed - one.observed)
  mixed = one.rate + share * (other.rate - one.rate)
  counted = @rate + @slope * (observed - @observed)

  // Where the correction is straight, only rounding sets the two apart.
  max(0.0, mixed - counted) * part.seconds
}
