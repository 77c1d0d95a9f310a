// The events that a total or a period may leave out, because a run that's corrected in one piece
// wasn't quite steady. The correction bends upward, so any unevenness makes the sum too low.

import ./correction { Correction, Curve }
import ./recording { Recording }
import ./runs { Run, runs_reaching }
import ./span { Span }
import ./uncertainty { Uncertain }
import ./waves { Excess, Hidden, Waves, events_in_a_part }
import ./window { Window }

// What some span may have had beyond what it's counted for. `swings` is for slight swings and for
// changes inside an interval.
internal data Unseen { swings: F64, waves: Hidden }

// Where a window's ends fall among regular events adds up to this to the variance of its count.
const variance_of_ends = 1.0 / 6.0

// Waves are looked for among at least this many events, if the recording has them.
const events_to_show_waves = 512

// The waves in each run. Looking for them takes a while, so it's done once, and only if it's
// needed.
internal fn waves_of(recording: Recording, runs: [Run], model: Correction) -> List<Waves> {
  runs.map(run => Waves(recording, run.span, run.curve, model.blind_time.high))
}

// The events that are unseen in the span. `runs` and their `waves` are those of the whole
// recording.
internal fn Unseen.new(
  recording: Recording,
  runs: [Run],
  waves: [Waves],
  span: Span,
  model: Correction,
) -> Unseen {
  Unseen {
    swings: hidden_by_swings(recording, runs, span, model),
    waves: hidden_by_waves(recording, runs, waves, span, model),
  }
}

internal fn Unseen.per_second(self, seconds: F64) -> Unseen {
  Unseen { swings: @swings / seconds, waves: @waves.per_second(seconds) }
}

internal fn Unseen.has_plain_waves(self) -> Bool { @waves.plain != 0.0 }

// Raises the high end of a total or a rate to allow for them. Returns none if no range would hold,
// so that it has to be a lower bound.
internal fn Unseen.widen(self, range: Uncertain) -> Uncertain? {
  claim if result is some(wider) { identical(wider.value, range.value) }

  with_swings = Uncertain { ..range, high: range.high + @swings }
  if @waves.outgrows(with_swings) { return none }
  Uncertain { ..with_swings, high: with_swings.high + @waves.allowance() }
}

fn hidden_by_swings(recording: Recording, runs: [Run], span: Span, model: Correction) -> F64 {
  (first, past) = runs_reaching(runs, span)
  var uneven = List<Excess>(), unseen = 0.0
  for at in first..past {
    run = runs[at]
    inside = run.span.overlap(span)
    before = if run.span.start < span.start { run } else { runs.get(at - 1) else run }
    after = if run.span.end > span.end { run } else { runs.get(at + 1) else run }
    uneven.push(unevenness(recording, inside, run.curve, model))
    unseen += mixed_at_ends(recording, inside, run.curve, before.curve, after.curve)
  }

  // Steady runs seldom show more than two standard errors. The rest is doubled, since the parts
  // smooth over some of it.
  error = uneven.sum(each => each.variance).sqrt()
  unseen + 2.0 * max(0.0, uneven.sum(each => each.value) - 2.0 * error)
}

// The events that waves hide in the span. It may be too short to show them by itself, so it also
// has its share of what shows around each run that it reaches.
fn hidden_by_waves(
  recording: Recording,
  runs: [Run],
  waves: [Waves],
  span: Span,
  model: Correction,
) -> Hidden {
  (first, past) = runs_reaching(runs, span)
  var all = Waves {}, shared = Hidden {}
  for at in first..past {
    run = runs[at]
    inside = run.span.overlap(span)
    own = if inside == run.span {
      waves[at]
    } else {
      Waves(recording, inside, run.curve, model.blind_time.high)
    }

    all.add(own)
    shared = shared.plus(waves_around(waves, at).hidden_in(own))
  }

  all.hidden_in(all).or_more(shared)
}

// A short run is judged together with its neighbors, since the changes may be only the few waves
// that happened to stand out.
fn waves_around(waves: [Waves], at: Int) -> Waves {
  var around = waves[at], reach = 0
  while around.count < events_to_show_waves and (reach < at or at + reach + 1 < waves.size) {
    reach += 1
    if waves.get(at - reach) is some(earlier) { around.add(earlier) }
    if waves.get(at + reach) is some(later) { around.add(later) }
  }

  around
}

// A drift or a swing that's too slight to be a change still hides events: each second, half the
// bend times the variance of the reading. That variance is what the parts have beyond chance.
fn unevenness(recording: Recording, span: Span, curve: Curve, model: Correction) -> Excess {
  if curve.observed == 0.0 { return Excess {} }

  seconds = events_in_a_part / curve.observed
  var excess = Excess {}, here = span.start
  while here < span.end {
    part = recording.between(here, recording.cut_after(here, seconds, span.end))
    here += part.length

    // A short leftover says too little, and a partial step of the clock would look uneven.
    is_partial = part.least_watched != 1.0 or part.most_watched != 1.0
    if part.seconds < seconds / 2.0 or is_partial { continue }

    expected = curve.observed * part.seconds
    by_chance = model.most_variance_ratio(curve.observed) * expected + variance_of_ends
    weight = curve.bend / 2.0 / part.seconds
    excess.value += weight * ((F64(part.count) - expected).powi(2) - by_chance)
    excess.variance += 2.0 * (weight * by_chance).powi(2)
  }

  excess
}

// A change seldom falls just between two intervals, or steps of the clock. So the one at either end
// of a run may be partly at its neighbor's rate, and a run of only one may be a mix of both.
fn mixed_at_ends(recording: Recording, span: Span, own: Curve, before: Curve, after: Curve) -> F64 {
  first = span.first_step(recording)
  if first == span { return if_mixed(span.window(recording), own, before, after) }

  if_mixed(first.window(recording), own, before, own)
    + if_mixed(span.last_step(recording).window(recording), own, own, after)
}

// How many more events a part had than its `own` run counts it for, if it's a mix of two readings.
fn if_mixed(part: Window, own: Curve, one: Curve, other: Curve) -> F64 {
  observed = part.observed_rate()
  is_between = min(one.observed, other.observed) < observed < max(one.observed, other.observed)
  if not is_between { return 0.0 }

  share = (observed - one.observed) / (other.observed - one.observed)
  mixed = one.rate + share * (other.rate - one.rate)
  counted = own.rate + own.slope * (observed - own.observed)

  // Where the correction is straight, only rounding sets the two apart.
  max(0.0, mixed - counted) * part.seconds
}
