// The mean rate over any part of a recording.
//
// The correction curves upward, so a count that spans a change would read low if it were corrected
// in one piece, and a jam would be lost in it. So each side of a change is corrected by itself.

import ./answer { Answer, LowerBound }
import ./correction { Correction, is_cautious }
import ./evidence { too_few_for_a_burst }
import ./jams { reaches_any }
import ./recording { Recording }
import ./runs { Run, runs_reaching }
import ./span { Span }
import ./total { Share, share_at, share_of, total_of }
import ./uncertainty { Uncertain }
import ./unseen { Unseen }
import ./waves { Waves }
import ./window { Window }

// What one steady run has of the time that's averaged.
data Part { seconds: F64, rate: Answer, share: Share }

// `runs`, their `waves` and the `partly_jammed` steps are those of the whole recording.
internal fn mean_rate(
  recording: Recording,
  runs: [Run],
  waves: [Waves],
  partly_jammed: [Span],
  span: Span,
  model: Correction,
) -> Answer {
  claim is_cautious(result, span.window(recording), model)

  window = span.window(recording)
  var mean = rate_as_one(recording, span, model)
  (first, past) = runs_reaching(runs, span)
  if past - first > 1 {
    mean = mean_of(runs[first..past].map(run => Part(recording, run, span, model)), window, mean)
  }

  if reaches_any(span, partly_jammed) { return mean.as_bound() }

  with_unseen(mean, Unseen(recording, runs, waves, span, model).per_second(window.seconds))
}

// Widens the only rate, or the lower of two.
fn with_unseen(rate: Answer, unseen: Unseen) -> Answer {
  :range(lower) = rate.lowest() else return rate
  wider = unseen.widen(lower) else return rate.as_bound()
  match rate {
    // The crests alone may be past a prolonged counter's peak, which puts the mean anywhere above.
    :either(_, _) | :either_or_above(_, _) if unseen.has_plain_waves() =>
      :either_or_above(wider, wider.value)
    :either(_, higher) => :either(wider, higher)
    :either_or_above(_, bound) => :either_or_above(wider, bound)
    else => :single(wider)
  }
}

fn rate_as_one(recording: Recording, span: Span, model: Correction) -> Answer {
  claim is_cautious(result, span.window(recording), model)

  window = span.window(recording)
  if recording.has_step_in(span.start, span.end) { return model.true_rate(window) }

  // No event could have had a time here, so finding none says nothing.
  :at_least(LowerBound { value: window.observed_rate(), low: 0.0 })
}

// The part of the run that's in the period.
fn Part.new(recording: Recording, run: Run, period: Span, model: Correction) -> Part {
  claim result.share.missed.value >= 0.0

  span = run.span.overlap(period)
  window = span.window(recording)
  own = rate_as_one(recording, span, model)
  if own is :at_least(_) {
    if Part.of_calm_run(run, window) is some(part) { return part }
    if Part.at_fringe_of_jam(recording, run, span, window) is some(part) { return part }
  }

  changes = Int(span.start > period.start) + Int(span.end < period.end)
  Part { seconds: window.seconds, rate: own, share: share_of(window, own, changes, model) }
}

// A boundary near a change leaves a part that's too short to rule out saturation by itself. It goes
// by the rate of its whole run, unless that's a jam.
fn Part.of_calm_run(run: Run, window: Window) -> Part? {
  claim if window.is_valid() and result is some(part) { part.share.missed.value >= 0.0 }

  :range(lower) = run.rate.lowest() else return none
  Part { seconds: window.seconds, rate: run.rate, share: share_at(lower, window) }
}

// A jam's cut can be a few events off, so a part that has only those may not be of the jam at all.
// Its rate is then anything up to the jam's bound.
fn Part.at_fringe_of_jam(recording: Recording, run: Run, span: Span, window: Window) -> Part? {
  claim if window.is_valid() and result is some(part) { part.share.missed.value >= 0.0 }

  :at_least(bound) = run.rate else return none
  is_fringe = span != run.span
    and window.count <= too_few_for_a_burst
    and recording.has_step_in(span.start, span.end)
  if not is_fringe { return none }

  unsure = Uncertain { value: 0.0, low: 0.0, high: bound.value }
  Part { seconds: window.seconds, rate: run.rate, share: share_at(unsure, window) }
}

// It's never surer of its form than `as_one`, which is the window corrected in one piece.
fn mean_of(parts: [Part], window: Window, as_one: Answer) -> Answer {
  proved require window.is_valid() and parts.all(part => part.share.missed.value >= 0.0)
  claim result.is_at_or_above(window.observed_rate())
  claim if as_one is :at_least(_) { result is :at_least(_) }
  claim if result is :single(_) { as_one is :single(_) }

  seconds = window.seconds
  match total_of(parts.map(part => part.share), window.count, as_one is :at_least(_)) {
    :at_least(total) =>
      :at_least(LowerBound { value: total.value / seconds, low: total.low / seconds })
    :about(total) => {
      lower = Uncertain {
        value: total.value / seconds,
        low: total.low / seconds,
        high: total.high / seconds,
      }

      // Any one part may have been at its higher rate while the rest weren't.
      var leaps = parts.filter_map(part => events_if_higher(part.rate, part.seconds))
      if events_if_higher(as_one, seconds) is some(leap) { leaps.push(leap) }
      least = leaps.min() else return :single(lower)
      bound = (total.low + least) / seconds
      :either_or_above(lower, if bound > lower.value { bound } else { lower.value })
    }
  }
}

// How many more events arrived, at the least, if the higher of two rates is the true one.
fn events_if_higher(rate: Answer, seconds: F64) -> F64? {
  match rate {
    :either(lower, higher) => (higher.low - lower.value) * seconds
    :either_or_above(lower, bound) => (bound - lower.value) * seconds
    :single(_) | :at_least(_) => none
  }
}
