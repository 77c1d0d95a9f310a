// Finds the intervals, or steps of the clock, in which a jam starts or ends.
//
// Such an interval reads like a moderate rate, but any number of events may have arrived in the
// jam's part of it. The cut for the change can fall on either side of it, or on both.

import ./correction { Correction }
import ./evidence { too_few_for_a_burst }
import ./recording { Recording }
import ./runs { Run }
import ./span { Span }
import ./steadiness { fit_of_rise }
import ./window { Interval }

// Three standard errors. That's less than a change takes, since only the one place is tried.
const evidence_of_a_part = 9.0

// Those that plainly have part of a jam, in order.
internal fn partly_jammed_steps(
  recording: Recording,
  runs: [Run],
  model: Correction,
) -> List<Span> {
  var found = List<Span>()
  for at, run in runs {
    if is_jam(run) { continue }

    for side in [-1, 1] {
      jam = runs.get(at + side) else continue
      if not is_jam(jam) { continue }

      jams_own = split_toward(-side, jam.span, recording).0
      if is_busier(jams_own, run.span, recording, model) { found.push(jams_own) }

      // If the run has nothing but this one, it's compared with the run on its other side.
      (beside, rest) = split_toward(side, run.span, recording)
      has_part = if rest.start < rest.end {
        is_busier(beside, rest, recording, model)
      } else {
        match runs.get(at - side) {
          some(other) if is_jam(other) => run.window.count > too_few_for_a_burst
          some(calm) => is_busier(beside, calm.span, recording, model)
          none => false
        }
      }

      if has_part { found.push(beside) }
    }
  }

  found.sorted_by(each => each.start)
}

// Whether the span has any of these others, which are in order.
internal fn reaches_any(span: Span, others: [Span]) -> Bool {
  others.get(others.partition_point(each => each.end <= span.start)) is some(next)
    and next.start < span.end
}

fn is_jam(run: Run) -> Bool { run.rate is :at_least(_) }

// The span's first interval or step if `side` is -1, or else its last, and then the rest of it.
fn split_toward(side: Int, span: Span, recording: Recording) -> (Span, Span) {
  if side < 0 {
    first = span.first_step(recording)
    return (first, Span { ..span, start: first.end })
  }

  last = span.last_step(recording)
  (last, Span { ..span, end: last.start })
}

fn is_busier(step: Span, calm: Span, recording: Recording, model: Correction) -> Bool {
  (slow, fast) = (calm.window(recording), step.window(recording))
  quiet = Interval { count: slow.count, seconds: slow.least_seconds() }
  busy = Interval { count: fast.count, seconds: fast.most_seconds() }
  fit_of_rise(quiet, busy, false, model, evidence_of_a_part) is not none
}
