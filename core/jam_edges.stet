// Finds the intervals, or steps of the clock, in which a jam starts or ends.
//
// Such an interval reads like a moderate rate, but any number of events may have arrived in the
// jam's part of it. The cut for the change can fall on either side of it, or on both.

import ./correction { Correction }
import ./recording { Recording, Tally, too_few_for_a_burst }
import ./steadiness { fit_of_rise }

// The ticks or intervals `start..end`.
internal data Span { start: Int, end: Int }

// Three standard errors. That's less than a change takes, since only the one place is tried.
const evidence_of_a_part = 9.0

// Those that plainly have part of a jam, in order. `edges` has the recording's start, each change
// and its end.
internal fn jam_edges(recording: Recording, edges: [Int], model: Correction) -> List<Span> {
  runs = List.filled_by(edges.size - 1, at => Span { start: edges[at], end: edges[at + 1] })
  is_jam = runs.map(run => model.true_rate(recording.between(run.start, run.end)) is :at_least(_))
  var found = List<Span>()
  for at, run in runs {
    if is_jam[at] { continue }

    for side in [-1, 1] {
      if is_jam.get(at + side) is not some(true) { continue }

      jams_own = runs[at + side].split_toward(-side, recording).0
      if jams_own.is_busier_than(run, recording, model) { found.push(jams_own) }

      // If the run has nothing but this one, it's compared with the run on its other side.
      (beside, rest) = run.split_toward(side, recording)
      has_part = if rest.start < rest.end {
        beside.is_busier_than(rest, recording, model)
      } else if is_jam.get(at - side) is some(true) {
        beside.tally(recording).count > too_few_for_a_burst
      } else {
        runs.get(at - side) is some(calm) and beside.is_busier_than(calm, recording, model)
      }

      if has_part { found.push(beside) }
    }
  }

  found.sorted_by(each => each.start)
}

// Whether `start..end` has any of these spans, which are in order.
internal fn reaches_any(spans: [Span], start: Int, end: Int) -> Bool {
  spans.get(spans.partition_point(each => each.end <= start)) is some(next) and next.start < end
}

// Its first interval or step if `side` is -1, or else its last, and then the rest of it.
fn Span.split_toward(self, side: Int, recording: Recording) -> (Span, Span) {
  if side < 0 {
    cut = recording.cut_after(@start, 0.0, @end)
    return (Span { ..self, end: cut }, Span { ..self, start: cut })
  }

  cut = @end - min(recording.grain(), @end - @start)
  (Span { ..self, start: cut }, Span { ..self, end: cut })
}

fn Span.is_busier_than(self, calm: Span, recording: Recording, model: Correction) -> Bool {
  (quiet, busy) = (calm.tally(recording), @tally(recording))
  fit_of_rise(quiet, busy, false, model, evidence_of_a_part) is not none
}

fn Span.tally(self, recording: Recording) -> Tally {
  window = recording.between(@start, @end)
  Tally {
    count: window.count,
    seconds: window.least_seconds(),
    doubt: window.most_seconds() - window.least_seconds(),
  }
}
