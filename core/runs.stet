// A steady run lasts from one change in the rate to the next. Stretches, totals and periods are all
// worked out from a recording's runs.

import ./answer { Answer }
import ./changes { cuts_at_changes }
import ./correction { Correction, Curve, is_cautious }
import ./recording { Recording }
import ./span { Span }
import ./window { Window }

// `rate` corrects the run in one piece, and `curve` is the correction near its reading.
internal type Run {
  internal readonly span: Span,
  internal readonly window: Window,
  internal readonly rate: Answer,
  internal readonly curve: Curve,
}
  claim @window.is_valid() and @rate.is_at_or_above(@window.observed_rate())

// Whether they follow one another from the recording's start to its end, and each has exactly the
// count and the seconds of its part, and the rate that those give.
internal spec fn are_runs_of(runs: [Run], recording: Recording, model: Correction) -> Bool {
  runs.size >= 1
    and runs[0].span.start == recording.start()
    and runs[runs.size - 1].span.end == recording.start() + recording.length()
    and (every at in 1..runs.size { runs[at].span.start == runs[at - 1].span.end })
    and (every run in runs { recording.has_part(run.span.start, run.span.end, run.window) })
    and (every run in runs {
      identical(run.rate, model.true_rate(run.window)) and is_cautious(run.rate, run.window, model)
    })
}

// The runs of the whole recording, oldest first.
pub fn steady_runs(recording: Recording, model: Correction) -> List<Run> {
  claim are_runs_of(result, recording, model)

  cuts = cuts_at_changes(recording, model)
  List.filled_by(cuts.size - 1, at => {
    span = Span { start: cuts[at], end: cuts[at + 1] }
    window = span.window(recording)
    Run {
      span,
      window,
      rate: model.true_rate(window),
      curve: model.curve_at(window.observed_rate()),
    }
  })
}

// The position of the first run that has any of the span, and of the one after the last.
internal fn runs_reaching(runs: [Run], span: Span) -> (Int, Int) {
  first = runs.partition_point(run => run.span.end <= span.start)
  (first, runs.partition_point(run => run.span.start < span.end))
}
