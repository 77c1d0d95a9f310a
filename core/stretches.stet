// Divides each steady run into stretches that are just long enough to be precise.

import ./answer { Answer }
import ./averaging { Averaging, seconds_enough }
import ./correction { Correction, is_cautious }
import ./recording { Recording, counts_add_up }
import ./runs { Run, are_runs_of }
import ./uncertainty { Uncertain }
import ./window { Window }

pub data Stretch {
  // In ticks of the caller's clock, or in intervals counted from 0. `end` is the next one's start,
  // and an event on it belongs to the next.
  start: Int,
  end: Int,
  // From the recording's start to its own.
  start_seconds: F64,
  // Its raw count, and its length in seconds.
  window: Window,
  // Its mean rate in events per second, after and before subtracting the background.
  rate: Answer,
  gross_rate: Answer,
  averaging: Averaging,
  starts_with_change: Bool,
}

// Whether the stretches follow one another from the recording's start to `end`, and each has
// exactly the count and the seconds of its part.
pub spec fn cover(stretches: [Stretch], recording: Recording, end: Int) -> Bool {
  last = stretches.last() else return end == recording.start()
  stretches[0].start == recording.start()
    and last.end == end
    and (every at in 1..stretches.size { stretches[at].start == stretches[at - 1].end })
    and (every each in stretches {
      recording.has_part(each.start, each.end, each.window) and each.window.is_valid()
    })
}

// Whether each stretch that isn't precise runs from a change or the start to a change or the end.
pub spec fn fall_short_only_between_changes(stretches: [Stretch]) -> Bool {
  every at in 1..stretches.size {
    stretches[at].starts_with_change
      or (stretches[at - 1].averaging is :precise and stretches[at].averaging is :precise)
  }
}

// Whether its rate is net of the background, it's called precise exactly if it is, and otherwise it
// blames a change exactly if it has a neighbor.
pub spec fn Stretch.is_judged(
  self,
  background: Uncertain,
  precision: F64,
  has_neighbor: Bool,
) -> Bool {
  @rate.is_difference(@gross_rate, background)
    and (@averaging is :precise) == @rate.is_within(precision)
    and (@averaging is :precise or (@averaging is :rate_changed) == has_neighbor)
}

// The stretches of all the runs, oldest first.
pub fn divide(
  recording: Recording,
  runs: [Run],
  model: Correction,
  background: Uncertain,
  precision: F64,
) -> List<Stretch> {
  proved require are_runs_of(runs, recording, model)
  claim result.size > 0 and cover(result, recording, recording.end())
  claim result.sum(each => each.window.count) == recording.count()
  claim not result[0].starts_with_change and fall_short_only_between_changes(result)
  claim every each in result {
    identical(each.gross_rate, model.true_rate(each.window))
      and is_cautious(each.gross_rate, each.window, model)
  }

  claim every each in result { each.is_judged(background, precision, result.size > 1) }

  var stretches = List<Stretch>(), start_seconds = 0.0
  for done, run in runs {
    invariant cover(stretches, recording, reached(runs, done, recording)) and stretches.size >= done
    invariant done > 0 or stretches.size == 0
    invariant stretches.sum(each => each.window.count)
      == recording.count_between(recording.start(), reached(runs, done, recording))
    invariant (stretches.size == 0 or not stretches[0].starts_with_change)
      and fall_short_only_between_changes(stretches)
    invariant every each in stretches {
      identical(each.gross_rate, model.true_rate(each.window))
        and is_cautious(each.gross_rate, each.window, model)
    }

    invariant every each in stretches { each.is_judged(background, precision, runs.size > 1) }
    invariant runs.size > 1
      or stretches.size <= 1
      or stretches.all(each => each.averaging is :precise)

    cuts: List<Int> = if run.window.length > 1 and run.rate.minus(background).is_within(precision) {
      cuts_in_run(recording, run, window => model.is_precise(window, background, precision))
    } else {
      [run.span.start, run.span.end]
    }

    for at in 1..cuts.size {
      invariant cover(stretches, recording, cuts[at - 1]) and stretches.size >= done + at - 1
      invariant stretches.sum(each => each.window.count)
        == recording.count_between(recording.start(), cuts[at - 1])

      invariant if cuts.size > 2 and at > 1 { stretches[stretches.size - 1].averaging is :precise }
      invariant runs.size > 1 or cuts.size == 2 or stretches.all(each => each.averaging is :precise)

      is_whole_run = cuts.size == 2
      window = if is_whole_run { run.window } else { recording.between(cuts[at - 1], cuts[at]) }
      proof counts_add_up(recording, cuts[at - 1], cuts[at])
      gross_rate = if is_whole_run { run.rate } else { model.true_rate(window) }
      prove identical(gross_rate, model.true_rate(window))
        and is_cautious(gross_rate, window, model)
      rate = gross_rate.minus(background)
      shortfall: Averaging = if runs.size > 1 { :rate_changed } else { :out_of_reach }
      stretches.push(Stretch {
        start: cuts[at - 1],
        end: cuts[at],
        start_seconds,
        window,
        rate,
        gross_rate,
        averaging: if rate.is_within(precision) { :precise } else { shortfall },
        starts_with_change: done > 0 and at == 1,
      })

      start_seconds += window.seconds
    }
  }

  stretches
}

// Where the first `done` runs end.
spec fn reached(runs: [Run], done: Int, recording: Recording) -> Int {
  if 0 < done <= runs.size { runs[done - 1].span.end } else { recording.start() }
}

// A precise run's start, and the end of each of its stretches. As with an estimate's window, a
// stretch has to be long enough at the rate of the whole run too, so that luck alone doesn't make
// it precise.
fn cuts_in_run(recording: Recording, run: Run, is_precise: pure fn(Window) -> Bool) -> List<Int> {
  proved require recording.start() <= run.span.start < run.span.end <= recording.end()
  claim result.size >= 2 and result[0] == run.span.start and result[result.size - 1] == run.span.end
  claim every at in 1..result.size {
    recording.start() <= result[at - 1] < result[at] <= recording.end()
      and (result.size == 2 or is_precise(recording.between(result[at - 1], result[at])))
  }

  (start, end) = (run.span.start, run.span.end)
  enough = seconds_enough(run.window, is_precise)
  var cuts: List<Int> = [start]
  while precise_end(recording, cuts[cuts.size - 1], enough, end, is_precise) is some(cut) {
    cuts.push(cut)
  }

  // A leftover that's too short joins its neighbor, which that can spoil in turn.
  while cuts.size > 1 {
    invariant cuts.size >= 1 and cuts[0] == start and (every cut in cuts { start <= cut < end })
    invariant every at in 1..cuts.size {
      cuts[at - 1] < cuts[at] and is_precise(recording.between(cuts[at - 1], cuts[at]))
    }

    last = recording.between(cuts[cuts.size - 1], end)
    if last.seconds >= enough and is_precise(last) { break }
    _ = cuts.pop()
  }

  cuts + [end]
}

// Where a stretch that's at least `enough` seconds long becomes precise, if that's before `limit`.
fn precise_end(
  recording: Recording,
  start: Int,
  enough: F64,
  limit: Int,
  is_precise: pure fn(Window) -> Bool,
) -> Int? {
  claim if result is some(end) {
    start < end < limit and is_precise(recording.between(start, end))
  }

  var end = recording.cut_after(start, enough, limit)
  while end < limit {
    window = recording.between(start, end)
    if is_precise(window) { return end }
    end = recording.cut_after(end, window.seconds / 16.0, limit)
  }

  none
}
