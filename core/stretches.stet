// Divides each steady run into stretches that are just long enough to be precise.

import ./answer { Answer }
import ./averaging { Averaging, seconds_enough }
import ./correction { Correction }
import ./recording { Recording, Window }
import ./uncertainty { Uncertain }

pub data Stretch {
  // In ticks of the caller's clock, or in intervals counted from 0. `end` is the next one's start,
  // and an event on it belongs to the next.
  start: Int,
  end: Int,
  // From the recording's start to its own.
  start_seconds: F64,
  // Its raw count, and its length in seconds.
  window: Window,
  // Its mean rate in events per second, after and before subtracting the background.
  rate: Answer,
  gross_rate: Answer,
  averaging: Averaging,
  starts_with_change: Bool,
}

// `edges` has the recording's start, each change and its end.
pub fn divide(
  recording: Recording,
  edges: [Int],
  model: Correction,
  background: Uncertain,
  precision: F64,
) -> List<Stretch> {
  var stretches = List<Stretch>(), start_seconds = 0.0
  for run in 1..edges.size {
    cuts = cuts_in_run(recording, edges[run - 1], edges[run], window => {
      model.is_precise(window, background, precision)
    })

    for at in 1..cuts.size {
      window = recording.between(cuts[at - 1], cuts[at])
      gross_rate = model.true_rate(window)
      rate = gross_rate.minus(background)
      shortfall: Averaging = if edges.size > 2 { :rate_changed } else { :out_of_reach }
      stretches.push(Stretch {
        start: cuts[at - 1],
        end: cuts[at],
        start_seconds,
        window,
        rate,
        gross_rate,
        averaging: if rate.is_within(precision) { :precise } else { shortfall },
        starts_with_change: run > 1 and at == 1,
      })

      start_seconds += window.seconds
    }
  }

  stretches
}

// The run's start, and the end of each of its stretches. As with an estimate's window, a stretch
// has to be long enough at the rate of the whole run too, so that luck alone doesn't make it
// precise.
fn cuts_in_run(
  recording: Recording,
  start: Int,
  end: Int,
  is_precise: pure fn(Window) -> Bool,
) -> List<Int> {
  run = recording.between(start, end)
  if run.length == 1 or not is_precise(run) { return [start, end] }

  enough = seconds_enough(run, is_precise)
  var cuts: List<Int> = [start]
  while precise_end(recording, cuts[cuts.size - 1], enough, end, is_precise) is some(cut) {
    cuts.push(cut)
  }

  // A leftover that's too short joins its neighbor, which that can spoil in turn.
  while cuts.size > 1 {
    last = recording.between(cuts[cuts.size - 1], end)
    if last.seconds >= enough and is_precise(last) { break }
    _ = cuts.pop()
  }

  cuts + [end]
}

// Where a stretch that's at least `enough` seconds long becomes precise, if that's before `limit`.
fn precise_end(
  recording: Recording,
  start: Int,
  enough: F64,
  limit: Int,
  is_precise: pure fn(Window) -> Bool,
) -> Int? {
  var end = recording.cut_after(start, enough, limit)
  while end < limit {
    window = recording.between(start, end)
    if is_precise(window) { return end }
    end = recording.cut_after(end, window.seconds / 16.0, limit)
  }

  none
}
