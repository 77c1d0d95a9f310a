// Cuts part of a recording into the short cells in which waves are looked for.

import ./recording { Recording, Times }
import ./span { Span }
import ./window { Interval, no_time }

// Each cell is at least these seconds long, in whole intervals or steps of the clock. What's left
// over at either end is in none. Unless a cell is a single interval or step, it leaves out events
// that are within `too_close` seconds of the one before.
internal fn cells_of(
  recording: Recording,
  span: Span,
  seconds: F64,
  too_close: F64,
) -> List<Interval> {
  match recording.events {
    :timed(times) => cells_of_times(times, span, seconds, too_close)
    :counted(counts) => cells_of_intervals(counts.intervals[span.start..span.end], seconds)
  }
}

fn cells_of_intervals(intervals: [Interval], seconds: F64) -> List<Interval> {
  var cells = List<Interval>(), cell = no_time
  for interval in intervals {
    cell = cell.plus(interval)
    if cell.seconds < seconds { continue }
    cells.push(cell)
    cell = no_time
  }

  cells
}

fn cells_of_times(times: Times, span: Span, seconds: F64, too_close: F64) -> List<Interval> {
  (clock, ticks) = (times.clock, times.ticks[..])
  first = span.start + min(clock.ticks_to_step(span.start), span.end - span.start)
  most_steps = (span.end - first) / clock.possible_step
  steps = (seconds * clock.ticks_per_second / F64(clock.possible_step)).ceil()
  if steps > F64(most_steps) { return [] }

  close_ticks = if steps > 1.0 { too_close * clock.ticks_per_second } else { -1.0 }
  length = steps.to_int_clamped(1, most_steps) * clock.possible_step
  empty = Interval { count: 0, seconds: clock.seconds(length) }
  var cells = List.filled((span.end - first) / length, empty)
  for at in times.count_before(first)..ticks.size {
    edit cell = cells.get((ticks[at] - first) / length) else break
    if at == 0 or F64(ticks[at] - ticks[at - 1]) > close_ticks { cell.count += 1 }
  }

  cells
}
