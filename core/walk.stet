// Steps through a recording in either direction, stopping at each place where it could be cut.

import ./recording { Recording, Times }
import ./window { Interval }

// A place where a recording can be cut, and the number of events before it.
internal data Mark { at: Int, count: Int }

// Moves from `here` toward `goal` by one interval, by one step of the clock that holds events, or
// by all of the empty steps up to the next such, or to the goal. Also returns what it passed.
internal fn step_toward(recording: Recording, here: Mark, goal: Mark) -> (Mark, Interval) {
  is_forward = here.at < goal.at
  match recording.events {
    :timed(times) => {
      stop = if is_forward { mark_after(times, here) } else { mark_before(times, here) }
      next = if (stop.at < goal.at) == is_forward { stop } else { goal }
      (
        next,
        if is_forward {
          passed_between(times, here, next)
        } else {
          passed_between(times, next, here)
        },
      )
    }
    :counted(counts) => {
      passed = counts.intervals[if is_forward { here.at } else { here.at - 1 }]
      sign = if is_forward { 1 } else { -1 }
      next = Mark { at: here.at + sign, count: here.count + sign * passed.count }
      (next, passed)
    }
  }
}

fn mark_after(times: Times, here: Mark) -> Mark {
  tick = times.ticks.get(here.count) else times.end
  if tick > here.at { return Mark { ..here, at: tick } }

  var count = here.count
  while count < times.ticks.size and times.ticks[count] == tick { count += 1 }
  Mark { at: tick + min(times.clock.possible_step, times.end - tick), count }
}

fn mark_before(times: Times, here: Mark) -> Mark {
  tick = times.ticks.get(here.count - 1) else return Mark { at: times.start, count: 0 }
  step = times.clock.possible_step
  if here.at - tick > step { return Mark { ..here, at: tick + step } }

  var count = here.count
  while count > 0 and times.ticks[count - 1] == tick { count -= 1 }
  Mark { at: tick, count }
}

// The events between two marks, and the least time in which they may have arrived. As in
// `Clock.watched_before`, the ticks before the first step can hold none. But this goes by any step
// that the clock may have, so that a partial one is never taken for a change.
fn passed_between(times: Times, start: Mark, end: Mark) -> Interval {
  unused = if start.at == times.start { times.clock.ticks_to_step(start.at) } else { 0 }
  Interval {
    count: end.count - start.count,
    seconds: times.clock.seconds(end.at - start.at - unused),
  }
}

// How much longer the step that ends at this mark may have been watched. That's 0 unless the
// recording ends there, between two steps of its clock.
internal fn seconds_in_doubt(recording: Recording, mark: Mark) -> F64 {
  :timed(times) = recording.events else return 0.0
  if mark.at == times.end { times.clock.seconds(times.clock.ticks_to_step(mark.at)) } else { 0.0 }
}
