// The clock that stamped a recording's events.
//
// It may be coarser than its ticks, as when whole milliseconds are written in nanoseconds. It then
// advances a step at a time, and each event has the first tick of its step. The step shows as a
// divisor of all the gaps. But a few gaps can have one by chance, so there are two figures for it.

import ../window { is_usable_scale }
import ./flash { FewPiles }
import ./piles { piles_of }

pub type Clock {
  pub readonly ticks_per_second: F64,
  // The most ticks that a step could have. Whatever divides the recording or compares gaps goes by
  // this, so that it never splits a step, or takes rounding for a change or an edge.
  pub readonly possible_step: Int,
  // The ticks that a step is known to have, which is 1 until enough gaps show more. Whatever tells
  // the caller that the clock limits an answer goes by this, so that chance never costs precision.
  pub readonly sure_step: Int,
  // A tick on which a step begins.
  origin: Int,
}
  claim is_usable_scale(@ticks_per_second)
  claim @possible_step >= 1 and (@sure_step == 1 or @sure_step == @possible_step)

// This many gaps have a common factor by chance about once in a million times.
const gaps_to_show_a_step = 20

// The clock of these times, which are in order and in `start..end`.
pub fn Clock.new(times: [Int], start: Int, end: Int, ticks_per_second: F64) -> Clock {
  proved require is_usable_scale(ticks_per_second)
  claim identical(result.ticks_per_second, ticks_per_second)

  possible_step = possible_step_of(times, start, end, ticks_per_second)
  sure_step = if times.size > gaps_to_show_a_step { possible_step } else { 1 }
  Clock { ticks_per_second, possible_step, sure_step, origin: times.first() else start }
}

fn possible_step_of(times: [Int], start: Int, end: Int, ticks_per_second: F64) -> Int {
  claim result >= 1

  var divisor = 0
  for at in 1..times.size {
    divisor = divisor.gcd(times[at] - times[at - 1])
    if divisor == 1 { break }
  }

  if divisor <= 1 { return 1 }

  piles = piles_of(times, end, divisor, most: gaps_to_show_a_step + 1)
  if piles.size > gaps_to_show_a_step { return divisor }

  few = FewPiles {
    piles,
    steps: (end - start).ceil_div(divisor),
    is_step_over_a_second: F64(divisor) > ticks_per_second,
    starts_on_a_pile: times[0] == start,
  }

  if few.may_hold_a_flash() { 1 } else { divisor }
}

pub fn Clock.seconds(self, ticks: Int) -> F64 {
  claim identical(result, F64(ticks) / @ticks_per_second)

  F64(ticks) / @ticks_per_second
}

// How far it is from this tick to the start of a possible step, which is 0 if it's on one.
pub fn Clock.ticks_to_step(self, tick: Int) -> Int {
  if @possible_step == 1 { 0 } else { (@origin - tick).floor_mod(@possible_step) }
}

// Whether an event could have had a time in `start..end`.
pub fn Clock.has_step_in(self, start: Int, end: Int) -> Bool {
  @sure_step == 1 or @ticks_to_step(start) < end - start
}

// The least and the most time that the events in the `length` ticks before `end` stand for, as
// fractions of that length. An event has the first tick of its step. So the ticks before the
// window's first step can hold none, and its last step may have been watched only until `end`, or
// for all of it.
pub fn Clock.watched_before(self, end: Int, length: Int) -> (F64, F64) {
  claim if length >= 1 { 1e-20 <= result.0 <= 1.0 }
  claim if length >= 1 and @possible_step == 1 { result.0 == 1.0 }

  step = @sure_step
  if step == 1 { return (1.0, 1.0) }

  in_last_step = (end - 1 - @origin).floor_mod(step) + 1
  before_first_step = max(0, length - in_last_step) % step
  prove if length >= 1 { 1 <= length - before_first_step <= length }
  least = F64(length - before_first_step)
  (least / F64(length), (least + F64(step - in_last_step)) / F64(length))
}
