// Odd input that's still accepted, and what every answer to it has to be.

import deadtime { Answer, Problem, Uncertain }

pub type Exponent = Int where -29 <= it <= 29
pub type Percent = Int where 1 <= it <= 99
pub type Runs = List<(u8, u16)> where 1 <= it.size <= 8

// With any more, the times wouldn't fit in an Int.
pub type StepBits = Int where 0 <= it <= 36

pub fn is_ordered(range: Uncertain) -> Bool {
  range.low.is_finite() and range.low <= range.value <= range.high and range.high.is_finite()
}

pub fn is_sound(answer: Answer) -> Bool {
  match answer {
    :single(only) => is_ordered(only)
    :either(lower, higher) =>
      is_ordered(lower) and is_ordered(higher) and lower.value <= higher.value
    :either_or_above(lower, bound) => is_ordered(lower) and bound.is_finite()
    :at_least(bound) =>
      bound.low.is_finite() and bound.low <= bound.value and bound.value.is_finite()
  }
}

pub fn has_four_on_a_tick(times: [Int]) -> Bool {
  times.any(time => times.count(other => other == time) >= 4)
}

// The clock was called uneven, four events share a tick, and some gap isn't a multiple of the
// shortest.
pub fn expect_uneven(problem: Problem, times: [Int]) {
  expect problem is :uneven_clock and has_four_on_a_tick(times)
  gaps = List.filled_by(times.size - 1, at => times[at + 1] - times[at]).filter(gap => gap > 0)
  expect gaps.min() is some(shortest) and gaps.any(gap => gap % shortest != 0)
}
