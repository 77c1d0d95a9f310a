// What a reading says about the true rate.

import ./uncertainty { Uncertain }

// Every rate is in events per second.
pub type Answer =
  // One rate explains the reading.
  | single(Uncertain)
  // Two rates do, and the reading can't tell them apart. The lower comes first.
  | either(Uncertain, Uncertain)
  // Two rates do, but the higher has only a lower bound. A silent counter may be a jammed one.
  | either_or_above(Uncertain, F64)
  // The counter is near saturation, or may be, so the rate has only a lower bound. So does a period
  // that has part of a jam, or whose events plainly came in waves.
  | at_least(LowerBound)

// Events arrived at `value` or faster, which is never below the observed rate. The source's
// long-run rate is at least `low`, which is smaller where a lucky count could have raised the
// reading.
pub data LowerBound { value: F64, low: F64 }

// What's left of a range whose high end can't be trusted.
internal fn LowerBound.new(range: Uncertain) -> LowerBound {
  LowerBound { value: range.value, low: range.low }
}

// Subtracts the most that a separate measurement could be.
internal fn LowerBound.minus(self, other: Uncertain) -> LowerBound {
  LowerBound { value: @value - other.high, low: @low - other.high }
}

// Whether every best value and lower bound in the answer is this rate or more. A NaN isn't.
pub spec fn Answer.is_at_or_above(self, rate: F64) -> Bool {
  match self {
    :single(only) => only.value >= rate
    :either(lower, higher) => lower.value >= rate and higher.value >= rate
    :either_or_above(lower, bound) => lower.value >= rate and bound >= rate
    :at_least(bound) => bound.value >= rate
  }
}

pub spec fn Answer.has_two_rates(self) -> Bool { self is :either(_, _) | :either_or_above(_, _) }

// The least that an answer says: the only rate or the lower of two, or else its bound.
internal type Lowest = range(Uncertain) | bound(LowerBound)

internal fn Answer.lowest(self) -> Lowest {
  match self {
    :single(rate) | :either(rate, _) | :either_or_above(rate, _) => :range(rate)
    :at_least(bound) => :bound(bound)
  }
}

// The answer with no high end.
internal fn Answer.as_bound(self) -> Answer {
  if @lowest() is :range(rate) { :at_least(LowerBound(rate)) } else { self }
}

// Whether the only rate, or the lower of two, is known to within this fraction of itself.
pub fn Answer.is_within(self, precision: F64) -> Bool {
  claim result
    == (self is :single(first) | :either(first, _) | :either_or_above(first, _)
      and first.is_within(precision))

  @lowest() is :range(rate) and rate.is_within(precision)
}

// Whether this is the same kind of answer as `gross`, with the background taken off each rate, and
// the most that the background could be taken off each bound.
pub spec fn Answer.is_difference(self, gross: Answer, background: Uncertain) -> Bool {
  match gross {
    :single(only) => self is :single(net) and net.is_difference(only, background)
    :either(lower, higher) => self is :either(net_lower, net_higher)
      and net_lower.is_difference(lower, background)
      and net_higher.is_difference(higher, background)
    :either_or_above(lower, bound) => self is :either_or_above(net_lower, net_bound)
      and net_lower.is_difference(lower, background)
      and identical(net_bound, bound - background.high)
    :at_least(bound) => self is :at_least(net)
      and identical(net.value, bound.value - background.high)
      and identical(net.low, bound.low - background.high)
  }
}

// Subtracts a separately measured rate from each possibility.
pub fn Answer.minus(self, other: Uncertain) -> Answer {
  claim result.is_difference(self, other)

  match self {
    :single(only) => :single(only.minus(other))
    :either(lower, higher) => :either(lower.minus(other), higher.minus(other))
    :either_or_above(lower, bound) => :either_or_above(lower.minus(other), bound - other.high)
    :at_least(bound) => :at_least(bound.minus(other))
  }
}
