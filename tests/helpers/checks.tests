// What tests ask of an answer.

import deadtime { Answer, Counter, History, Recording, Total, Uncertain, estimate }

pub fn allows(answer: Answer, truth: F64) -> Bool {
  match answer {
    :single(only) => holds(only, truth)
    :either(lower, higher) => holds(lower, truth) or holds(higher, truth)
    :either_or_above(lower, bound) => holds(lower, truth) or truth >= bound
    :at_least(bound) => truth >= bound.low
  }
}

fn holds(range: Uncertain, truth: F64) -> Bool { range.low <= truth <= range.high }

pub fn allows_total(total: Total, truth: F64) -> Bool {
  match total {
    :about(range) => range.low <= truth <= range.high
    :at_least(bound) => bound.low <= truth
  }
}

pub fn range_of(total: Total) -> Uncertain {
  :about(range) = total else panic("expected a total with a range")
  range
}

pub fn changes_in(found: History) -> List<F64> {
  found.stretches.filter(each => each.starts_with_change).map(each => each.start_seconds)
}

// The figure in an estimate's refusal for echoes.
pub fn echo_figure(recording: Recording, counter: Counter) -> F64 {
  _ = estimate(recording, counter, 0.05) catch :echoing(seconds) { return seconds }
  panic("expected a refusal")
}

// Whether they're true as often as this chance says, less three standard errors.
pub fn are_often_true(outcomes: [Bool], chance: F64 = 0.95) -> Bool {
  expected = chance * F64(outcomes.size)
  F64(outcomes.count(each => each)) >= expected - 3.0 * (expected * (1.0 - chance)).sqrt()
}
