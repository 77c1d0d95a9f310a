// What tests ask of an answer.

import deadtime { Answer, Counter, History, Recording, Total, Uncertain, estimate }

pub fn allows(answer: Answer, truth: F64) -> Bool {
  match answer {
    :single(only) => holds(only, truth)
    :either(lower, higher) => holds(lower, truth) or holds(higher, truth)
    :either_or_above(lower, bound) => holds(lower, truth) or truth >= bound
    :at_least(bound) => truth >= bound.low
  }
}

fn holds(range: Uncertain, truth: F64) -> Bool { range.low <= truth <= range.high }

pub fn allows_total(total: Total, truth: F64) -> Bool {
  match total {
    :about(range) => range.low <= truth <= range.high
    :at_least(bound) => bound.low <= truth
  }
}

pub fn range_of(total: Total) -> Uncertain {
  :about(range) = total else panic("expected a total with a range")
  range
}

pub fn changes_in(found: History) -> List<F64> {
  found.stretches.filter(each => each.starts_with_change).map(each => each.start_seconds)
}

// The figure in an estimate's refusal for echoes.
pub fn echo_figure(recording: Recording, counter: Counter) -> F64 {
  _ = estimate(recording, counter, 0.05) catch :echoing(seconds) { return seconds }
  panic("expected a refusal")
}

// How many standard errors more of the outcomes are true than this chance would make.
fn sigmas_over(outcomes: [Bool], chance: F64) -> F64 {
  expected = chance * F64(outcomes.size)
  (F64(outcomes.count(each => each)) - expected) / (expected * (1.0 - chance)).sqrt()
}

// Whether they're true as often as this chance says, less three standard errors. At 95%, that's 89
// in 100, or 367 in 400.
pub fn are_often_true(outcomes: [Bool], chance: F64 = 0.95) -> Bool {
  sigmas_over(outcomes, chance) >= -3.0
}

// The same, but no more than three standard errors more often either, as they would be if a range
// were needlessly wide.
pub fn match_chance(outcomes: [Bool], chance: F64 = 0.95) -> Bool {
  sigmas_over(outcomes, chance).abs() <= 3.0
}

// Whether at least this many in 100 are true, with no allowance for luck.
pub fn reach_percent(outcomes: [Bool], percent: Int) -> Bool {
  100 * outcomes.count(each => each) >= percent * outcomes.size
}

// Of 100 outcomes, this many are true.
fn of_a_hundred(hits: Int) -> List<Bool> { List.filled_by(100, at => at < hits) }

expect are_often_true(of_a_hundred(89)) and not are_often_true(of_a_hundred(88))
expect match_chance(of_a_hundred(65), 0.5) and not match_chance(of_a_hundred(66), 0.5)
expect reach_percent(of_a_hundred(95), 95) and not reach_percent(of_a_hundred(94), 95)
