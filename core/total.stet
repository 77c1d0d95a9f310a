// Adds up the events that arrived in several runs, for the total of a history or the mean of a
// period.
//
// The correction curves upward, so it makes more of a lucky count than it takes from an unlucky
// one. Summing many short stretches would pile that up. So this corrects each steady run in one
// piece, and the precision has no part in it.

import ./answer { Answer, LowerBound }
import ./blindness { lower_rate, slope_and_bend }
import ./correction { Correction }
import ./recording { Recording }
import ./runs { Run }
import ./span { Span }
import ./uncertainty { Uncertain }
import ./unseen { Unseen, waves_of }
import ./window { Window }

// A number of events.
pub type Total =
  | about(Uncertain)
  // Some stretch has a lower bound or two rates, and is counted at its bound, or at the lower rate.
  // Or the events plainly came in waves, which hide more of them.
  | at_least(LowerBound)

pub spec fn Total.value(self) -> F64 {
  match self {
    :about(range) => range.value
    :at_least(bound) => bound.value
  }
}

// What one run adds to the raw count. The range of `missed` has the errors that go the same way in
// all runs. The run's own luck can take `below` more off its low end, or add `above` to its high
// end.
internal data Share { missed: Uncertain, below: F64, above: F64, is_bound: Bool }

// The total before the background.
pub fn add_up(recording: Recording, runs: [Run], model: Correction, has_one_rate: Bool) -> Total {
  claim has_one_rate or result is :at_least(_)
  claim result.value() >= F64(recording.count())

  shares = List.filled_by(runs.size, at => {
    changes = Int(at > 0) + Int(at + 1 < runs.size)
    share_of(runs[at].window, runs[at].rate, changes, model)
  })

  total = total_of(shares, recording.count(), not has_one_rate)
  :about(range) = total else return total
  whole = Span { start: recording.start(), end: recording.end() }
  unseen = Unseen(recording, runs, waves_of(recording, runs, model), whole, model)
  if unseen.widen(range) is some(wider) { :about(wider) } else { :at_least(LowerBound(range)) }
}

// The total of runs that have this raw count between them.
internal fn total_of(shares: [Share], raw_count: Int, is_bound: Bool) -> Total {
  proved require raw_count >= 0 and shares.all(each => each.missed.value >= 0.0)
  claim if is_bound { result is :at_least(_) }
  claim result.value() >= F64(raw_count)

  (below, above) = joint_luck(shares)
  count = F64(raw_count)
  proof none_is_negative(shares)
  value = count + shares.sum(each => each.missed.value)

  // With few events, the allowance for changes can be more than there is.
  low = max(0.0, count + shares.sum(each => each.missed.low) - below)
  if is_bound or shares.any(each => each.is_bound) { return :at_least(LowerBound { value, low }) }

  :about(Uncertain { value, low, high: count + shares.sum(each => each.missed.high) + above })
}

// Takes off a rate that lasted for these seconds. Its error is the same in all of them.
pub fn Total.minus(self, rate: Uncertain, seconds: F64) -> Total {
  events = Uncertain {
    value: rate.value * seconds,
    low: rate.low * seconds,
    high: rate.high * seconds,
  }

  match self {
    :about(gross) => :about(gross.minus(events))
    :at_least(bound) => :at_least(bound.minus(events))
  }
}

// `changes` is how many of the run's two ends are changes.
internal fn share_of(run: Window, answer: Answer, changes: Int, model: Correction) -> Share {
  claim if run.is_valid() and answer.is_at_or_above(run.observed_rate()) {
    result.missed.value >= 0.0
  }

  match answer.lowest() {
    :bound(bound) => {
      value = missed_at(bound.value, run)
      missed = Uncertain { value, low: missed_at(bound.low, run), high: value }
      Share { missed, below: 0.0, above: 0.0, is_bound: true }
    }
    :range(rate) => {
      // These are the rates at the very count that was seen, for each end of the blind time, and of
      // the time that a coarse clock leaves in doubt.
      count = F64(run.count)
      longest = max(run.seconds, run.most_seconds())
      least = lower_rate(model.blindness, count / longest, model.blind_time.low)
      most = lower_rate(model.blindness, count / run.least_seconds(), model.blind_time.high)

      // Each run still gains a little from its luck, and a cut hugs the events on its busier side.
      // That adds up over many changes, by less than what one more event at each would have missed.
      (slope, _) = slope_and_bend(model.blindness, least, model.blind_time.low)
      Share {
        missed: Uncertain {
          value: missed_at(rate.value, run),
          low: missed_at(least, run) - F64(changes) * (slope - 1.0),
          high: missed_at(most, run),
        },
        below: (least - rate.low) * run.seconds,
        above: (rate.high - most) * run.seconds,
        is_bound: false,
      }
    }
  }
}

// The share of a part whose rate is known from elsewhere. Its count may be more than that rate
// gives, and those events did arrive.
internal fn share_at(rate: Uncertain, part: Window) -> Share {
  claim if part.is_valid() and rate.value >= 0.0 { result.missed.value >= 0.0 }

  value = max(0.0, missed_at(rate.value, part))
  high = max(value, missed_at(rate.high, part))
  missed = Uncertain { value, low: missed_at(rate.low, part), high }
  Share { missed, below: 0.0, above: 0.0, is_bound: false }
}

fn missed_at(rate: F64, run: Window) -> F64 { (rate - run.observed_rate()) * run.seconds }

// The runs' luck adds in quadrature. A small count's range is short on its low side, but a sum of
// many is even on both. So only the widest keeps its short side, and the rest count at the
// geometric mean of their two.
fn joint_luck(shares: [Share]) -> (F64, F64) {
  widest = shares.find_max_by(each => each.below)
  var below = 0.0, above = 0.0
  for at, share in shares {
    below += share.below * if at == widest { share.below } else { share.above }
    above += share.above * share.above
  }

  (below.sqrt(), above.sqrt())
}

proof fn none_is_negative(shares: [Share]) {
  require every each in shares { each.missed.value >= 0.0 }
  claim shares.sum(each => each.missed.value) >= 0.0

  if shares.size > 0 { none_is_negative(shares[..shares.size - 1]) }
}
