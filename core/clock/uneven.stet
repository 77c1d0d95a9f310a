// Notices a slow clock whose steps aren't evenly spaced in its ticks, such as video frames that are
// written in milliseconds.
//
// All the events of a step share its first tick. Unless the steps have a common divisor to show
// them, each such pile would be taken for a jam, and the ticks after it for a silence.

import ../evidence { too_few_for_a_burst }
import ../gaps { Crowd, crowd_size, far_below }
import ../recording { Recording }
import ./piles { Pile, piles_of }

// Flashes at random moments look like the steps of a clock about this often.
const false_beat_chance = 1e-4

// A sound clock leaves a step empty between two piles of this many about once in 5,000 steps.
const large_pile = 8

// Two piles may just be two flashes, so each sign of an uneven clock has to show this many times.
const fewest_signs = 3

// A sound clock skips a step now and then, at a lull. One whose step is a sixteenth over a tick
// skips after one pile in this many, and longer steps skip more often.
const piles_per_skip = 16

// A clock piles up all of its events, and flashes only their own. So overfull piles are taken for
// flashes unless they hold more than one event in this many.
const events_per_overfull = 8

// `blind_time` is the shortest that it could be.
pub fn has_uneven_steps(recording: Recording, blind_time: F64) -> Bool {
  claim if result { recording.has_four_on_a_tick() }

  :timed(times) = recording.events else return false
  if not has_burst_on_a_tick(times.ticks) { return false }

  piles = piles_of(times.ticks, times.end, times.clock.possible_step)
  step = times.clock.seconds(times.clock.possible_step)

  // Piles that are evenly spaced may have been too few to show a step, but they aren't uneven.
  var divisor = 0
  for pile in piles[..piles.size - 1] { divisor = divisor.gcd(pile.steps_to_next) }
  if divisor > 1 { return false }

  keeps_a_beat(piles, step, blind_time)
    or skips_steps(piles)
    or overfills_steps(piles, step, blind_time)
}

fn has_burst_on_a_tick(times: [Int]) -> Bool {
  claim if result {
    any at in 3..times.size { times[at] == times[at - 3] }
  }

  for at in too_few_for_a_burst..times.size {
    if times[at] == times[at - too_few_for_a_burst] { return true }
  }

  false
}

// Whether the gaps between piles have an edge, as if the clock had a blind time of its own, which
// is well over the counter's.
fn keeps_a_beat(piles: [Pile], step: F64, blind_time: F64) -> Bool {
  shared = piles.count(each => each.count > 1)
  if shared < fewest_signs { return false }

  lengths = piles[..piles.size - 1].map(each => F64(each.steps_to_next) * step).sorted()
  for strays in 0..min(shared.isqrt() / 2 + 1, lengths.size) {
    if far_below * lengths[strays] < blind_time { continue }

    space = lengths[strays] - step - if strays == 0 { 0.0 } else { lengths[strays - 1] }
    for size in 1..min(lengths.size - strays, crowd_size + 1) {
      crowd = Crowd { size, spread: lengths[strays + size] - lengths[strays] + step }
      if space > crowd.chance_space(false_beat_chance) { return true }
    }
  }

  false
}

// A step of under two ticks leaves no edge, and nor do a few steps. But large piles then keep
// coming equally far apart, give or take a tick, with nothing between.
fn skips_steps(piles: [Pile]) -> Bool {
  shortest = piles[..piles.size - 1].map(each => each.steps_to_next).min() else return false
  var skips = 0
  for at in 1..piles.size {
    before = piles[at - 1]
    is_skip = before.steps_to_next > 1 and before.steps_to_next - shortest <= 1
    if is_skip and min(before.count, piles[at].count) >= large_pile { skips += 1 }
  }

  skips >= fewest_signs and piles_per_skip * skips >= piles.size
}

// Steps with no beat still show if many events are in large piles that the counter needs over two
// steps for, and that have an empty one after them.
fn overfills_steps(piles: [Pile], step: F64, blind_time: F64) -> Bool {
  overfull = piles.filter(each => {
    each.count >= large_pile
      and each.steps_to_next > 1
      and F64(each.count - 1) * blind_time > 2.0 * step
  })

  overfull.size >= fewest_signs
    and events_per_overfull * overfull.sum(each => each.count) > piles.sum(each => each.count)
}
