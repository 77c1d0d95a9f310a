// Notices a slow clock whose steps aren't evenly spaced in its ticks, such as video frames that are
// written in milliseconds.
//
// All the events of a step share its first tick. Unless the steps have a common divisor to show
// them, each such pile would be taken for a jam, and the ticks after it for a silence.

import ./echoes { far_below }
import ./gaps { Crowd, crowd_size }
import ./recording { Recording, Stamp }

// Flashes at random moments look like the steps of a clock about this often.
const false_beat_chance = 1e-4

// A sound clock leaves a step empty between two piles of this many about once in 5,000 steps.
const large_pile = 8

// `blind_time` is the shortest that it could be.
pub fn hides_its_steps(recording: Recording, blind_time: F64) -> Bool {
  claim if result { recording.has_four_on_a_tick() }

  if not recording.has_pile() { return false }
  (stamps, step) = recording.stamps() else return false

  // Stamps that are evenly spaced may have been too few to show a step, but they aren't uneven.
  var divisor = 0
  for stamp in stamps[..stamps.size - 1] { divisor = divisor.gcd(stamp.steps_to_next) }
  if divisor > 1 { return false }

  keeps_a_beat(stamps, step, blind_time)
    or skips_steps(stamps)
    or overfills_steps(stamps, step, blind_time)
}

// Whether the gaps between stamps have an edge, as if the clock had a blind time of its own, which
// is well over the counter's.
fn keeps_a_beat(stamps: [Stamp], step: F64, blind_time: F64) -> Bool {
  shared = stamps.count(each => each.count > 1)
  if shared < 3 { return false }

  lengths = stamps[..stamps.size - 1].map(each => F64(each.steps_to_next) * step).sorted()
  for strays in 0..min(shared.isqrt() / 2 + 1, lengths.size) {
    if far_below * lengths[strays] < blind_time { continue }

    space = lengths[strays] - step - if strays == 0 { 0.0 } else { lengths[strays - 1] }
    for size in 1..min(lengths.size - strays, crowd_size + 1) {
      crowd = Crowd { size, spread: lengths[strays + size] - lengths[strays] + step }
      if space > crowd.chance_space(false_beat_chance) { return true }
    }
  }

  false
}

// A step of under two ticks leaves no edge, and nor do a few steps. But large piles then keep
// coming equally far apart, give or take a tick, with nothing between.
fn skips_steps(stamps: [Stamp]) -> Bool {
  shortest = stamps[..stamps.size - 1].map(each => each.steps_to_next).min() else return false
  var skips = 0
  for at in 1..stamps.size {
    before = stamps[at - 1]
    is_skip = before.steps_to_next > 1 and before.steps_to_next - shortest <= 1
    if is_skip and min(before.count, stamps[at].count) >= large_pile { skips += 1 }
  }

  skips >= 3 and 16 * skips >= stamps.size
}

// Steps with no beat still show if many events are in large piles that the counter needs over two
// steps for, and that have an empty one after them.
fn overfills_steps(stamps: [Stamp], step: F64, blind_time: F64) -> Bool {
  overfull = stamps.filter(each => {
    each.count >= large_pile
      and each.steps_to_next > 1
      and F64(each.count - 1) * blind_time > 2.0 * step
  })

  overfull.size >= 3 and 8 * overfull.sum(each => each.count) > stamps.sum(each => each.count)
}
