// Tells a flash on a fine clock from one step of a coarse one.
//
// The gaps between a few ticks have a common divisor by chance. Taking it for the clock's step does
// no harm to a few lone events, but it would spread a flash over the whole of that step.

import ./evidence { surprise, too_few_for_a_burst }
import ./recording { gaps_to_show_a_step }

data Pile { tick: Int, count: Int }

// Four standard errors.
const evidence_of_a_flash = 16.0

// Whether some tick of `start..end` may hold a flash, so that `step` can't be trusted. That divides
// all the gaps, of which at least one isn't 0.
internal fn may_hold_a_flash(
  times: [Int],
  start: Int,
  end: Int,
  step: Int,
  ticks_per_second: F64,
) -> Bool {
  var piles = List<Pile>()
  for time in times {
    if piles.last()?.tick != time { piles.push(Pile { tick: time, count: 0 }) }
    piles[piles.size - 1].count += 1
    if piles.size > gaps_to_show_a_step { return false }
  }

  fullest = piles.map(each => each.count).max() else return false
  if fullest <= too_few_for_a_burst { return false }

  // A busy source fills one step after another. Few clocks have a step of over a second, so that
  // takes three in a row, and not two.
  var busy_pairs = 0
  for at in 1..piles.size {
    (before, pile) = (piles[at - 1], piles[at])
    if before.count > 1 and pile.count > 1 and pile.tick - before.tick == step { busy_pairs += 1 }
  }

  if busy_pairs >= if F64(step) > ticks_per_second { 2 } else { 1 } { return false }

  // One gap always divides itself, which shows nothing unless the recording starts with it.
  if piles.size == 2 and piles[0].tick != start { return true }

  in_each_step = F64(times.size) / F64((end - start).ceil_div(step))
  2.0 * surprise(fullest, in_each_step) >= evidence_of_a_flash
}
