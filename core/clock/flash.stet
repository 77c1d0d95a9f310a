// Tells a flash on a fine clock from one step of a coarse one.
//
// The gaps between a few ticks have a common divisor by chance. Taking it for the clock's step does
// no harm to a few lone events, but it would spread a flash over the whole of that step.

import ../evidence { surprise, too_few_for_a_burst }
import ./piles { Pile }

// A recording whose events are on only a few ticks, as it looks if their divisor is the step.
internal data FewPiles {
  piles: List<Pile>,
  // The length of the recording.
  steps: Int,
  is_step_over_a_second: Bool,
  starts_on_a_pile: Bool,
}

// Four standard errors.
const evidence_of_a_flash = 16.0

// Whether some tick may hold a flash, so that the divisor can't be trusted.
internal fn FewPiles.may_hold_a_flash(self) -> Bool {
  fullest = @piles.map(each => each.count).max() else return false
  if fullest <= too_few_for_a_burst { return false }

  // A busy source fills one step after another. Few clocks have a step of over a second, so that
  // takes three in a row, and not two.
  var busy_pairs = 0
  for at in 1..@piles.size {
    (before, pile) = (@piles[at - 1], @piles[at])
    if before.count > 1 and pile.count > 1 and before.steps_to_next == 1 { busy_pairs += 1 }
  }

  if busy_pairs >= if @is_step_over_a_second { 2 } else { 1 } { return false }

  // One gap always divides itself, which shows nothing unless the recording starts with it.
  if @piles.size == 2 and not @starts_on_a_pile { return true }

  in_each_step = F64(@piles.sum(each => each.count)) / F64(@steps)
  2.0 * surprise(fullest, in_each_step) >= evidence_of_a_flash
}
