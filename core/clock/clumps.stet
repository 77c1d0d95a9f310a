// Finds the step of a clock that has no common divisor to show it, such as video frames that are
// written in milliseconds. Its gaps come in narrow clumps, a step apart.

import ../gaps { Gaps, far_below }

// One or two gaps with a space above them may just be strays.
const fewest_in_clump = 3

// A clump may be smaller than the usual crowd, which would then reach into the next one.
const clump_sizes = [4, 8, 20]

// The seconds in a step, if the gaps are in clumps from the one at position `first` on.
pub fn hidden_step(gaps: Gaps, first: Int) -> F64? {
  tick = gaps.step_seconds
  for at in first + fewest_in_clump..gaps.lengths.size {
    (previous, gap) = (gaps.lengths[at - 1], gaps.lengths[at])
    space = gap - tick - previous

    // Only the spaces after the first two clumps are so wide, and a lull is wider.
    if 2.0 * space <= previous - gaps.lengths[first] or previous < far_below * gap { continue }
    for size in clump_sizes {
      if gaps.crowd_after(at, size) is some(clump) and space > clump.widest_space() {
        // Rounding to ticks can move each clump's end by one.
        return gap - previous + 2.0 * tick
      }
    }
  }

  none
}
