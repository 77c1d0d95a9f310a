// Notices that the edge of the gaps isn't as sharp as it seems, so that the shortest gap is no
// measure of the blind time.
//
// Gaps are most crowded just above a sharp edge, and thin out gradually, at any rate or mix of
// rates. If they plainly get more crowded further up, or end in a drop, the edge is blurred.

import ./evidence { evidence_of_shortfall }
import ./gaps { Gaps }

// `middle` is the best value for the mean blind time, and `top` is the most that it could be.
pub data Blur { middle: F64, top: F64 }

// Two bands of lengths, which are about equally wide: from the edge up to `length`, and for
// `reach` seconds more. They hold `below` and `above` gaps.
data Split {
  length: F64,
  reach: F64,
  below: Int,
  above: Int,
  // If the edge is sharp, the lower band can expect at least this share of those gaps.
  least_share: F64,
  // How crowded its first quarter is, as a fraction of the upper band.
  start_crowding: F64,
}

// This is 4.5 standard errors. Among all the splits that are tried, a sharp edge gives it in about
// one recording in 10,000.
const plain_rise = 20.0

// This is 8, since a drop only shows that the spells vary if the events are really random.
const plain_drop = 64.0

// A band is level with an earlier one if it's at least this crowded, as a fraction of it.
const level = 0.9

// With fewer below a split, one stray just under the edge could pass for a rise.
const fewest_below = 12

// Returns none unless the gaps plainly show that the edge isn't at the one in position `first`.
pub fn blur_above(gaps: Gaps, first: Int) -> Blur? {
  var splits = List<Split>(), count = fewest_below
  while first + count <= gaps.lengths.size {
    if level_or_rising(gaps, first, first + count - 1) is some(split) { splits.push(split) }
    count += count / 8
  }

  // A rise is plainest about halfway up, so its upper band covers the rest of the blur.
  var blur: Blur? = none
  if splits.max_by(split => split.rise()) is some(plainest) and plainest.rise() >= plain_rise {
    middle = plainest.sharp_equivalent(gaps.lengths.size - first)
    blur = Blur { middle, top: plainest.length + plainest.reach }
  }

  // In a rush, the gaps are little more than the blind spells. They rise as fast as events arrive,
  // stay level for as long as the spells vary, and drop. The mean is in the middle of that hump.
  hump = splits.last_where(split => split.is_hump(gaps)) else return blur
  top = hump.length + hump.reach / 4.0
  rise = blur else return Blur { middle: hump.length, top }
  Blur { ..rise, top: max(rise.top, top) }
}

// Splits the gaps after the one at position `last`. Returns none if they've thinned out by then.
fn level_or_rising(gaps: Gaps, first: Int, last: Int) -> Split? {
  // Rounding lets a sharp edge be up to a step above the first gap. Bands end between steps.
  step = gaps.step_seconds
  edge = gaps.lengths[first] + step
  length = gaps.lengths[last] + step / 2.0
  width = length - edge
  if width <= 0.0 { return none }

  reach = width + step / 2.0
  below = gaps.count_under(length) - first
  above = gaps.count_under(length + reach) - first - below
  if above == 0 { return none }

  // The more gaps were rounded to the first step, the earlier a sharp edge would have to be: their
  // number grows as the square of that lead. This takes two standard errors off it.
  crowding = F64(above) / reach
  on_first_step = F64(gaps.count_under(edge - step / 2.0) - first)
  lead = (2.0 * step / crowding).sqrt() * max(0.0, on_first_step.sqrt() - 2.0)
  least_width = width + min(lead, step)
  in_first_quarter = gaps.count_under(edge + width / 4.0) - first
  start_crowding = F64(in_first_quarter) / (width / 4.0 + step) / crowding
  if level * max(start_crowding, F64(below) / least_width / crowding) > 1.0 { return none }

  least_share = least_width / (least_width + reach)
  Split { length, reach, below, above, least_share, start_crowding }
}

// The evidence that the upper band is the more crowded. Gaps also rise again after a dip if the
// source flickers, but only a blur is sparse from its start.
fn Split.rise(self) -> F64 {
  if @start_crowding > 1.0 { 0.0 } else { evidence_of_shortfall(@below, @above, @least_share) }
}

// Whether the next band plainly holds under half as many as the upper one. Waits for an event
// can't thin out that fast, so soon after being level.
fn Split.is_hump(self, gaps: Gaps) -> Bool {
  // A sparse start can make gaps that are already falling look level.
  if @start_crowding < 0.5 and @rise() == 0.0 { return false }

  end = @length + @reach
  beyond = gaps.count_under(end + @reach) - gaps.count_under(end)
  evidence_of_shortfall(beyond, @above, 1.0 / 3.0) >= plain_drop
}

// The sharp edge that would put as many of this many gaps in each of the two bands.
fn Split.sharp_equivalent(self, gap_count: Int) -> F64 {
  waited_below = -(-F64(@below) / F64(gap_count)).log1p()
  waited_above = -(-F64(@above) / F64(gap_count - @below)).log1p()
  @length - @reach * (waited_below / waited_above)
}
