// Notices a counter that logs too many of its events more than once.
//
// Above a blind time, gaps only thin out as they get longer. So if many lie far below where the
// rest begin, with nothing between, they aren't gaps between one arrival and the next.

import ./gaps { Gaps }

// A gap is far below another if it's under this fraction of it. A half would be too little, since
// the gap after an echo is shortened by as much as the echo was late.
pub const far_below = 0.75

// The stretch above the echoes may hold one gap for this many of them, or a single stray would hide
// them all.
const echoes_per_straggler = 16

// The seconds under which a gap looks like an echo, or none unless there are plainly too many.
// `has_edge` says whether the shortest gaps have one, and `nominal` is the caller's blind time
// or 0.
pub fn echo_limit(gaps: Gaps, has_edge: Bool, nominal: F64) -> F64? {
  most_strays = gaps.max_strays()
  var short = gaps.lengths.size

  // Echoes can come at several delays, and the highest empty stretch is above them all.
  for at, gap in reverse gaps.lengths {
    limit = far_below * gap
    while short > 0 and gaps.lengths[short - 1] >= limit { short -= 1 }
    if short <= most_strays { return none }
    if not is_empty_between(gaps, short, at) { continue }
    if nominal >= limit or not are_bursts(gaps, short, has_edge) { return limit }
  }

  none
}

// Whether the stretch from the first `short` gaps up to the one at this position is plainly empty.
fn is_empty_between(gaps: Gaps, short: Int, at: Int) -> Bool {
  stragglers = at - short
  if stragglers * echoes_per_straggler > short { return false }

  crowd = gaps.crowd_after(at) else return false
  width = gaps.lengths[at] - gaps.clock_step - gaps.lengths[short - 1]
  crowd.rules_out(width / F64(stragglers + 1))
}

// Whether the first `short` gaps are better explained by bursts of real events, and the rest by
// lulls between them. A source that's switched on and off leaves an empty stretch too.
fn are_bursts(gaps: Gaps, short: Int, has_edge: Bool) -> Bool {
  // Events that always share one time stamp are repeats, or the frames of a slow clock.
  if gaps.lengths[short - 1] == 0.0 { return false }

  rest = gaps.lengths.size - short
  events_per_burst = F64(gaps.lengths.size) / F64(rest)
  if events_per_burst > 10.0 { return true }
  if events_per_burst <= 2.5 { return false }

  // Between those, it goes by shape. Random gaps trail off, where echoes end as abruptly as they
  // begin. Lulls of one length vary only by the waits for an event on each side.
  outliers = short / 50
  typical = gaps.lengths[short / 2]
  below = typical - gaps.lengths[outliers]
  above = gaps.lengths[short - 1 - outliers] - typical
  lull_scatter = gaps.lengths[short + rest / 2] - gaps.lengths[short + rest / 10]
  if above - gaps.clock_step > 1.5 * below {
    return has_edge or lull_scatter <= 3.0 * (typical + gaps.clock_step)
  }

  is_too_coarse_to_trail_off = typical < 16.0 * gaps.clock_step
  is_too_coarse_to_trail_off and lull_scatter < gaps.lengths[short] / 10.0
}
