// Notices when a growing window has reached back past a change in the rate. Averaging over one
// could make a counter that's saturated now look as if it were comfortably in range.

import ./recording { Window }

// Evidence of 36 is six standard errors, which chance almost never gives, even in the thousands of
// comparisons that one estimate makes.
const convincing_evidence = 36.0

// A recording is often stopped just after an event, which may have bounced. So this many events
// aren't a rise in the rate, however close to the end they come.
const too_few_for_a_burst = 3

// `shorter` has the windows that were tried before this one, shortest first. If the rate changed
// inside `window`, this returns the one of them to use in its place.
pub fn window_since_change(window: Window, shorter: [Window]) -> Window? {
  claim if result is some(found) { shorter.any(each => identical(each, found)) }

  split = try shorter.find_max_by(recent => evidence_of_change(window, recent))
  if evidence_of_change(window, shorter[split]) < convincing_evidence { return none }

  // Where lengths were skipped, the change may be just inside the window that fits best.
  is_exact = split == 0 or shorter[split - 1].length + 1 == shorter[split].length
  if is_exact { shorter[split] } else { shorter[split - 1] }
}

// Twice the log of how much likelier the counts are if the recent part has a rate of its own (the
// G-test). Blinded counts vary less than it assumes, so it errs toward a steady rate.
fn evidence_of_change(whole: Window, recent: Window) -> F64 {
  recent_share = recent.seconds / whole.seconds

  // The older part can be so brief that it's lost in rounding, and then it has no rate to compare.
  if recent_share >= 1.0 { return 0.0 }

  total = F64(whole.count)
  is_rise = F64(recent.count) > total * recent_share
  if is_rise and recent.count <= too_few_for_a_burst { return 0.0 }

  older_count = whole.count - recent.count
  2.0 * (
    surprise(recent.count, total * recent_share)
      + surprise(older_count, total * (1.0 - recent_share))
  )
}

// The two parts' excesses cancel. Taking each off here keeps rounding small for a huge count.
fn surprise(count: Int, expected: F64) -> F64 {
  excess = F64(count) - expected
  if count == 0 { expected } else { -F64(count) * (-excess / F64(count)).log1p() - excess }
}
