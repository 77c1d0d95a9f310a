// The test for a change in the rate. Averaging over one could make a counter that's saturated now
// look as if it were comfortably in range.

import ./correction { Correction }
import ./evidence { surprise, too_few_for_a_burst }
import ./window { Interval, Window }

// Evidence of 36 is six standard errors, which chance almost never gives, even in the thousands of
// comparisons that one estimate makes.
const convincing_evidence = 36.0

// However regular the events are, a window's ends, jitter or a bounce can add or take one.
const most_variance_of_ends = 1.0

// `shorter` has the windows that were tried before this one, shortest first. If the rate changed
// inside `window`, this returns the position of the last of them that stops short of the change.
pub fn last_since_change(window: Window, shorter: [Window], model: Correction) -> Int? {
  claim if result is some(last) { 0 <= last < shorter.size }

  split = try shorter.find_max_by(recent => fit_of_change(window, recent, model) else 0.0)
  if fit_of_change(window, shorter[split], model) is none { return none }

  // Where lengths were skipped, the change may be just inside the window that fits best.
  is_exact = split == 0 or shorter[split - 1].length + 1 == shorter[split].length
  if is_exact { split } else { split - 1 }
}

// The log of how much likelier Poisson counts are if the recent part has a rate of its own, or none
// if that isn't convincing. The evidence is twice that (the G-test), scaled up by how little
// blinded counts vary. Each split has its own scale, so the evidence can't say which of them fits
// best.
fn fit_of_change(whole: Window, recent: Window, model: Correction) -> F64? {
  if whole.count == 0 { return none }
  recent_share = share_of_time(whole, recent)

  // The older part can be so brief that it's lost in rounding, and then it has no rate to compare.
  if recent_share >= 1.0 { return none }

  is_rise = F64(recent.count) > F64(whole.count) * recent_share
  if is_rise and recent.count <= too_few_for_a_burst { return none }
  fit_of_part(whole.as_interval(), recent.count, recent_share, model, convincing_evidence)
}

// The same test, of whether `busy` has a higher rate than its neighbor. If one of its events chose
// where it ends, that one would be there at any rate, so it's no evidence. Where a coarse clock
// leaves their seconds in doubt, `quiet` has the least and `busy` the most.
internal fn fit_of_rise(
  quiet: Interval,
  busy: Interval,
  ends_at_event: Bool,
  model: Correction,
  needed: F64 = convincing_evidence,
) -> F64? {
  if busy.count <= too_few_for_a_burst { return none }
  count = if ends_at_event { busy.count - 1 } else { busy.count }
  seconds = busy.seconds
  excess = F64(count) * quiet.seconds - F64(quiet.count) * seconds
  if excess <= 0.0 { return none }

  // The fit is never more than Pearson's statistic, which settles most splits with no logarithm.
  whole = Interval { count: quiet.count + count, seconds: quiet.seconds + seconds }
  variance =
    F64(whole.count) * quiet.seconds * seconds * model.most_variance_ratio(whole.observed_rate())
  if 2.0 * excess * excess < needed * variance { return none }

  // It goes by the briefer part, whose share isn't lost in rounding.
  if seconds < quiet.seconds {
    return fit_of_part(whole, count, seconds / whole.seconds, model, needed)
  }

  fit_of_part(whole, quiet.count, quiet.seconds / whole.seconds, model, needed)
}

// The fit, if a part with this count and this share of the time differs from the rest by the
// evidence that's needed.
fn fit_of_part(whole: Interval, count: Int, share: F64, model: Correction, needed: F64) -> F64? {
  total = F64(whole.count)
  rest_count = whole.count - count
  rest_share = 1.0 - share
  part_fit = surprise(count, total * share)
  rest_fit = surprise(rest_count, total * rest_share)
  fit = part_fit + rest_fit

  // Neither part is taken to vary less than the whole, which settles most splits cheaply.
  if 2.0 * fit < needed * model.most_variance_ratio(whole.observed_rate()) { return none }

  evidence = 2.0 * (
    part_fit / variance_ratio(count, share, whole, model)
      + rest_fit / variance_ratio(rest_count, rest_share, whole, model)
  )
  if evidence >= needed { fit } else { none }
}

// The recent part's share of the time. Where a coarse clock leaves that in doubt, this is whichever
// share is nearest to that of the events.
fn share_of_time(whole: Window, recent: Window) -> F64 {
  least = recent.least_seconds() / whole.least_seconds()
  most = recent.most_seconds() / whole.most_seconds()
  max(least, min(F64(recent.count) / F64(whole.count), most))
}

// A part's variance, as a fraction of a Poisson count's. A busy counter reads almost as regularly
// as a clock, so a slight rise in its count can be a large one in the true rate. This goes by the
// lower of the two counts, which varies more, so that one long wait isn't taken for a fall.
fn variance_ratio(count: Int, share: F64, whole: Interval, model: Correction) -> F64 {
  expected = F64(whole.count) * share
  in_long_run = model.most_variance_ratio(min(F64(count), expected) / (whole.seconds * share))
  min(1.0, in_long_run + most_variance_of_ends / expected)
}
