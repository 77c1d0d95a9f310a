// How much a count says against chance. Evidence is always the square of a number of standard
// errors, so 36 is six of them.

// A recording is often stopped just after an event, which may have bounced. So this many events
// aren't a rise in the rate, however close to the end they come.
pub const too_few_for_a_burst = 3

// The log of how much likelier a Poisson count is at a mean of its own than at the expected one.
// Twice that is its evidence. The excesses of a whole's parts cancel, and taking each off here
// keeps rounding small for a huge count.
pub fn surprise(count: Int, expected: F64) -> F64 {
  excess = F64(count) - expected
  if count == 0 { expected } else { -F64(count) * (-excess / F64(count)).log1p() - excess }
}

// The evidence that `few` is under this share of the two counts, by the G-test.
pub fn evidence_of_shortfall(few: Int, many: Int, share: F64) -> F64 {
  expected = F64(few + many) * share
  if F64(few) >= expected { return 0.0 }
  2.0 * (surprise(few, expected) + surprise(many, F64(few + many) - expected))
}
