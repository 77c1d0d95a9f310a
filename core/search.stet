// The one way that the package solves an equation.

// Returns the point from low to high where `is_before` stops being true. Sixty halvings leave less
// than an F64 can resolve, and unlike Newton's method they don't slow down where a curve is flat.
pub fn bisect(low: F64, high: F64, is_before: pure fn(F64) -> Bool, halvings: Size = 60) -> F64 {
  claim not (result < low)
  claim identical(result, low) or (low < result < high and is_before(result))

  var before = low, after = high
  for _ in 0..halvings {
    // `before` only ever moves to a point that passed the test.
    invariant identical(before, low) or (low < before < high and is_before(before))
    invariant identical(after, high) or after < high

    middle = (before + after) / 2.0
    if not (before < middle < after) { break }
    if is_before(middle) { before = middle } else { after = middle }
  }

  before
}

expect bisect(1.0, 2.0, x => x * x < 2.0).is_near(1.4142135623730951, 1e-15)
expect bisect(1.0, 2.0, _ => false) == 1.0
