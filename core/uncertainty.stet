// Numbers that are known only to within a range, and the range that a count of random events has.

import ./problem { Problem }
import ./search { bisect }
import ./window { is_usable_scale }

// The best value of a quantity, and the range that holds its true value at the requested
// confidence. The range is seldom symmetric.
pub data Uncertain { value: F64, low: F64, high: F64 }

// The distance to the farther end of the range, which is the figure to write after a ±.
pub fn Uncertain.uncertainty(self) -> F64 { max(@value - @low, @high - @value) }

// Whether the value is positive, and the whole range is within this fraction of it.
pub fn Uncertain.is_within(self, fraction: F64) -> Bool {
  claim result
    == (@value > 0.0 and @value - @low <= fraction * @value and @high - @value <= fraction * @value)

  @value > 0.0 and @uncertainty() <= fraction * @value
}

// Subtracts an independent measurement. The errors on each side add in quadrature.
pub fn Uncertain.minus(self, other: Uncertain) -> Uncertain {
  value = @value - other.value
  Uncertain {
    value,
    low: value - (@value - @low).hypot(other.high - other.value),
    high: value + (@high - @value).hypot(other.value - other.low),
  }
}

// Whether this is `gross` less `background`. It's lowest when the background is highest.
pub spec fn Uncertain.is_difference(self, gross: Uncertain, background: Uncertain) -> Bool {
  below = (gross.value - gross.low).hypot(background.high - background.value)
  above = (gross.high - gross.value).hypot(background.value - background.low)
  identical(@value, gross.value - background.value)
    and identical(@low, @value - below)
    and identical(@high, @value + above)
}

// A figure that the caller already has, as from a data sheet, with one standard error.
pub data Stated { value: F64, standard_error: F64 }

pub spec fn Stated.is_in_range(self) -> Bool {
  (@value == 0.0 or 1e-30 <= @value <= 1e30)
    and (@standard_error == 0.0 or 1e-30 <= @standard_error <= 1e30)
}

internal fn Stated.is_valid(self) -> Bool {
  claim result == @is_in_range()

  [@value, @standard_error].all(number => number == 0.0 or is_usable_scale(number))
}

// `tail` is the chance of missing on each side, and `sigmas` is where a normal curve has that tail.
pub type Confidence { pub readonly tail: F64, pub readonly sigmas: F64 }
  claim 0.0 <= @sigmas <= max_sigmas

// The highest confidence, 0.9999, takes 3.89.
const max_sigmas = 4.0

// Outside these limits, `approximate_mean` and the allowance for a window's ends lose accuracy.
pub fn Confidence.new(level: F64) -> Confidence fails Problem {
  claim succeeds == (0.5 <= level <= 0.9999)

  if not (0.5 <= level <= 0.9999) { fail :bad_confidence }
  sigmas = bisect(0.0, max_sigmas, z => (z * F64.sqrt(0.5)).erf() < level)
  Confidence { tail: (1.0 - level) / 2.0, sigmas }
}

// The range of a stated figure, for a quantity that can't be negative.
pub fn Confidence.range_of(self, stated: Stated) -> Uncertain {
  claim identical(result.value, stated.value)

  margin = @sigmas * stated.standard_error
  Uncertain {
    value: stated.value,
    low: max(0.0, stated.value - margin),
    high: stated.value + margin,
  }
}

// From this count on, the approximate limits are within 0.1% of the exact ones.
const large_count = 100

// The means of a Poisson distribution that could have given this count (Garwood's limits). Unlike
// the count ± its square root, they hold for a few events, or none.
pub fn Confidence.poisson_mean(self, count: Int) -> Uncertain {
  require count >= 0
  claim identical(result.value, F64(count))
  claim 0.0 <= result.high <= most_plausible_mean(count)

  value = F64(count)
  if count >= large_count {
    prove (value + 1.0).sqrt() <= 1.01 * value.sqrt()
    return Uncertain {
      value,
      low: approximate_mean(value, -@sigmas),
      high: approximate_mean(value + 1.0, @sigmas),
    }
  }

  too_high = value + max_sigmas * value.sqrt() + 10.0
  Uncertain {
    value,
    low: bisect(0.0, value, mean => chance_of_fewer(count, mean) > 1.0 - @tail),
    high: bisect(value, too_high, mean => chance_of_fewer(count + 1, mean) > @tail),
  }
}

// No confidence puts the mean behind a count higher than this.
pub spec fn most_plausible_mean(count: Int) -> F64 { F64(count) + 5.0 * F64(count).sqrt() + 10.0 }

fn chance_of_fewer(count: Int, mean: F64) -> F64 {
  var total = 0.0, term = (-mean).exp()
  for seen in 0..count {
    total += term
    term *= mean / F64(seen + 1)
  }

  total
}

// Wilson and Hilferty's formula for a quantile of the gamma distribution.
fn approximate_mean(shape: F64, sigmas: F64) -> F64 {
  spec is_upper_limit = 100.0 <= shape <= 1e19 and 0.0 <= sigmas <= max_sigmas
  claim if is_upper_limit { 0.0 <= result <= shape + 4.8 * shape.sqrt() }

  cube_root = 1.0 - 1.0 / (9.0 * shape) + sigmas / (3.0 * shape.sqrt())
  spec excess = 1.0 / shape.sqrt()
  prove if is_upper_limit { 1e-10 <= excess <= 0.101 }
  prove if is_upper_limit { 0.9 <= cube_root <= 1.0 + 1.34 * excess }
  prove if is_upper_limit {
    0.0 <= cube_root * cube_root * cube_root <= 1.0 + 4.7 * excess
  } by {
    cube_near_one(cube_root, excess)
  }

  prove if is_upper_limit { shape * (1.0 + 4.7 * excess) <= shape + 4.8 * shape.sqrt() }
  shape * (cube_root * cube_root * cube_root)
}

proof fn cube_near_one(number: F64, excess: F64) {
  require 1e-10 <= excess <= 0.101, 0.9 <= number <= 1.0 + 1.34 * excess
  claim 0.0 <= number * number * number <= 1.0 + 4.7 * excess
}
