// Turns the count in one window into what can be said about the true rate.

import ./answer { Answer, LowerBound }
import ./blindness { Blindness, higher_rate, lower_rate, peak_load, slope_and_bend, variance_ratio }
import ./search { bisect }
import ./uncertainty { Confidence, Uncertain, most_plausible_mean }
import ./window { Window }

// `saturation` is the fraction of the peak load from which a reading is only a lower bound.
pub data Correction {
  blindness: Blindness,
  blind_time: Uncertain,
  confidence: Confidence,
  saturation: F64,
  max_rate: F64,
}

// Each end of a rate's range pairs an end of the count's range with one of the blind time's. Adding
// them in quadrature would be too narrow, since a blind time that a coarse clock has rounded can
// sit at the very end of its range in every recording.
pub fn Correction.true_rate(self, window: Window) -> Answer {
  spec most_load = window.observed_rate() * @blind_time.high
  spec can_jam = @blindness is :prolonged and @blind_time.high != 0.0

  claim if window.is_valid() { result.is_at_or_above(window.observed_rate()) }
  claim if window.is_valid() and most_load >= @saturation * peak_load(@blindness) > 0.0 {
    result is :at_least(_)
  }

  claim if window.is_valid() and result is :at_least(_) {
    @may_be_saturated(window.count, window.least_seconds())
  }

  claim if result.has_two_rates() { can_jam }
  claim if can_jam and @max_rate == F64.infinity() { result is not :single(_) }
  claim if can_jam and result is :single(only) {
    only.low <= @max_rate < higher_rate(@observed_range(window).high, @blind_time.high)
  }

  claim if result is :either(lower, higher) {
    lower.value * @blind_time.value < 1.0 and higher.value >= 1.0 / @blind_time.value
  }

  observed = @observed_range(window)
  proof more_reaches_too(
    observed.high,
    most_plausible_mean(window.count) / window.least_seconds(),
    @blind_time.high,
    peak_load(@blindness),
  )
  spec most_observed = F64(window.count) / window.least_seconds()
  prove if window.is_valid() { window.observed_rate() <= most_observed }
  proof more_reaches_too(
    window.observed_rate(),
    most_observed,
    @blind_time.high,
    @saturation * peak_load(@blindness),
  )
  if @is_near_saturation(window, observed) { return :at_least(@lower_bound(observed)) }

  lower = Uncertain {
    value: lower_rate(@blindness, observed.value, @blind_time.value),
    low: lower_rate(@blindness, observed.low, @blind_time.low),
    high: lower_rate(@blindness, observed.high, @blind_time.high),
  }

  if @blindness is :fixed or @blind_time.high == 0.0 { return :single(lower) }

  // The higher rate falls as the reading rises, so its ends are the other way around.
  higher_from = higher_rate(observed.high, @blind_time.high)
  if lower.low <= @max_rate < higher_from { return :single(lower) }
  if observed.low * @blind_time.low == 0.0 { return :either_or_above(lower, higher_from) }
  :either(lower, Uncertain {
    value: higher_rate(observed.value, @blind_time.value),
    low: higher_from,
    high: higher_rate(observed.low, @blind_time.low),
  })
}

// Whether the window gives the rate above this background to within this fraction.
pub fn Correction.is_precise(self, window: Window, background: Uncertain, precision: F64) -> Bool {
  @true_rate(window).minus(background).is_within(precision)
}

// The lower rate at an observed one, and its first and second derivatives there.
internal data Curve { observed: F64, rate: F64, slope: F64, bend: F64 }

// This goes by the longest blind time. A reading that's near saturation is taken to be where that
// begins.
internal fn Correction.curve_at(self, reading: F64) -> Curve {
  onset = @saturation * peak_load(@blindness)
  observed = if reading * @blind_time.high < onset { reading } else { onset / @blind_time.high }
  rate = lower_rate(@blindness, observed, @blind_time.high)
  (slope, bend) = slope_and_bend(@blindness, rate, @blind_time.high)
  Curve { observed, rate, slope, bend }
}

// The most that a long count's variance can be at this observed rate, as a fraction of its mean. It
// stops falling where saturation begins, or at the peak any flutter would look like a change.
pub fn Correction.most_variance_ratio(self, observed: F64) -> F64 {
  variance_ratio(@blindness, min(observed * @blind_time.low, @saturation * peak_load(@blindness)))
}

// Whether correcting didn't lower the window's rate, and the answer has two rates or a lower bound
// where the window's reading alone calls for them.
pub spec fn is_cautious(answer: Answer, window: Window, model: Correction) -> Bool {
  can_jam = model.blindness is :prolonged and model.blind_time.high != 0.0
  peak = if model.blindness is :fixed { 1.0 } else { 0.36787944117144233 }
  is_saturated = window.observed_rate() * model.blind_time.high >= model.saturation * peak > 0.0
  answer.is_at_or_above(window.observed_rate())
    and (not is_saturated or answer is :at_least(_))
    and (not can_jam or model.max_rate != F64.infinity() or answer is not :single(_))
}

// Whether, with the longest blind time, the reading is at the onset of saturation, or the highest
// plausible count would be at the peak.
pub spec fn Correction.may_be_saturated(self, count: Int, seconds: F64) -> Bool {
  peak = if @blindness is :fixed { 1.0 } else { 0.36787944117144233 }
  F64(count) / seconds * @blind_time.high >= @saturation * peak
    or most_plausible_mean(count) / seconds * @blind_time.high >= peak
}

// This goes by the longest blind time, since the best value can be far too short: a coarse clock
// rounds it down, and one that's only bounded is 0.
fn Correction.is_near_saturation(self, window: Window, observed: Uncertain) -> Bool {
  peak = peak_load(@blindness)
  F64(window.count) / window.least_seconds() * @blind_time.high >= @saturation * peak
    or observed.high * @blind_time.high >= peak
}

// Close to the peak, a slight error in the blind time would inflate the correction without limit.
// So the bound goes no higher than the rate at which saturation begins, unless the reading does.
fn Correction.lower_bound(self, observed: Uncertain) -> LowerBound {
  onset = @saturation * peak_load(@blindness) / @blind_time.high
  low = lower_rate(@blindness, min(observed.low, onset), @blind_time.low)
  LowerBound { value: max(observed.value, low), low }
}

// The rate that the counter would report in the long run.
pub fn Correction.observed_range(self, window: Window) -> Uncertain {
  claim identical(result.value, window.observed_rate())
  claim if window.is_valid() {
    0.0 <= result.value <= result.high <= most_plausible_mean(window.count) / window.least_seconds()
  }

  poisson = @confidence.poisson_mean(window.count)
  count = poisson.value
  below = count - poisson.low
  above = poisson.high - count
  longest = max(window.seconds, window.most_seconds())
  low = bisect(0.0, count, mean => count - mean > @scatter(below, mean / longest))
  high = bisect(count, poisson.high, mean => mean - count < @scatter(above, mean / longest))
  Uncertain {
    value: window.observed_rate(),
    low: low / longest,
    high: high / window.least_seconds(),
  }
}

// How far a count can stray from its mean at this observed rate, given how far a Poisson count can.
// Even events as regular as a clock stray by one, by where the window's ends fall among them.
fn Correction.scatter(self, poisson_scatter: F64, observed: F64) -> F64 {
  randomness = variance_ratio(@blindness, observed * @blind_time.low).sqrt()
  randomness * poisson_scatter + (1.0 - randomness)
}

proof fn more_reaches_too(rate: F64, more: F64, blind_time: F64, load: F64) {
  claim if 0.0 <= rate <= more and rate * blind_time >= load > 0.0 { more * blind_time >= load }
}
