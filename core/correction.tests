const millisecond = Uncertain { value: 0.001, low: 0.001, high: 0.001 }

fn correct(
  blindness: Blindness,
  count: Int,
  seconds: F64,
  blind_time: Uncertain = millisecond,
) -> Answer {
  correction = Correction {
    blindness,
    blind_time,
    confidence: Confidence(0.95),
    saturation: 0.9,
    max_rate: F64.infinity(),
  }

  correction.true_rate(Window { length: 1, count, seconds })
}

test "a fixed spell gives one rate, as precise as the same count over the live time" {
  :single(rate) = correct(:fixed, 1_000_000, 2000.0) else panic("expected one rate")
  expect rate.value == 1000.0
  expect rate.low.is_near(1000.0 - 1.96, 0.01) and rate.high.is_near(1000.0 + 1.96, 0.01)
}

test "a prolonged spell gives both rates" {
  :either(lower, higher) = correct(:prolonged, 30_000, 100.0) else panic("expected two rates")
  expect lower.value.is_near(489.402, 0.001) and lower.low < lower.value < lower.high
  expect higher.value.is_near(1781.337, 0.001) and higher.low < higher.value < higher.high
}

test "silence is a low rate, or a jam if spells are prolonged" {
  expect correct(:fixed, 0, 10.0) is :single(rate)
    and rate.value == 0.0
    and rate.high.is_near(0.369, 0.001)
  expect correct(:prolonged, 0, 10.0) is :either_or_above(quiet, jammed)
    and quiet.value == 0.0
    and jammed.is_near(10_230.0, 5.0)
}

test "a counter that's never blind has one rate, which is the observed one" {
  zero = Uncertain { value: 0.0, low: 0.0, high: 0.0 }
  expect correct(each(Blindness.all), 500, 2.0, zero) is :single(rate) and rate.value == 250.0
}

test "from nine tenths of the peak reading, the answer is a lower bound" {
  expect correct(:fixed, 899_000, 1000.0) is :single(_)
  expect correct(:fixed, 901_000, 1000.0) is :at_least(fixed) and fixed.value.is_near(9000.0, 1e-6)
  expect correct(:prolonged, 331_000, 1000.0) is :either(_, _)
  expect correct(:prolonged, 332_000, 1000.0) is :at_least(prolonged)
    and prolonged.value.is_near(608.3, 0.1)
}

test "a reading too rough to rule saturation out is a lower bound" {
  expect correct(:prolonged, 3, 0.01) is :at_least(bound)
    and bound.value == 300.0
    and bound.low < 100.0
  expect correct(:fixed, 600_000, 1000.0, Uncertain { ..millisecond, high: 0.002 }) is :at_least(_)
}

test "a reading at or past the peak is still a lower bound" {
  expect correct(:fixed, each(1000, 1001), 1.0) is :at_least(bound)
    and bound.value.is_near(9000.0, 1e-6)
  expect correct(each(Blindness.all), 50_000, 1.0) is :at_least(huge) and huge.value == 50_000.0
}

test "a higher reading never lowers the least that the rate could be" {
  blindness = each(Blindness.all)
  var previous = 0.0
  for count in 0..1200 {
    least = match correct(blindness, count, 1.0) {
      :single(rate) | :either(rate, _) | :either_or_above(rate, _) => rate.low
      :at_least(bound) => bound.value
    }

    expect least >= previous
    previous = least
  }
}

// With so many events, all of a range comes from the blind time. The expected rates are from
// mpmath.
const lopsided = Uncertain { value: 0.001, low: 0.00095, high: 0.0011 }

fn correct_long_run(blindness: Blindness, per_second: Int) -> Answer {
  correct(blindness, per_second * 1_000_000_000_000, 1e12, lopsided)
}

fn Uncertain.is_near(self, low: F64, value: F64, high: F64) -> Bool {
  @low.is_near(low, 0.001) and @value.is_near(value, 0.001) and @high.is_near(high, 0.001)
}

test "each end of each rate's range allows for the blind time's error" {
  expect correct_long_run(:fixed, 300) is :single(rate)
    and rate.is_near(419.5804, 428.5714, 447.7612)
  :either(lower, higher) = correct_long_run(:prolonged, 300) else panic("expected two rates")
  expect lower.is_near(467.9277, 489.4022, 548.4242)
  expect higher.is_near(1401.1529, 1781.337, 1993.5885)
}

test "the bound on a jam goes by the longest blind time" {
  expect correct(:prolonged, 0, 10.0, lopsided) is :either_or_above(_, jammed)
    and jammed.is_near(9204.0, 1.0)
}

test "a blind time that may be 0 leaves the higher rate with only a bound" {
  expect correct(:prolonged, 300, 10.0, Uncertain { ..lopsided, low: 0.0 })
    is :either_or_above(_, _)
}

test "a lower bound corrects with the shortest blind time, from the earliest onset" {
  expect correct_long_run(:fixed, 990) is :at_least(fixed) and fixed.low.is_near(3673.4694, 0.001)
  expect correct_long_run(:prolonged, 360) is :at_least(prolonged)
    and prolonged.low.is_near(470.7244, 0.001)
}

test "the two rates' ranges come from the same range of readings" {
  :either(lower, higher) = correct(:prolonged, each(3, 300, 3000), 10.0) else panic("expected two")
  expect reading_of(lower.low).is_near(reading_of(higher.high), 1e-9)
  expect reading_of(lower.high).is_near(reading_of(higher.low), 1e-9)
}

fn reading_of(rate: F64) -> F64 { rate * (-rate * millisecond.value).exp() }

test "a count's range narrows only as much as the shortest blind time allows" {
  perhaps_never_blind = Uncertain { value: each(0.0, 0.001), low: 0.0, high: 0.001 }
  expect correct(:fixed, 10, 0.1, perhaps_never_blind) is :single(rate)
    and rate.low.is_near(47.95389, 1e-5)
}

test "a prolonged counter's count has a variance of 1 - 2 × load times its mean" {
  :either(lower, _) = correct(:prolonged, 3_000_000, 10_000.0) else panic("expected two rates")
  margin = 1.96 * F64.sqrt(0.4 * 3e6) / 10_000.0
  expect reading_of(lower.low).is_near(300.0 - margin, 0.001)
  expect reading_of(lower.high).is_near(300.0 + margin, 0.001)
}

test "each end of a count's range goes by the variance at that end" {
  // Poisson limits of 63.43 and 99.57 narrow to 75.13 and 83.97.
  expect correct(:fixed, 80, 0.1) is :single(rate)
    and rate.low.is_near(3021.0, 1.0)
    and rate.high.is_near(5240.0, 1.0)
}
