expect lower_rate(:fixed, 500.0, 0.001) == 1000.0

test "a counter that's never blind, or sees nothing, has nothing to correct" {
  blindness = each(Blindness.all)
  expect lower_rate(blindness, 7.0, 0.0) == 7.0
  expect lower_rate(blindness, 0.0, 0.5) == 0.0
}

// The expected rates are the two branches of Lambert's W function, from mpmath.
test "both rates of a prolonged spell match an independent reference" {
  (load, lower, higher) = each(
    (1e-12, 1.000000000001e-12, 31.06717284201723),
    (0.1, 0.11183255915896296, 3.577152063957297),
    (0.3, 0.48940222718021497, 1.7813370234216276),
  )
  expect (lower_rate(:prolonged, load * 1e6, 1e-6) / 1e6).is_near(lower, lower * 1e-14)
  expect (higher_rate(load * 1e6, 1e-6) / 1e6).is_near(higher, higher * 1e-14)
}

test "correcting undoes the losses" {
  for step in 1..400 {
    rate = F64(step) * 25.0 + 1.0
    expect lower_rate(:fixed, rate / (1.0 + rate * 0.001), 0.001).is_near(rate, 1e-8)

    observed = rate * (-rate * 0.001).exp()
    found = if rate < 1000.0 {
      lower_rate(:prolonged, observed, 0.001)
    } else {
      higher_rate(observed, 0.001)
    }

    expect found.is_near(rate, 1e-8)
  }
}

test "the slope and the bend are those of the lower rate" {
  blindness = each(Blindness.all)
  observed = each(10.0, 150.0, 330.0)
  [less, rate, more] = [-0.01, 0.0, 0.01].map(by => lower_rate(blindness, observed + by, 0.001))
    else panic("three rates")
  (slope, bend) = slope_and_bend(blindness, rate, 0.001)
  expect slope.is_near((more - less) / 0.02, 1e-5)
  expect bend.is_near((more - 2.0 * rate + less) / 1e-4, 1e-6)
}
