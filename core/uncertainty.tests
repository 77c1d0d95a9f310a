// The expected limits come from mpmath's incomplete gamma function.
test "Poisson limits match an independent reference" {
  (level, count, low, high) = each(
    (0.5, 1, 0.287682072452, 2.69263452889),
    (0.5, 100, 93.0858338371, 107.58479256),
    (0.95, 0, 0.0, 3.68887945411),
    (0.95, 1, 0.0253178079843, 5.57164339094),
    (0.95, 10, 4.79538869613, 18.390356042),
    (0.95, 100, 81.3639912509, 121.626793792),
    (0.95, 1000, 938.973018408, 1063.95213602),
    (0.9999, 0, 0.0, 9.90348755254),
    (0.9999, 99, 64.902693812, 143.697028163),
    (0.9999, 100, 65.7082239322, 144.890724605),
  )
  tolerance = if count < 100 { 1e-9 } else { 1e-3 }
  mean = Confidence(level).poisson_mean(count)
  expect mean.low.is_near(low, low * tolerance)
  expect mean.high.is_near(high, high * tolerance)
}

expect Confidence(0.95).sigmas.is_near(1.959963984540054, 1e-12)

test "a confidence out of range is refused" {
  expect Confidence(each(0.0, 0.49, 1.0, 95.0, F64.nan())) fails :bad_confidence
}

test "precision goes by the farther end of the range, and needs a positive value" {
  expect Uncertain { value: 8.0, low: 7.0, high: 10.0 }.is_within(0.25)
  expect not Uncertain { value: 8.0, low: 7.0, high: 10.0 }.is_within(0.24)
  expect not Uncertain { value: 8.0, low: 6.0, high: 9.0 }.is_within(0.24)
  expect not Uncertain { value: 0.0, low: 0.0, high: 0.0 }.is_within(0.5)
}

test "a difference is lowest when the background is highest, and highest when it's lowest" {
  gross = Uncertain { value: 100.0, low: 95.0, high: 104.0 }
  background = Uncertain { value: 10.0, low: 7.0, high: 22.0 }
  expect gross.minus(background) == Uncertain { value: 90.0, low: 77.0, high: 95.0 }
}

test "a stated figure's range stops at 0" {
  expect Confidence(0.95).range_of(Stated { value: 1.0, standard_error: 1.0 }).low == 0.0
}
