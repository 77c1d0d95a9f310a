// The averaging tries many windows, so it mustn't stop at one that's precise only by luck.

import deadtime { Options, Recording, estimate }
import ./helpers/counters { exactly, fixed, prolonged }

test "a lucky second of background isn't a source" {
  // The background alone reads 20 a second, and 32 or more about once in 120 seconds.
  recording = Recording.of_counts(List.filled(999, 20) + [32], 1.0)
  background = exactly(20.4)
  options = Options { background: :rate(background), confidence: 0.6827 }
  found = estimate(recording, fixed, 0.6, options)
  expect found.averaging is not :precise
  expect found.rate is :single(rate) and rate.low <= 0.0 <= rate.high
}

test "a lucky dip doesn't hide that a counter has been saturated all along" {
  // The peak is 36.8 in each tenth of a second, with a standard error of 3.1.
  recording = Recording.of_counts(List.filled(999, 37) + [28], 0.1)
  expect estimate(recording, prolonged, 0.5, Options { confidence: 0.6827 }).rate is :at_least(_)
}
