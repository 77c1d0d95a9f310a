// A clock that's coarser than its ticks needn't start or stop the recording on one of its steps.

import deadtime { Counter, Recording, Stated, estimate }

const counter = Counter {
  blindness: :fixed,
  blind_time: :calibrated(Stated { value: 0.0, standard_error: 0.0 }),
}

// Events at a steady 2,000 a second, stamped with whole seconds that are written in milliseconds.
fn stamps(events: Size) -> List<Int> { List.filled_by(events, at => at / 2000 * 1000) }

test "a last step that was only partly watched isn't a fall" {
  found = estimate(Recording.of_times(stamps(98_600), 0, 49_300, 1000.0), counter, 0.05)
  expect found.averaging == :precise
  expect found.rate is :single(rate) and rate.low <= 2000.0 <= rate.high
}

test "a first step that the last window reaches with a single tick isn't a burst" {
  found = estimate(Recording.of_times(stamps(100_000), 0, 49_001, 1000.0), counter, 0.001)
  expect found.averaging is :needs_seconds(_) and found.window.count == 100_000
  expect found.rate is :single(rate) and rate.low <= 2000.0 <= rate.high
}
