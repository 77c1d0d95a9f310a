// A clock that's coarser than its ticks needn't start or stop the recording on one of its steps.

import deadtime { Recording, estimate }
import ./helpers/counters { calibrated, never_blind }

// Events at a steady 2,000 a second, stamped with whole seconds that are written in milliseconds.
fn stamps(events: Size) -> List<Int> { List.filled_by(events, at => at / 2000 * 1000) }

test "a last step that was only partly watched isn't a fall" {
  found = estimate(Recording.of_times(stamps(98_600), 0, 49_300, 1000.0), never_blind, 0.05)
  expect found.averaging == :precise
  expect found.rate is :single(rate) and rate.low <= 2000.0 <= rate.high
}

test "a first step that the last window reaches with a single tick isn't a burst" {
  found = estimate(Recording.of_times(stamps(100_000), 0, 49_001, 1000.0), never_blind, 0.001)
  expect found.averaging is :needs_seconds(_) and found.window.count == 100_000
  expect found.rate is :single(rate) and rate.low <= 2000.0 <= rate.high
}

test "a steady rate is in range and unchanged, wherever the recording starts and ends" {
  steps = each(2, 5, 30)
  precision = each(0.001, 0.05, 0.5)
  start = each(0, -1, -700)
  for into_step in 1..=1000 by 111 {
    last_stamp = steps * 1000
    stop = last_stamp + into_step

    // The caller has a finer clock, or adds a tick to the last stamp, or cuts up a longer log.
    for (watched, end) in [(stop, stop), (stop, last_stamp + 1), (last_stamp + 1000, stop)] {
      recording = Recording.of_times(stamps(2 * watched), start, end, 1000.0)
      found = estimate(recording, never_blind, precision)
      expect found.averaging is :precise | :needs_seconds(_)
      expect found.rate is :single(rate) and rate.low <= 2000.0 <= rate.high
    }
  }
}

test "a partly watched step doesn't hide saturation" {
  // The counter is blind for 92% of the time.
  busy = calibrated(460e-6)
  for end in 5001..=6000 by 111 {
    expect estimate(Recording.of_times(stamps(2 * end), 0, end, 1000.0), busy, 0.05).rate
      is :at_least(_)
  }
}

test "a partly watched step doesn't hide a real change" {
  times = stamps(80_000) + List.filled_by(3300, at => 40_000 + at / 1000 * 1000)
  found = estimate(Recording.of_times(times, 0, 43_300, 1000.0), never_blind, 0.01)
  expect found.averaging == :rate_changed
  expect found.rate is :single(rate) and rate.low <= 1000.0 <= rate.high < 1100.0
}

test "the forecast allows for a partly watched step" {
  short = estimate(Recording.of_times(stamps(10_600), 0, 5300, 1000.0), never_blind, 0.05)
  :needs_seconds(needed) = short.averaging else panic("expected a forecast")
  end = 1000 * (needed.ceil().to_int() else panic("expected a finite forecast")) + 300
  expect needed < 25.0
  expect estimate(Recording.of_times(stamps(2 * end), 0, end, 1000.0), never_blind, 0.05).averaging
    == :precise
}
