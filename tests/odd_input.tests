// Any input that's accepted gives ordered, finite ranges, and never a panic or a NaN.

import deadtime { Blindness, Counter, Estimate, Options, Recording, Stated, estimate }
import ./helpers/counters { exactly, never_blind }
import ./helpers/odd {
  Exponent, Percent, expect_uneven, is_ordered, is_sound, wild_intervals, with_margins,
}

fn expect_sound(found: Estimate) {
  expect is_sound(found.rate) and is_sound(found.gross_rate)
  expect is_ordered(found.background) and is_ordered(found.blind_time.seconds)
  if found.averaging is :needs_seconds(needed) {
    expect needed.is_finite() and needed >= found.window.seconds
  }
}

// More gaps than may be strays are under the figure, and some aren't.
fn expect_echoes(times: [Int], limit_ticks: F64) {
  gaps = List.filled_by(times.size - 1, at => times[at + 1] - times[at])
  expect gaps.size.isqrt() / 2 < gaps.count(gap => F64(gap) < limit_ticks) < gaps.size
}

test "any gaps, on any clock" (
  blind_ticks: u16,
  waits: List<u32>,
  scale: Exponent,
  blindness: Blindness,
  percent: Percent,
) {
  var times: List<Int> = [0, blind_ticks], now = Int(blind_ticks)
  for wait in waits {
    now += Int(blind_ticks) + wait
    times.push(now)
  }

  recording = Recording.of_times(times, 0, now + 1, F64.powi(10.0, scale))
  found = estimate(recording, Counter { blindness }, F64(percent) / 100.0) catch :echoing(limit) {
    expect_echoes(times, limit * F64.powi(10.0, scale))
    return
  }

  expect_sound(found)
  expect found.window.count == times.count(time => time > now - found.window.length)
}

type Bits = Int where 0 <= it <= 40
type Clumps = List<(u16, u8, u8)> where 1 <= it.size <= 12

test "gaps in clumps of any length, width and size" (
  clumps: Clumps,
  bits: Bits,
  scale: Exponent,
  blindness: Blindness,
) {
  var times: List<Int> = [0], now = 0
  for (length, width, size) in clumps {
    for at in 0..=Int(size) {
      now += (Int(length) << (bits / 2)) + ((at * Int(width) / 16) << (bits / 4)) + at % 2
      times.push(now)
    }
  }

  recording = Recording.of_times(times, 0, now + 1, F64.powi(10.0, scale))
  found = estimate(recording, Counter { blindness }, 0.05) catch :echoing(limit) {
    expect_echoes(times, limit * F64.powi(10.0, scale))
    return
  }

  expect_sound(found)
}

test "any counts, with any blind time" (
  first: u32,
  rest: List<u32>,
  scale: Exponent,
  blind: Exponent,
  error: Exponent,
  blindness: Blindness,
) {
  recording =
    Recording.of_counts([Int(first)] + rest.map(count => Int(count)), F64.powi(10.0, scale))
  stated = Stated { value: F64.powi(10.0, blind), standard_error: F64.powi(10.0, error) }
  expect_sound(estimate(recording, Counter { blindness, blind_time: :nominal(stated) }, 0.01))
}

test "the ends of every range, together" {
  set_time_limit(120s)
  recording = Recording.of_counts([each(0, 1, 1000, Int.max_value())], each(1e-30, 1.0, 1e30))
  stated = Stated { value: each(0.0, 1e-30, 3.6e-20, 1e30), standard_error: each(0.0, 1e-30, 1e30) }
  options = each(
    Options { confidence: 0.5, saturation: 0.999 },
    Options { confidence: 0.9999, saturation: 0.001, background: :rate(stated) },
  )
  counter = Counter { blindness: each(Blindness.all), blind_time: :calibrated(stated) }
  expect_sound(estimate(recording, counter, each(1e-300, 0.999), options))
}

test "intervals of wildly different lengths" (first: u16, rest: List<(u16, Exponent)>) {
  recording = wild_intervals(first, rest)
  counter = Counter { blindness: :prolonged, blind_time: :nominal(exactly(1e-6)) }

  expect_sound(estimate(recording, counter, 0.001))
}

type CoarseBits = Int where 1 <= it <= 48

test "any clock that's coarser than its ticks, with any start and end" (
  bits: CoarseBits,
  waits: [u8; 24],
  before: u32,
  after: u32,
  scale: Exponent,
  blindness: Blindness,
  learns: Bool,
) {
  var times = List<Int>(), now = 0
  for wait in waits {
    now += Int(wait) << bits
    times.push(now)
  }

  recording = with_margins(times, before, after, scale)
  stated = exactly(1e-6)
  counter = Counter { blindness, blind_time: if learns { :unknown } else { :calibrated(stated) } }
  found = estimate(recording, counter, 0.05) catch problem {
    :echoing(limit) = problem else return expect_uneven(problem, times)
    expect_echoes(times, limit * F64.powi(10.0, scale))
    return
  }

  expect_sound(found)
}

test "a few events can keep an uneven beat" {
  times = [0, 0, 43, 43, 86, 130, 173, 173, 173, 173]
  _ = estimate(Recording.of_times(times, 0, 174, 1.0), never_blind, 0.05) catch problem {
    return expect_uneven(problem, times)
  }

  panic("expected a refusal")
}
