// Any input that's accepted gives a history that keeps its rules, and never a panic or a NaN.

import deadtime {
  Blindness, Counter, History, Interval, Options, Recording, Stated, Total, estimate, history,
}
import ./helpers/counters { exactly, fixed }
import ./helpers/odd {
  Exponent, Percent, Runs, StepBits, expect_uneven, has_four_on_a_tick, is_ordered, is_sound,
}

fn is_sound_total(total: Total) -> Bool {
  match total {
    :about(range) => is_ordered(range)
    :at_least(bound) => is_sound(:at_least(bound))
  }
}

fn expect_rules(found: History, recording: Recording, precision: F64) {
  stretches = found.stretches
  expect not stretches[0].starts_with_change
  var reached = recording.start()
  for at, stretch in stretches {
    expect stretch.start == reached < stretch.end
    expect is_sound(stretch.rate) and is_sound(stretch.gross_rate)
    expect (stretch.averaging is :precise) == stretch.rate.is_within(precision)
    if stretch.averaging is not :precise {
      expect at == 0 or stretch.starts_with_change
      expect at + 1 == stretches.size or stretches[at + 1].starts_with_change
      expect (stretch.averaging is :rate_changed) == (stretches.size > 1)
    }

    reached = stretch.end
  }

  expect reached == recording.end()
  expect stretches.sum(each => each.window.count) == recording.count()
  expect is_sound_total(found.total) and is_sound_total(found.gross_total)
  has_one_rate = stretches.all(each => each.rate is :single(_))
  if found.total is :about(_) {
    expect has_one_rate
  } else if has_one_rate {
    // Only waves can do that, which takes a blind time, and a run with more than one interval.
    expect found.blind_time.seconds.high > 0.0
    expect stretches.count(each => each.starts_with_change) + 1 < recording.length()
  }
}

test "any runs of counts" (runs: Runs, blindness: Blindness, percent: Percent, background: u8) {
  counts = runs.flat_map(((length, count)) => List.filled(1 + length / 8, Int(count) % 1100))
  recording = Recording.of_counts(counts, 1.0)
  counter = Counter { ..fixed, blindness }
  precision = F64(percent) / 100.0
  stated = Stated { value: F64(background), standard_error: 1.0 }
  options = Options { background: :rate(stated), max_rate: 1500.0 }
  found = history(recording, counter, precision, options)
  expect_rules(found, recording, precision)

  // Each stretch has the answer that an estimate gives for it alone.
  for stretch in found.stretches {
    alone = Recording.of_counts([counts[stretch.start..stretch.end].sum()], stretch.window.seconds)
    expect stretch.rate == estimate(alone, counter, precision, options).rate
    expect stretch.start_seconds == F64(stretch.start)
  }
}

test "intervals of wildly different lengths" (
  first: u16,
  rest: List<(u16, Exponent)>,
  blind: Exponent,
  blindness: Blindness,
) {
  intervals = rest.map(((count, scale)) => Interval { count, seconds: F64.powi(10.0, scale) })
  recording = Recording.of_intervals([Interval { count: first, seconds: 1.0 }] + intervals)
  stated = exactly(each(0.0, F64.powi(10.0, blind)))
  counter = Counter { blindness, blind_time: :calibrated(stated) }
  expect_rules(history(recording, counter, 0.1), recording, 0.1)
}

test "bursts and lulls on any clock, with any start and end" (
  runs: Runs,
  bits: StepBits,
  before: u32,
  after: u32,
  scale: Exponent,
  blindness: Blindness,
  percent: Percent,
) {
  step = 1 << bits
  var times = List<Int>(), now = 0
  for (events, wait) in runs {
    for at in 0..Int(events) {
      now += (Int(wait) + at % 3) / 2 * step
      times.push(now)
    }
  }

  recording = Recording.of_times(times, -Int(before), now + 1 + after, F64.powi(10.0, scale))
  stated = exactly(each(0.0, 1e-6))
  precision = F64(percent) / 100.0
  counter = Counter { blindness, blind_time: :calibrated(stated) }
  found = history(recording, counter, precision) catch problem {
    return expect_uneven(problem, times)
  }

  expect_rules(found, recording, precision)

  // With a flash among so few ticks, their divisor may not be taken for the clock's step.
  may_flash = Set.of(times).size <= 20 and has_four_on_a_tick(times)
  for stretch in found.stretches {
    expect stretch.window.count == times.count(time => stretch.start <= time < stretch.end)
    if times.size > 0 and times[0] < now and stretch.start > recording.start() and not may_flash {
      expect stretch.start % step == 0
    }
  }
}

test "the ends of every range, together" {
  set_time_limit(120s)
  most = Int.max_value()
  scale = each(1e-30, 1.0, 1e30)
  recording = each(
    Recording.of_counts([0], scale),
    Recording.of_counts([most / 2, 0, 1, most / 2], scale),
    Recording.of_counts(List.filled(4, most / 4), scale),
    Recording.of_times([], -most, 0, scale),
    Recording.of_times(List.filled(30, 0) + List.filled(30, most - 1), 0, most, scale),
    Recording.of_times(List.filled_by(60, at => Int.min_value() + at), Int.min_value(), -1, scale),
  )
  stated = Stated { value: each(0.0, 1e-30, 3.6e-20, 1e30), standard_error: each(0.0, 1e30) }
  options = each(
    Options { confidence: 0.5, saturation: 0.999, max_rate: 1.0 },
    Options { confidence: 0.9999, saturation: 0.001, background: :rate(stated) },
  )
  counter = Counter { blindness: each(Blindness.all), blind_time: :calibrated(stated) }
  precision = each(1e-300, 0.999)
  expect_rules(history(recording, counter, precision, options), recording, precision)
}

test "no neighbors hide a hundred events at a fixed counter's peak" {
  tenths = each(1, 2, 5, 40)
  precision = each(0.01, 0.3)
  for usual in 0..=100 {
    side = List.filled(100, usual)
    recording = Recording.of_counts(side + List.filled(tenths, 100) + side, 0.1)
    expect history(recording, fixed, precision).total is :at_least(_)
  }
}

test "nor a hundred event times there" {
  for gap in 1001..1500 by 7 {
    past = List.filled_by(3000, at => (at - 3000) * gap)
    future = List.filled_by(3000, at => 100_000 + at * gap)
    times = past + List.filled_by(100, at => at * 1000) + future
    recording = Recording.of_times(times, past[0], 100_000 + 3000 * gap, 1e6)
    expect history(recording, fixed, 0.05).total is :at_least(_)
  }
}

test "a change that an estimate finds at the end is found in the middle too" {
  (usual, other) = each((50, 58), (50, 42), (20, 27), (80, 84), (2, 0))
  var seen = 0
  for tenths in 1..80 {
    past = List.filled(300, usual)
    cut_short = past + List.filled(Size(tenths), other)
    if estimate(Recording.of_counts(cut_short, 0.1), fixed, 1e-6).averaging is :rate_changed {
      found = history(Recording.of_counts(cut_short + past, 0.1), fixed, 1e-6)
      expect found.stretches.map(each => each.end) == [300, 300 + tenths, 600 + tenths]
      seen += 1
    }
  }

  expect 0 < seen < 79
}
