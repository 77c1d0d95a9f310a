// Any input that's accepted gives a history that keeps its rules, and never a panic or a NaN.

import deadtime { Blindness, Counter, History, Recording, Total, estimate, history }
import ./helpers/counters { exactly, fixed }
import ./helpers/odd {
  Exponent, Percent, Runs, StepBits, bursts_and_lulls, counts_in, each_extreme, expect_uneven,
  has_four_on_a_tick, is_ordered, is_sound, options_over, wild_intervals, with_margins,
}

fn is_sound_total(total: Total) -> Bool {
  match total {
    :about(range) => is_ordered(range)
    :at_least(bound) => is_sound(:at_least(bound))
  }
}

fn expect_rules(found: History, recording: Recording, precision: F64) {
  stretches = found.stretches
  expect not stretches[0].starts_with_change
  var reached = recording.start()
  for at, stretch in stretches {
    expect stretch.start == reached < stretch.end
    expect is_sound(stretch.rate) and is_sound(stretch.gross_rate)
    expect (stretch.averaging is :precise) == stretch.rate.is_within(precision)
    if stretch.averaging is not :precise {
      expect at == 0 or stretch.starts_with_change
      expect at + 1 == stretches.size or stretches[at + 1].starts_with_change
      expect (stretch.averaging is :rate_changed) == (stretches.size > 1)
    }

    reached = stretch.end
  }

  expect reached == recording.end()
  expect stretches.sum(each => each.window.count) == recording.count()
  expect is_sound_total(found.total) and is_sound_total(found.gross_total)
  has_one_rate = stretches.all(each => each.rate is :single(_))
  if found.total is :about(_) {
    expect has_one_rate
  } else if has_one_rate {
    // Only waves can do that, which takes a blind time, and a run with more than one interval.
    expect found.blind_time.seconds.high > 0.0
    expect stretches.count(each => each.starts_with_change) + 1 < recording.length()
  }
}

test "any runs of counts" (runs: Runs, blindness: Blindness, percent: Percent, background: u8) {
  counts = counts_in(runs)
  recording = Recording.of_counts(counts, 1.0)
  counter = Counter { ..fixed, blindness }
  precision = F64(percent) / 100.0
  options = options_over(background)
  found = history(recording, counter, precision, options)
  expect_rules(found, recording, precision)

  // Each stretch has the answer that an estimate gives for it alone.
  for stretch in found.stretches {
    alone = Recording.of_counts([counts[stretch.start..stretch.end].sum()], stretch.window.seconds)
    expect stretch.rate == estimate(alone, counter, precision, options).rate
    expect stretch.start_seconds == F64(stretch.start)
  }
}

test "intervals of wildly different lengths" (
  first: u16,
  rest: List<(u16, Exponent)>,
  blind: Exponent,
  blindness: Blindness,
) {
  recording = wild_intervals(first, rest)
  stated = exactly(each(0.0, F64.powi(10.0, blind)))
  counter = Counter { blindness, blind_time: :calibrated(stated) }
  expect_rules(history(recording, counter, 0.1), recording, 0.1)
}

test "bursts and lulls on any clock, with any start and end" (
  runs: Runs,
  bits: StepBits,
  before: u32,
  after: u32,
  scale: Exponent,
  blindness: Blindness,
  percent: Percent,
) {
  step = 1 << bits
  times = bursts_and_lulls(runs, step)
  recording = with_margins(times, before, after, scale)
  stated = exactly(each(0.0, 1e-6))
  precision = F64(percent) / 100.0
  counter = Counter { blindness, blind_time: :calibrated(stated) }
  found = history(recording, counter, precision) catch problem {
    return expect_uneven(problem, times)
  }

  expect_rules(found, recording, precision)

  // With a flash among so few ticks, their divisor may not be taken for the clock's step.
  may_flash = Set.of(times).size <= 20 and has_four_on_a_tick(times)
  for stretch in found.stretches {
    expect stretch.window.count == times.count(time => stretch.start <= time < stretch.end)
    if times.first() != times.last() and stretch.start > recording.start() and not may_flash {
      expect stretch.start % step == 0
    }
  }
}

test "the ends of every range, together" {
  set_time_limit(120s)
  (recording, counter, options) = each_extreme()
  precision = each(1e-300, 0.999)
  expect_rules(history(recording, counter, precision, options), recording, precision)
}

test "no neighbors hide a hundred events at a fixed counter's peak" {
  tenths = each(1, 2, 5, 40)
  precision = each(0.01, 0.3)
  for usual in 0..=100 {
    side = List.filled(100, usual)
    recording = Recording.of_counts(side + List.filled(tenths, 100) + side, 0.1)
    expect history(recording, fixed, precision).total is :at_least(_)
  }
}

test "nor a hundred event times there" {
  for gap in 1001..1500 by 7 {
    past = List.filled_by(3000, at => (at - 3000) * gap)
    future = List.filled_by(3000, at => 100_000 + at * gap)
    times = past + List.filled_by(100, at => at * 1000) + future
    recording = Recording.of_times(times, past[0], 100_000 + 3000 * gap, 1e6)
    expect history(recording, fixed, 0.05).total is :at_least(_)
  }
}

test "a change that an estimate finds at the end is found in the middle too" {
  (usual, other) = each((50, 58), (50, 42), (20, 27), (80, 84), (2, 0))
  var seen = 0
  for tenths in 1..80 {
    past = List.filled(300, usual)
    cut_short = past + List.filled(Size(tenths), other)
    if estimate(Recording.of_counts(cut_short, 0.1), fixed, 1e-6).averaging is :rate_changed {
      found = history(Recording.of_counts(cut_short + past, 0.1), fixed, 1e-6)
      expect found.stretches.map(each => each.end) == [300, 300 + tenths, 600 + tenths]
      seen += 1
    }
  }

  expect 0 < seen < 79
}
