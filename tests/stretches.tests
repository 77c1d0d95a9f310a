// The stretches of a history, on recordings with no luck in them.

import deadtime {
  Counter, History, Interval, Options, Problem, Recording, Stated, estimate, history,
}
import ./helpers/counters { exactly, fixed, never_blind, runs_of, unknown }

fn ends(found: History) -> List<Int> { found.stretches.map(stretch => stretch.end) }

test "a jam in the middle is a stretch of its own, with a lower bound" {
  found = history(runs_of([(10, 200), (5, 950), (4, 500)]), fixed, 0.05)
  [first, jam, last] = found.stretches else panic("expected three stretches")
  expect (first.start, first.end, first.start_seconds, first.window.seconds) == (0, 10, 0.0, 10.0)
  expect (jam.start, jam.end, jam.start_seconds, jam.window.seconds) == (10, 15, 10.0, 5.0)
  expect (last.start, last.end, last.start_seconds, last.window.seconds) == (15, 19, 15.0, 4.0)
  expect found.stretches.map(each => each.window.count) == [2000, 4750, 2000]
  expect found.stretches.map(each => each.averaging) == [:precise, :rate_changed, :precise]
  expect found.stretches.map(each => each.starts_with_change) == [false, true, true]
  expect first.rate is :single(rate) and rate.value == 250.0
  expect jam.rate is :at_least(bound) and bound.low.is_near(9000.0, 1e-6)
  expect last.rate is :single(rate) and rate.value == 1000.0
}

test "stretches are as short as an estimate's window, and a leftover joins its neighbor" {
  expect estimate(runs_of([(40, 200)]), fixed, 0.05).window.length == 9
  expect ends(history(runs_of([(36, 200)]), fixed, 0.05)) == [9, 18, 27, 36]
  expect ends(history(runs_of([(35, 200)]), fixed, 0.05)) == [9, 18, 35]
}

test "a leftover never joins a neighbor across a change" {
  found = history(runs_of([(20, 200), (2, 100), (18, 200)]), fixed, 0.05)
  expect ends(found) == [9, 20, 22, 31, 40]
  expect found.stretches.map(each => each.averaging is :precise) == [true, true, false, true, true]
  expect found.stretches.map(each => each.starts_with_change) == [false, false, true, true, false]
}

test "a leftover that spoils its neighbor joins the next one too" {
  // The last eight seconds have only background, which isn't quite a change.
  options = Options { background: :rate(exactly(100.0)) }
  var longest = 0
  for seconds in 300..340 {
    stretches = history(runs_of([(seconds, 120), (8, 100)]), never_blind, 0.2, options).stretches
    expect stretches.all(each => each.averaging is :precise) and stretches[0].end <= 32
    longest = max(longest, stretches[stretches.size - 1].window.length)
  }

  expect 2 * 32 < longest < 3 * 32
}

test "intervals of different lengths are divided by their seconds" {
  long = Interval { count: 20_000, seconds: 100.0 }
  short = List.filled(18, Interval { count: 200, seconds: 1.0 })
  found = history(Recording.of_intervals([long] + short + [long]), fixed, 0.05)
  expect ends(found) == [1, 10, 19, 20]
  expect found.stretches.map(each => each.start_seconds) == [0.0, 100.0, 109.0, 118.0]
}

test "a short recording is one stretch, with an estimate's answer and forecast" {
  [only] = history(runs_of([(3, 200)]), fixed, 0.05).stretches else panic("expected one stretch")
  expect only.rate is :single(rate)
    and rate.value == 250.0
    and rate.low.is_near(230.3, 0.05)
    and rate.high.is_near(270.9, 0.05)
  expect only.averaging is :needs_seconds(needed) and needed.is_near(8.1, 0.05)
}

test "so is any steady recording that misses the precision" {
  recording = runs_of([(3, each(0, 200, 950))])
  options = Options { background: each(:absent, :counted(Interval { count: 300, seconds: 1.0 })) }
  counter = Counter { ..fixed, blind_time: :nominal(Stated { value: 0.001, standard_error: 1e-6 }) }
  wanted = estimate(recording, counter, 0.05, options)
  found = history(recording, counter, 0.05, options)
  expect (found.blind_time, found.background) == (wanted.blind_time, wanted.background)
  expect found.stretches is [only]
    and (only.rate, only.gross_rate) == (wanted.rate, wanted.gross_rate)
    and (only.window, only.averaging) == (wanted.window, wanted.averaging)
    and not only.starts_with_change
}

test "a lucky second of background isn't a precise stretch" {
  background = exactly(20.4)
  options = Options { background: :rate(background), confidence: 0.6827 }
  found = history(runs_of([(1, 32), (999, 20)]), fixed, 0.6, options)
  expect found.stretches is [only] and only.averaging is not :precise
}

test "cuts fall on the steps of a coarse clock, wherever the recording starts and ends" {
  // Whole seconds that are written in milliseconds, with 200 events in each and then 500.
  times = List.filled_by(8000, at => 7 + at / 200 * 1000)
    + List.filled_by(50_000, at => 40_007 + at / 500 * 1000)
  recording = Recording.of_times(times, each(7, -300), each(139_008, 139_500, 140_007), 1000.0)
  found = history(recording, fixed, 0.05)
  expect found.stretches.size >= 8 and found.stretches[1..].all(each => each.start % 1000 == 7)
  expect found.stretches.filter(each => each.starts_with_change) is [only] and only.start == 40_007
  for stretch in found.stretches {
    truth = if stretch.start < 40_007 { 250.0 } else { 1000.0 }
    expect stretch.averaging == :precise
    expect stretch.rate is :single(rate) and rate.low <= truth <= rate.high
  }
}

test "it refuses what an estimate does, with the same problem" {
  jammed = Options { background: :counted(Interval { count: 990, seconds: 1.0 }) }
  (counter, precision, options, wanted): (Counter, F64, Options, Problem) = each(
    (fixed, 1.0, Options { confidence: 2.0 }, :bad_precision),
    (fixed, 0.1, Options { confidence: 2.0 }, :bad_confidence),
    (fixed, 0.1, Options { saturation: 1.0 }, :bad_saturation),
    (fixed, 0.1, Options { max_rate: 0.0 }, :bad_max_rate),
    (fixed, 0.1, jammed, :background_near_saturation),
    (unknown, 0.1, jammed, :blind_time_unknown),
  )
  expect history(runs_of([(5, 5)]), counter, precision, options) fails problem and problem == wanted
}
