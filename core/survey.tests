import ../tests/helpers/model { fixed_model }

// Where the first change shows from the start, and from the end.
fn from_each_end(recording: Recording, blind_time: F64 = 0.0) -> (Int?, Int?) {
  start = Mark { at: recording.start(), count: 0 }
  end = Mark { at: recording.end(), count: recording.count() }
  model = fixed_model(blind_time)
  (first_change(recording, start, end, model)?.at, first_change(recording, end, start, model)?.at)
}

fn bump(usual: Int, other: Int, tenths: Size) -> Recording {
  side = List.filled(100, usual)
  Recording.of_counts(side + List.filled(tenths, other) + side, 0.1)
}

test "a change in the middle takes six standard errors of the blinded count" {
  // In a second, 500 events have a standard error of 11.2. A Poisson count would have 22.4.
  sign = each(-1, 1)
  expect from_each_end(bump(50, 50 + 6 * sign, 10), 0.001) == (none, none)
  expect from_each_end(bump(50, 50 + 8 * sign, 10), 0.001) == (100, 110)
}

test "four events are a burst, and three aren't" {
  count = each(3, 4)
  quiet = Interval { count: 10, seconds: 1000.0 }
  counted = Recording.of_intervals([quiet, Interval { count, seconds: 0.1 }, quiet])
  expect from_each_end(counted) == if count == 4 { (1, 2) } else { (none, none) }

  usual = List.filled_by(20, at => 500_000 + at * 1_000_000)
  burst = List.filled_by(count, at => 10_000_000 + at)
  timed = Recording.of_times((usual + burst).sorted(), 0, 20_000_000, 1e4)
  expect from_each_end(timed) == if count == 4 { (10_000_000, 10_000_004) } else { (none, none) }
}

test "the event that a burst ends at is no evidence for it" {
  // Four events in a given hundredth of the mean gap are convincing. But any event is followed by
  // three more so soon about once in six million, which a long recording would meet.
  usual = List.filled_by(200, at => 5000 + at * 10_000)
  burst = [1_000_000, 1_000_033, 1_000_066, 1_000_099]
  expect from_each_end(Recording.of_times((usual + burst).sorted(), 0, 2_000_000, 1.0))
    == (none, none)
}

test "a partial step of the clock isn't a change, even with too few events to be sure of it" {
  per_step = each(5, 2000)
  times = List.filled_by(4 * per_step, at => at / per_step * 1_000_000)
  recording = Recording.of_times(times, each(0, -999_999), each(3_000_001, 3_999_999), 1e6)
  expect from_each_end(recording) == (none, none)
}

test "a brief interval isn't lost beside long ones" {
  long = Interval { count: 1000, seconds: 1e30 }
  recording = Recording.of_intervals([long, Interval { count: 1000, seconds: 1e-30 }, long])
  expect from_each_end(recording) == (1, 2)
}

type FewCounts = List<u8> where 1 <= it.size <= 12

test "the corners show a change wherever trying every split would" (counts: FewCounts) {
  model = fixed_model(0.0)
  part = List.filled_by(counts.size + 1, end => counts[..end].sum(count => 100 + Int(count) / 2))
  var has_change = false
  for end in 2..counts.size + 1 {
    for cut in 1..end {
      before = Interval { count: part[cut], seconds: F64(cut) }
      after = Interval { count: part[end] - part[cut], seconds: F64(end - cut) }
      fit = fit_of_rise(before, after, false, model) else fit_of_rise(after, before, false, model)
      if fit is not none { has_change = true }
    }
  }

  recording = Recording.of_counts(counts.map(count => 100 + Int(count) / 2), 1.0)
  expect (from_each_end(recording).0 is not none) == has_change
}
