test "a window holds the events from its first tick on, ties included" {
  recording = Recording.of_times([-10, 3, 3, 8, 9], -10, 10, 2.0)
  expect recording.latest(1) == Window { length: 1, count: 1, seconds: 0.5 }
  expect recording.count() == 5
  expect recording.latest(6).count == 2
  expect recording.latest(7).count == 4
  expect recording.latest(recording.length()) == Window { length: 20, count: 5, seconds: 10.0 }
}

test "a window adds up the latest intervals" {
  recording = Recording.of_intervals([
    Interval { count: 9, seconds: 4.0 },
    Interval { count: 0, seconds: 0.5 },
    Interval { count: 5, seconds: 2.0 },
  ])
  expect recording.latest(2) == Window { length: 2, count: 5, seconds: 2.5 }
  expect recording.count() == 14
  expect recording.latest(2).observed_rate() == 2.0
}

test "counts and times stay exact where a float would round" {
  most = Int.max_value()
  expect Recording.of_counts([most - 2, 1], 1.0).latest(2).count == most - 1
  expect Recording.of_times([most - 2, most - 1], 0, most, 1e12).latest(1).count == 1
}

test "bad event times are refused" {
  expect Recording.of_times([], 5, 5, 1.0) fails :empty_recording
  expect Recording.of_times([], -1, Int.max_value(), 1.0) fails :recording_too_long
  expect Recording.of_times([1, 3, 2], 0, 5, 1.0) fails :time_out_of_order(2)
  expect Recording.of_times([-1], 0, 5, 1.0) fails :time_outside_recording(0)
  expect Recording.of_times([1, each(5, 6)], 0, 5, 1.0) fails :time_outside_recording(1)
}

test "bad counts are refused" {
  expect Recording.of_counts([], 1.0) fails :empty_recording
  expect Recording.of_counts([4, -1], 1.0) fails :bad_interval(1)
  expect Recording.of_counts([Int.max_value(), 1], 1.0) fails :recording_too_long
}

test "a bad unit of time is refused" {
  scale = each(0.0, -1.0, 1e-31, 1e31, F64.nan(), F64.infinity())
  expect Recording.of_times([], 0, 5, scale) fails :bad_tick_rate
  expect Recording.of_counts([1], scale) fails :bad_interval(0)
}

test "an event on a window's end belongs to the next" {
  recording = Recording.of_times([-10, 3, 3, 8, 9], -10, 10, 2.0)
  expect (recording.start(), recording.end()) == (-10, 10)
  expect recording.between(-10, 3) == Window { length: 13, count: 1, seconds: 6.5 }
  expect recording.between(3, 8) == Window { length: 5, count: 2, seconds: 2.5 }
}

test "intervals are counted from 0, and a long one doesn't blur a short one's seconds" {
  recording = Recording.of_intervals([
    Interval { count: 9, seconds: 1e30 },
    Interval { count: 2, seconds: 1e-30 },
    Interval { count: 5, seconds: 2.0 },
  ])
  expect (recording.start(), recording.end()) == (0, 3)
  expect recording.between(1, 2) == Window { length: 1, count: 2, seconds: 1e-30 }
}

test "only a start or an end that's between two steps of the clock leaves the time in doubt" {
  recording = Recording.of_times(List.filled_by(30, at => 100 + 10 * at), 75, 395, 1.0)
  expect recording.between(80, 90) == Window { length: 10, count: 0, seconds: 10.0 }
  expect recording.between(75, 100).least_seconds() == 20.0
  expect recording.between(390, 395).most_seconds() == 10.0
}
