// Makes a recording from a caller's times or counts, or says what's wrong with them.

part of recording

// Takes the time of each event, oldest first, from a counter that was watched for the ticks
// `start..end`. So `end` is the first tick that wasn't watched, and no event can be on it. Times
// are whole ticks of the caller's clock, so that short gaps stay exact in a long recording.
pub fn Recording.of_times(
  take times: List<Int>,
  start: Int,
  end: Int,
  ticks_per_second: F64,
) -> Recording fails Problem {
  claim succeeds
    == (0 < end - start <= Int.max_value()
      and 1e-30 <= ticks_per_second <= 1e30
      and (old times).is_sorted()
      and (old times).all(time => start <= time < end))
  claim if succeeds {
    every length: Int {
      result.count_in_last(length) == (old times).count(time => time >= end - length)
    }
  }

  claim if succeeds {
    every from: Int {
      every to: Int {
        result.count_between(from, to) == (old times).count(time => from <= time < to)
          and identical(result.seconds_between(from, to), F64(to - from) / ticks_per_second)
      }
    }
  }

  claim if succeeds { result.start() == start and result.length() == end - start }
  claim if succeeds { result.has_gaps() == ((old times).size >= 2) }
  claim if succeeds {
    every length: Int {
      identical(result.seconds_in_last(length), F64(length) / ticks_per_second)
    }
  }

  if end <= start { fail :empty_recording }
  if end.checked_sub(start) is none { fail :recording_too_long }
  if not is_usable_scale(ticks_per_second) { fail :bad_tick_rate }
  for at, time in times {
    if not (start <= time < end) { fail :time_outside_recording(at) }
    if at > 0 and time < times[at - 1] { fail :time_out_of_order(at) }
  }

  clock = Clock(times, start, end, ticks_per_second)
  Recording { events: :timed(Times { ticks: times, start, end, clock }) }
}

// Takes intervals that follow one another, oldest first. Their lengths may differ.
pub fn Recording.of_intervals(take intervals: List<Interval>) -> Recording fails Problem {
  claim succeeds
    == ((old intervals).size > 0
      and (old intervals).all(each => each.count >= 0 and 1e-30 <= each.seconds <= 1e30)
      and (old intervals).sum(each => each.count) <= Int.max_value())
  claim if succeeds {
    result.length() == (old intervals).size and not result.has_gaps()
  }

  claim if succeeds {
    every length in 1..=(old intervals).size {
      result.count_in_last(length) == total_of_last(old intervals, length)
        and identical(result.seconds_in_last(length), seconds_of_last(old intervals, length))
    }
  }

  claim if succeeds { result.start() == 0 }
  claim if succeeds {
    every to in 0..=(old intervals).size {
      every from in 0..to {
        result.count_between(from, to) == (old intervals)[from..to].sum(each => each.count)
          and identical(
            result.seconds_between(from, to),
            (old intervals)[from..to].sum(each => each.seconds),
          )
      }
    }
  }

  if intervals.is_empty() { fail :empty_recording }
  var total = 0
  for at, interval in intervals {
    if not interval.is_valid() { fail :bad_interval(at) }
    total = total.checked_add(interval.count) else fail :recording_too_long
  }

  Recording { events: :counted(Counts { intervals }) }
}

// Takes the counts of equally long intervals that follow one another, oldest first.
pub fn Recording.of_counts(counts: [Int], seconds_each: F64) -> Recording fails Problem {
  claim succeeds
    == (counts.size > 0
      and counts.all(count => count >= 0)
      and 1e-30 <= seconds_each <= 1e30
      and counts.sum() <= Int.max_value())
  claim if succeeds { result.length() == counts.size and not result.has_gaps() }
  claim if succeeds {
    every length in 1..=counts.size {
      result.count_in_last(length) == counts[counts.size - length..].sum()
    }
  }

  claim if succeeds {
    every length in 1..=counts.size {
      identical(
        result.seconds_in_last(length),
        counts[counts.size - length..].sum(_ => seconds_each),
      )
    }
  }

  claim if succeeds { result.start() == 0 }
  claim if succeeds {
    every to in 0..=counts.size {
      every from in 0..to { result.count_between(from, to) == counts[from..to].sum() }
    }
  }

  intervals = counts.map(count => Interval { count, seconds: seconds_each })
  prove every from in 0..counts.size {
    identical(intervals[from..].sum(each => each.seconds), counts[from..].sum(_ => seconds_each))
  } by {
    equal_seconds_add_up(intervals[from..], counts[from..], seconds_each)
  }

  Recording.of_intervals(intervals)
}

proof fn equal_seconds_add_up(intervals: [Interval], counts: [Int], seconds_each: F64) {
  require intervals.size == counts.size
  require every each in intervals { identical(each.seconds, seconds_each) }
  claim identical(intervals.sum(each => each.seconds), counts.sum(_ => seconds_each))

  last = counts.size - 1
  if last >= 0 {
    equal_seconds_add_up(intervals[..last], counts[..last], seconds_each)
  }
}
