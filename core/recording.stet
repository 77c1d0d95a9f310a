// What a counter recorded, and the exact count in each of its stretches.

import ./clock/steps { Clock }
import ./problem { Problem }
import ./window { Interval, Window, is_usable_scale }

pub type Recording { internal readonly events: Events }

internal type Events = timed(Times) | counted(Counts)

internal type Times {
  internal readonly ticks: List<Int>,
  internal readonly start: Int,
  internal readonly end: Int,
  internal readonly clock: Clock,
}
  claim 0 < @end - @start <= Int.max_value()
  claim @ticks.is_sorted()
  claim every tick in @ticks { @start <= tick < @end }

internal type Counts { internal readonly intervals: List<Interval> }
  claim @intervals.size > 0
  claim every interval in @intervals { interval.is_valid() }

// Takes the time of each event, oldest first, from a counter that was watched for the ticks
// `start..end`. So `end` is the first tick that wasn't watched, and no event can be on it. Times
// are whole ticks of the caller's clock, so that short gaps stay exact in a long recording.
pub fn Recording.of_times(
  take times: List<Int>,
  start: Int,
  end: Int,
  ticks_per_second: F64,
) -> Recording fails Problem {
  claim succeeds
    == (0 < end - start <= Int.max_value()
      and 1e-30 <= ticks_per_second <= 1e30
      and (old times).is_sorted()
      and (old times).all(time => start <= time < end))
  claim if succeeds {
    every length: Int {
      result.count_in_last(length) == (old times).count(time => time >= end - length)
    }
  }

  claim if succeeds {
    every from: Int {
      every to: Int {
        result.count_between(from, to) == (old times).count(time => from <= time < to)
          and identical(result.seconds_between(from, to), F64(to - from) / ticks_per_second)
      }
    }
  }

  claim if succeeds { result.start() == start and result.length() == end - start }
  claim if succeeds { result.has_gaps() == ((old times).size >= 2) }
  claim if succeeds {
    every length: Int {
      identical(result.seconds_in_last(length), F64(length) / ticks_per_second)
    }
  }

  if end <= start { fail :empty_recording }
  if end.checked_sub(start) is none { fail :recording_too_long }
  if not is_usable_scale(ticks_per_second) { fail :bad_tick_rate }
  for at, time in times {
    if not (start <= time < end) { fail :time_outside_recording(at) }
    if at > 0 and time < times[at - 1] { fail :time_out_of_order(at) }
  }

  clock = Clock(times, start, end, ticks_per_second)
  Recording { events: :timed(Times { ticks: times, start, end, clock }) }
}

// Takes intervals that follow one another, oldest first. Their lengths may differ.
pub fn Recording.of_intervals(take intervals: List<Interval>) -> Recording fails Problem {
  claim succeeds
    == ((old intervals).size > 0
      and (old intervals).all(each => each.count >= 0 and 1e-30 <= each.seconds <= 1e30)
      and (old intervals).sum(each => each.count) <= Int.max_value())
  claim if succeeds {
    result.length() == (old intervals).size and not result.has_gaps()
  }

  claim if succeeds {
    every length in 1..=(old intervals).size {
      result.count_in_last(length) == total_of_last(old intervals, length)
        and identical(result.seconds_in_last(length), seconds_of_last(old intervals, length))
    }
  }

  claim if succeeds { result.start() == 0 }
  claim if succeeds {
    every to in 0..=(old intervals).size {
      every from in 0..to {
        result.count_between(from, to) == (old intervals)[from..to].sum(each => each.count)
          and identical(
            result.seconds_between(from, to),
            (old intervals)[from..to].sum(each => each.seconds),
          )
      }
    }
  }

  if intervals.is_empty() { fail :empty_recording }
  var total = 0
  for at, interval in intervals {
    if not interval.is_valid() { fail :bad_interval(at) }
    total = total.checked_add(interval.count) else fail :recording_too_long
  }

  Recording { events: :counted(Counts { intervals }) }
}

// Takes the counts of equally long intervals that follow one another, oldest first.
pub fn Recording.of_counts(counts: [Int], seconds_each: F64) -> Recording fails Problem {
  claim succeeds
    == (counts.size > 0
      and counts.all(count => count >= 0)
      and 1e-30 <= seconds_each <= 1e30
      and counts.sum() <= Int.max_value())
  claim if succeeds { result.length() == counts.size and not result.has_gaps() }
  claim if succeeds {
    every length in 1..=counts.size {
      result.count_in_last(length) == counts[counts.size - length..].sum()
    }
  }

  claim if succeeds {
    every length in 1..=counts.size {
      identical(
        result.seconds_in_last(length),
        counts[counts.size - length..].sum(_ => seconds_each),
      )
    }
  }

  claim if succeeds { result.start() == 0 }
  claim if succeeds {
    every to in 0..=counts.size {
      every from in 0..to { result.count_between(from, to) == counts[from..to].sum() }
    }
  }

  intervals = counts.map(count => Interval { count, seconds: seconds_each })
  prove every from in 0..counts.size {
    identical(intervals[from..].sum(each => each.seconds), counts[from..].sum(_ => seconds_each))
  } by {
    equal_seconds_add_up(intervals[from..], counts[from..], seconds_each)
  }

  Recording.of_intervals(intervals)
}

// The recording's first tick, or 0 for intervals.
pub fn Recording.start(self) -> Int {
  match @events {
    :timed(times) => times.start
    :counted(_) => 0
  }
}

// The first tick after the recording, or the number of its intervals.
pub fn Recording.end(self) -> Int {
  claim result == @start() + @length()

  @start() + @length()
}

// The length of the whole recording, in ticks or in intervals.
pub fn Recording.length(self) -> Int {
  claim result >= 1

  match @events {
    :timed(times) => times.end - times.start
    :counted(counts) => counts.intervals.size
  }
}

// How many events the whole recording holds.
pub fn Recording.count(self) -> Int {
  claim result == @count_in_last(@length())
  claim result == @count_between(@start(), @end())

  @latest(@length()).count
}

// The shortest length that the recording resolves: one interval, or the clock's possible step.
internal fn Recording.step(self) -> Int {
  claim result >= 1

  match @events {
    :timed(times) => times.clock.possible_step
    :counted(_) => 1
  }
}

// The last `length` ticks or intervals.
pub fn Recording.latest(self, length: Int) -> Window {
  require 1 <= length <= @length()
  claim result.length == length and result.count == @count_in_last(length)
  claim identical(result.seconds, @seconds_in_last(length))
  claim result.is_valid()
  claim if @step() == 1 { result.least_watched == 1.0 }

  @between(@end() - length, @end())
}

// The ticks or intervals `start..end`.
internal fn Recording.between(self, start: Int, end: Int) -> Window {
  require @start() <= start < end <= @end()
  claim @has_part(start, end, result) and result.is_valid()
  claim if @step() == 1 { result.least_watched == 1.0 }

  length = end - start
  match @events {
    :timed(times) => {
      (least_watched, most_watched) = times.clock.watched_before(end, length)
      Window {
        length,
        count: times.count_before(end) - times.count_before(start),
        seconds: times.clock.seconds(length),
        least_watched,
        most_watched,
      }
    }
    :counted(counts) => {
      intervals = counts.intervals[start..end]
      proof seconds_are_bounded(intervals)
      Window {
        length,
        count: intervals.sum(each => each.count),
        seconds: intervals.sum(each => each.seconds),
      }
    }
  }
}

// The seconds from the recording's start to each of these ticks or intervals, which are in order.
internal fn Recording.seconds_until(self, places: [Int]) -> List<F64> {
  proved require places.is_sorted() and places.all(place => @start() <= place <= @end())
  claim result.size == places.size
  claim every at in 0..places.size {
    identical(result[at], @seconds_between(@start(), places[at]))
  }

  match @events {
    :timed(times) => places.map(place => times.clock.seconds(place - times.start))
    :counted(counts) => {
      var until = List<F64>(), here = 0, seconds = 0.0
      for at, place in places {
        invariant until.size == at and here == if at == 0 { 0 } else { places[at - 1] }

        while here < place {
          invariant 0 <= here <= place and identical(seconds, @seconds_between(0, here))

          seconds += counts.intervals[here].seconds
          here += 1
        }

        until.push(seconds)
      }

      until
    }
  }
}

internal fn Times.count_before(self, end: Int) -> Int { @ticks.partition_point(tick => tick < end) }

internal fn Recording.is_timed(self) -> Bool { @events is :timed(_) }

// Whether an interval or a step of the clock begins in `start..end`.
internal fn Recording.has_step_in(self, start: Int, end: Int) -> Bool {
  :timed(times) = @events else return true
  times.clock.has_step_in(start, end)
}

// The first place to cut that's at least these seconds after `start`, or else `limit`.
internal fn Recording.cut_after(self, start: Int, seconds: F64, limit: Int) -> Int {
  require @start() <= start < limit <= @end()
  claim start < result <= limit

  match @events {
    :timed(times) => {
      tick =
        start + (seconds * times.clock.ticks_per_second).ceil().to_int_clamped(1, limit - start)
      tick + min(times.clock.ticks_to_step(tick), limit - tick)
    }
    :counted(counts) => {
      var end = start + 1, passed = counts.intervals[start].seconds
      while end < limit and passed < seconds {
        passed += counts.intervals[end].seconds
        end += 1
      }

      end
    }
  }
}

// Whether the window is one of the recording's latest stretches, with exactly its count and
// seconds.
pub spec fn Recording.ends_with(self, window: Window) -> Bool {
  1 <= window.length <= @length()
    and window.count == @count_in_last(window.length)
    and identical(window.seconds, @seconds_in_last(window.length))
    and (@step() > 1 or window.least_watched == 1.0)
}

// Whether the window is the recording's ticks or intervals `start..end`, with exactly their count
// and seconds.
pub spec fn Recording.has_part(self, start: Int, end: Int, window: Window) -> Bool {
  @start() <= start < end <= @start() + @length()
    and window.length == end - start
    and window.count == @count_between(start, end)
    and identical(window.seconds, @seconds_between(start, end))
}

pub spec fn Recording.is_spanned_by(self, cuts: [Int]) -> Bool {
  cuts.size >= 2 and cuts[0] == @start() and cuts[cuts.size - 1] == @start() + @length()
}

pub spec fn Recording.count_between(self, start: Int, end: Int) -> Int {
  match @events {
    :timed(times) => times.ticks.count(tick => start <= tick < end)
    :counted(counts) => part_of(counts.intervals, start, end).sum(each => each.count)
  }
}

pub spec fn Recording.seconds_between(self, start: Int, end: Int) -> F64 {
  match @events {
    :timed(times) => F64(end - start) / times.clock.ticks_per_second
    :counted(counts) => part_of(counts.intervals, start, end).sum(each => each.seconds)
  }
}

spec fn part_of(intervals: [Interval], start: Int, end: Int) -> [Interval] {
  if 0 <= start <= end <= intervals.size { intervals[start..end] } else { [] }
}

pub spec fn Recording.has_gaps(self) -> Bool { @events is :timed(times) and times.ticks.size >= 2 }

pub spec fn Recording.has_four_on_a_tick(self) -> Bool {
  @events is :timed(times)
    and (any at in 3..times.ticks.size { times.ticks[at] == times.ticks[at - 3] })
}

pub spec fn Recording.count_in_last(self, length: Int) -> Int {
  match @events {
    :timed(times) => times.ticks.count(tick => tick >= times.end - length)
    :counted(counts) => total_of_last(counts.intervals, length)
  }
}

pub spec fn total_of_last(intervals: [Interval], length: Int) -> Int {
  if 0 <= length <= intervals.size {
    intervals[intervals.size - length..].sum(each => each.count)
  } else {
    0
  }
}

pub spec fn Recording.seconds_in_last(self, length: Int) -> F64 {
  match @events {
    :timed(times) => F64(length) / times.clock.ticks_per_second
    :counted(counts) => seconds_of_last(counts.intervals, length)
  }
}

pub spec fn seconds_of_last(intervals: [Interval], length: Int) -> F64 {
  if 0 <= length <= intervals.size {
    intervals[intervals.size - length..].sum(each => each.seconds)
  } else {
    0.0
  }
}

pub proof fn counts_add_up(recording: Recording, middle: Int, end: Int) {
  require recording.start() <= middle <= end <= recording.start() + recording.length()
  claim recording.count_between(recording.start(), end)
    == recording.count_between(recording.start(), middle) + recording.count_between(middle, end)
}

proof fn seconds_are_bounded(intervals: [Interval]) {
  require 1 <= intervals.size <= 1 << 48
  require every each in intervals { 1e-30 <= each.seconds <= 1e30 }
  claim 1e-30 <= intervals.sum(each => each.seconds) <= F64(intervals.size) * 2e30

  if intervals.size > 1 { seconds_are_bounded(intervals[..intervals.size - 1]) }
}

proof fn equal_seconds_add_up(intervals: [Interval], counts: [Int], seconds_each: F64) {
  require intervals.size == counts.size
  require every each in intervals { identical(each.seconds, seconds_each) }
  claim identical(intervals.sum(each => each.seconds), counts.sum(_ => seconds_each))

  last = counts.size - 1
  if last >= 0 {
    equal_seconds_add_up(intervals[..last], counts[..last], seconds_each)
  }
}
