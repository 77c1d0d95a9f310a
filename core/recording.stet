// What a counter recorded, and the exact count in any part of it.

part recording/input, recording/terms

import ./clock/steps { Clock }
import ./problem { Problem }
import ./window { Interval, Window, is_usable_scale }

pub type Recording { internal readonly events: Events }

internal type Events = timed(Times) | counted(Counts)

internal type Times {
  internal readonly ticks: List<Int>,
  internal readonly start: Int,
  internal readonly end: Int,
  internal readonly clock: Clock,
}
  claim 0 < @end - @start <= Int.max_value()
  claim @ticks.is_sorted()
  claim every tick in @ticks { @start <= tick < @end }

internal type Counts { internal readonly intervals: List<Interval> }
  claim @intervals.size > 0
  claim every interval in @intervals { interval.is_valid() }

// The recording's first tick, or 0 for intervals.
pub fn Recording.start(self) -> Int {
  match @events {
    :timed(times) => times.start
    :counted(_) => 0
  }
}

// The first tick after the recording, or the number of its intervals.
pub fn Recording.end(self) -> Int {
  claim result == @start() + @length()

  @start() + @length()
}

// The length of the whole recording, in ticks or in intervals.
pub fn Recording.length(self) -> Int {
  claim result >= 1

  match @events {
    :timed(times) => times.end - times.start
    :counted(counts) => counts.intervals.size
  }
}

// How many events the whole recording holds.
pub fn Recording.count(self) -> Int {
  claim result == @count_in_last(@length())
  claim result == @count_between(@start(), @end())

  @latest(@length()).count
}

// The shortest length that the recording resolves: one interval, or the clock's possible step.
internal fn Recording.step(self) -> Int {
  claim result >= 1

  match @events {
    :timed(times) => times.clock.possible_step
    :counted(_) => 1
  }
}

// The last `length` ticks or intervals.
pub fn Recording.latest(self, length: Int) -> Window {
  require 1 <= length <= @length()
  claim result.length == length and result.count == @count_in_last(length)
  claim identical(result.seconds, @seconds_in_last(length))
  claim result.is_valid()
  claim if @step() == 1 { result.least_watched == 1.0 }

  @between(@end() - length, @end())
}

// The ticks or intervals `start..end`.
internal fn Recording.between(self, start: Int, end: Int) -> Window {
  require @start() <= start < end <= @end()
  claim @has_part(start, end, result) and result.is_valid()
  claim if @step() == 1 { result.least_watched == 1.0 }

  length = end - start
  match @events {
    :timed(times) => {
      (least_watched, most_watched) = times.clock.watched_before(end, length)
      Window {
        length,
        count: times.count_before(end) - times.count_before(start),
        seconds: times.clock.seconds(length),
        least_watched,
        most_watched,
      }
    }
    :counted(counts) => {
      intervals = counts.intervals[start..end]
      proof seconds_are_bounded(intervals)
      Window {
        length,
        count: intervals.sum(each => each.count),
        seconds: intervals.sum(each => each.seconds),
      }
    }
  }
}

// The seconds from the recording's start to each of these ticks or intervals, which are in order.
internal fn Recording.seconds_until(self, places: [Int]) -> List<F64> {
  proved require places.is_sorted() and places.all(place => @start() <= place <= @end())
  claim result.size == places.size
  claim every at in 0..places.size {
    identical(result[at], @seconds_between(@start(), places[at]))
  }

  match @events {
    :timed(times) => places.map(place => times.clock.seconds(place - times.start))
    :counted(counts) => {
      var until = List<F64>(), here = 0, seconds = 0.0
      for at, place in places {
        invariant until.size == at and here == if at == 0 { 0 } else { places[at - 1] }

        while here < place {
          invariant 0 <= here <= place and identical(seconds, @seconds_between(0, here))

          seconds += counts.intervals[here].seconds
          here += 1
        }

        until.push(seconds)
      }

      until
    }
  }
}

internal fn Times.count_before(self, end: Int) -> Int { @ticks.partition_point(tick => tick < end) }

internal fn Recording.is_timed(self) -> Bool { @events is :timed(_) }

// Whether an interval or a step of the clock begins in `start..end`.
internal fn Recording.has_step_in(self, start: Int, end: Int) -> Bool {
  :timed(times) = @events else return true
  times.clock.has_step_in(start, end)
}

// The first place to cut that's at least these seconds after `start`, or else `limit`.
internal fn Recording.cut_after(self, start: Int, seconds: F64, limit: Int) -> Int {
  require @start() <= start < limit <= @end()
  claim start < result <= limit

  match @events {
    :timed(times) => {
      tick =
        start + (seconds * times.clock.ticks_per_second).ceil().to_int_clamped(1, limit - start)
      tick + min(times.clock.ticks_to_step(tick), limit - tick)
    }
    :counted(counts) => {
      var end = start + 1, passed = counts.intervals[start].seconds
      while end < limit and passed < seconds {
        passed += counts.intervals[end].seconds
        end += 1
      }

      end
    }
  }
}

proof fn seconds_are_bounded(intervals: [Interval]) {
  require 1 <= intervals.size <= 1 << 48
  require every each in intervals { 1e-30 <= each.seconds <= 1e30 }
  claim 1e-30 <= intervals.sum(each => each.seconds) <= F64(intervals.size) * 2e30

  if intervals.size > 1 { seconds_are_bounded(intervals[..intervals.size - 1]) }
}
