// What claims say of a recording. These count the caller's events in the plainest way, and have to
// stay separate from the code that they check.

part of recording

// Whether the window reaches to the recording's end, and has exactly its count and seconds.
pub spec fn Recording.ends_with(self, window: Window) -> Bool {
  1 <= window.length <= @length()
    and window.count == @count_in_last(window.length)
    and identical(window.seconds, @seconds_in_last(window.length))
    and (@step() > 1 or window.least_watched == 1.0)
}

// Whether the window is the recording's ticks or intervals `start..end`, with exactly their count
// and seconds.
pub spec fn Recording.has_part(self, start: Int, end: Int, window: Window) -> Bool {
  @start() <= start < end <= @start() + @length()
    and window.length == end - start
    and window.count == @count_between(start, end)
    and identical(window.seconds, @seconds_between(start, end))
}

pub spec fn Recording.is_spanned_by(self, cuts: [Int]) -> Bool {
  cuts.size >= 2 and cuts[0] == @start() and cuts[cuts.size - 1] == @start() + @length()
}

pub spec fn Recording.count_between(self, start: Int, end: Int) -> Int {
  match @events {
    :timed(times) => times.ticks.count(tick => start <= tick < end)
    :counted(counts) => part_of(counts.intervals, start, end).sum(each => each.count)
  }
}

pub spec fn Recording.seconds_between(self, start: Int, end: Int) -> F64 {
  match @events {
    :timed(times) => F64(end - start) / times.clock.ticks_per_second
    :counted(counts) => part_of(counts.intervals, start, end).sum(each => each.seconds)
  }
}

spec fn part_of(intervals: [Interval], start: Int, end: Int) -> [Interval] {
  if 0 <= start <= end <= intervals.size { intervals[start..end] } else { [] }
}

pub spec fn Recording.has_gaps(self) -> Bool { @events is :timed(times) and times.ticks.size >= 2 }

pub spec fn Recording.has_four_on_a_tick(self) -> Bool {
  @events is :timed(times)
    and (any at in 3..times.ticks.size { times.ticks[at] == times.ticks[at - 3] })
}

pub spec fn Recording.count_in_last(self, length: Int) -> Int {
  match @events {
    :timed(times) => times.ticks.count(tick => tick >= times.end - length)
    :counted(counts) => total_of_last(counts.intervals, length)
  }
}

pub spec fn total_of_last(intervals: [Interval], length: Int) -> Int {
  if 0 <= length <= intervals.size {
    intervals[intervals.size - length..].sum(each => each.count)
  } else {
    0
  }
}

pub spec fn Recording.seconds_in_last(self, length: Int) -> F64 {
  match @events {
    :timed(times) => F64(length) / times.clock.ticks_per_second
    :counted(counts) => seconds_of_last(counts.intervals, length)
  }
}

pub spec fn seconds_of_last(intervals: [Interval], length: Int) -> F64 {
  if 0 <= length <= intervals.size {
    intervals[intervals.size - length..].sum(each => each.seconds)
  } else {
    0.0
  }
}

pub proof fn counts_add_up(recording: Recording, middle: Int, end: Int) {
  require recording.start() <= middle <= end <= recording.start() + recording.length()
  claim recording.count_between(recording.start(), end)
    == recording.count_between(recording.start(), middle) + recording.count_between(middle, end)
}
