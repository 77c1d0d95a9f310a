// A count of events over some seconds, as a caller gives it and as a caller gets it back.

// The limits keep every rate, and the product of any two, well inside the range of an F64.
pub fn is_usable_scale(number: F64) -> Bool { 1e-30 <= number <= 1e30 }

// How many events the counter reported over some seconds of ordinary clock time.
pub data Interval { count: Int, seconds: F64 }

internal fn Interval.is_valid(self) -> Bool { @count >= 0 and is_usable_scale(@seconds) }

internal const no_time = Interval { count: 0, seconds: 0.0 }

internal fn Interval.plus(self, other: Interval) -> Interval {
  Interval { count: @count + other.count, seconds: @seconds + other.seconds }
}

internal fn Interval.observed_rate(self) -> F64 { F64(@count) / @seconds }

// The window of a recording that has only this interval.
internal fn Interval.as_window(self) -> Window {
  Window { length: 1, count: @count, seconds: @seconds }
}

// A part of a recording. Its length is in ticks for event times, and otherwise in intervals.
pub data Window {
  length: Int,
  count: Int,
  seconds: F64,
  // The time in which its events arrived, as a fraction of `seconds`. These differ from 1 only if
  // the clock is coarser than its ticks, and the window starts or ends between two of its steps.
  least_watched: F64 = 1.0,
  most_watched: F64 = 1.0,
}

// Every part of a recording is within these limits, so it has a rate.
pub spec fn Window.is_valid(self) -> Bool {
  @count >= 0 and 1e-31 <= @seconds <= 1e50 and 1e-20 <= @least_watched <= 1.0
}

internal fn Window.as_interval(self) -> Interval { Interval { count: @count, seconds: @seconds } }

// The shortest time in which its events may have arrived.
pub fn Window.least_seconds(self) -> F64 {
  claim identical(result, @seconds * @least_watched)
  claim if @is_valid() { 1e-52 <= result <= @seconds }

  @seconds * @least_watched
}

// The longest time in which its events may have arrived.
pub fn Window.most_seconds(self) -> F64 { @seconds * @most_watched }

// The events per second that the counter reported.
pub fn Window.observed_rate(self) -> F64 {
  claim identical(result, F64(@count) / @seconds)
  claim if @is_valid() { 0.0 <= result <= 1e50 }

  F64(@count) / @seconds
}
