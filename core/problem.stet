// Why the package refuses an input.

// A case that holds an Int gives the position of the event or interval at fault, counted from 0.
pub type Problem =
  | empty_recording
  | recording_too_long
  | bad_tick_rate
  | time_outside_recording(Int)
  | time_out_of_order(Int)
  | bad_interval(Int)
  | bad_confidence
  | bad_precision
  | bad_saturation
  | bad_blind_time
  | bad_background
  | background_near_saturation
  | bad_max_rate
  | blind_time_unknown
  | blind_time_contradicted
  // Too many gaps look like echoes, which are those under this many seconds.
  | echoing(F64)
  | bad_boundaries
  // The times come from a slow clock whose steps aren't evenly spaced, and a step has many events.
  | uneven_clock

pub Problem is Shown {
  fn text(self) -> Text {
    match self {
      :empty_recording => "the recording covers no time"
      :recording_too_long => "the recording has more ticks or events than an Int can hold"
      :bad_tick_rate => "ticks_per_second has to be from 1e-30 to 1e30"
      :time_outside_recording(at) => "event {at} isn't in the ticks start..end"
      :time_out_of_order(at) => "event {at} is earlier than the one before it"
      :bad_interval(at) => "interval {at} needs a count of 0 or more, and 1e-30 to 1e30 seconds"
      :bad_confidence => "confidence has to be from 0.5 to 0.9999"
      :bad_precision => "precision has to be a fraction between 0 and 1, such as 0.05"
      :bad_saturation => "saturation has to be from 0.001 to 0.999"
      :bad_blind_time => "a blind time and its error have to be 0, or 1e-30 to 1e30 seconds"
      :bad_background => "the background has a number that's negative or out of range"
      :background_near_saturation => "the background alone may saturate the counter"
      :bad_max_rate => "max_rate has to be above 0"
      :blind_time_unknown => "state the blind time, since there are no gaps to learn it from"
      :blind_time_contradicted => "too many gaps are shorter than the stated blind time"
      :echoing(seconds) => "too many gaps are under {seconds} s, far below the rest. "
        + "If events echo, drop each one that's closer than that to the last one kept. "
        + "If the clock's step isn't a whole number of ticks, give the times in its own steps"
      :bad_boundaries => "periods need at least two boundaries, each later than the one before, "
        + "and none before the recording's start or after its end"
      :uneven_clock => "events pile up on the steps of a slow clock, which aren't evenly spaced. "
        + "Give the times in the clock's own steps, such as frame numbers"
    }
  }
}
