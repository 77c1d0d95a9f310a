// The rate of events that arrive even without the source.

import ./correction { Correction }
import ./problem { Problem }
import ./uncertainty { Stated, Uncertain }
import ./window { Interval }

pub type Background =
  | absent
  // What the same counter reported in a separate run without the source. It's corrected too.
  | counted(Interval)
  // A true rate in events per second, which needs no correction.
  | rate(Stated)

pub spec fn Background.is_in_range(self) -> Bool {
  match self {
    :absent => true
    :counted(run) => run.count >= 0 and 1e-30 <= run.seconds <= 1e30
    :rate(stated) => stated.is_in_range()
  }
}

pub fn background_rate(background: Background, correction: Correction) -> Uncertain fails Problem {
  claim (fails :bad_background) == not background.is_in_range()
  claim if fails :background_near_saturation {
    background is :counted(run) and correction.may_be_saturated(run.count, run.seconds)
  }

  claim succeeds or fails :bad_background | :background_near_saturation
  claim if background is :absent {
    succeeds and result == Uncertain { value: 0.0, low: 0.0, high: 0.0 }
  }

  claim if succeeds and background is :rate(stated) {
    identical(result, correction.confidence.range_of(stated))
  }

  match background {
    :absent => Uncertain { value: 0.0, low: 0.0, high: 0.0 }
    :counted(run) => corrected_run(run, correction)
    :rate(stated) => {
      if not stated.is_valid() { fail :bad_background }
      correction.confidence.range_of(stated)
    }
  }
}

// Of two rates this takes the lower, since nothing can be measured over a background that jams the
// counter by itself.
fn corrected_run(run: Interval, correction: Correction) -> Uncertain fails Problem {
  if not run.is_valid() { fail :bad_background }
  :range(rate) =
    correction.true_rate(run.as_window()).lowest() else fail :background_near_saturation
  rate
}
