// The two ways that a counter goes blind, and the true rates that explain an observed one.
//
// A counter's "load" is its observed rate times its blind time.

import ./search { bisect }

// `fixed`: a missed event changes nothing (a non-paralyzable counter).
// `prolonged`: a missed event starts the blind spell over (a paralyzable counter).
pub type Blindness = fixed | prolonged

// The highest load that any true rate can cause.
pub fn peak_load(blindness: Blindness) -> F64 {
  match blindness {
    :fixed => 1.0
    :prolonged => 0.36787944117144233  // This is 1/e.
  }
}

// A long count's variance divided by its mean (its Fano factor). Blind spells space the events out,
// so the count varies less than that of a counter that misses nothing.
pub fn variance_ratio(blindness: Blindness, load: F64) -> F64 {
  possible_load = min(load, peak_load(blindness))
  match blindness {
    :fixed => (1.0 - possible_load) * (1.0 - possible_load)
    :prolonged => 1.0 - 2.0 * possible_load
  }
}

// The first and second derivatives of the lower rate by the observed one, where it's `rate`.
pub fn slope_and_bend(blindness: Blindness, rate: F64, blind_time: F64) -> (F64, F64) {
  per_spell = rate * blind_time
  match blindness {
    :fixed => ((1.0 + per_spell).powi(2), 2.0 * blind_time * (1.0 + per_spell).powi(3))
    :prolonged => {
      slope = per_spell.exp() / (1.0 - per_spell)
      (slope, blind_time * slope * slope * (2.0 - per_spell) / (1.0 - per_spell))
    }
  }
}

// The lowest true rate that gives this observed one.
pub fn lower_rate(blindness: Blindness, observed: F64, blind_time: F64) -> F64 {
  require observed >= 0.0, blind_time >= 0.0, observed * blind_time < peak_load(blindness)
  claim result >= observed
  claim if blindness is :prolonged { result * blind_time < 1.0 }

  match blindness {
    :fixed => observed / (1.0 - observed * blind_time)
    :prolonged => bisect(observed, observed / peak_load(:prolonged), rate => {
      rate * blind_time < 1.0 and observed_if_prolonged(rate, blind_time) < observed
    })
  }
}

// The other true rate that gives this observed one when spells are prolonged, at which most events
// only keep the counter blind.
pub fn higher_rate(observed: F64, blind_time: F64) -> F64 {
  require 0.0 < observed * blind_time < peak_load(:prolonged)
  claim result >= observed and result >= 1.0 / blind_time

  too_low = max(observed, 1.0 / blind_time)
  too_high = -2.0 * (observed * blind_time).ln() / blind_time
  bisect(too_low, too_high, rate => observed_if_prolonged(rate, blind_time) > observed)
}

fn observed_if_prolonged(rate: F64, blind_time: F64) -> F64 { rate * (-rate * blind_time).exp() }
