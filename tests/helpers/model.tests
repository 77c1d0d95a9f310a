// For tests of the modules in core/, which take a Correction and not a Counter.

import ../../core/correction { Correction }
import ../../core/uncertainty { Confidence, Uncertain }

pub fn fixed_model(blind_time: F64) -> Correction {
  Correction {
    blindness: :fixed,
    blind_time: Uncertain { value: blind_time, low: blind_time, high: blind_time },
    confidence: Confidence(0.95),
    saturation: 0.9,
    max_rate: F64.infinity(),
  }
}
