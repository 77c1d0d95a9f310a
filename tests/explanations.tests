// No true rate that could explain a reading is left out of the answer.

import deadtime { Blindness, Counter, Options, Recording, Stated, estimate }
import ./helpers/checks { allows }

const stated = Stated { value: 0.001, standard_error: 5e-5 }
const seconds = 1e6

// The count that a counter averages, by the textbook formulas.
fn mean_count(blindness: Blindness, rate: F64, blind_seconds: F64) -> Int {
  seen_fraction = match blindness {
    :fixed => 1.0 / (1.0 + rate * blind_seconds)
    :prolonged => (-rate * blind_seconds).exp()
  }

  (rate * seconds * seen_fraction).round().to_int() else panic("the count fits in an Int")
}

test "from scarce events to a jam, with any blind time in range, under any true ceiling" {
  blindness = each(Blindness.all)
  blind_seconds = stated.value + each(-1.95, 0.0, 1.95) * stated.standard_error
  headroom = each(1.0, 3.0, F64.infinity())
  counter = Counter { blindness, blind_time: :calibrated(stated) }
  for step in -40..=120 {
    rate = F64.pow(10.0, F64(step) / 20.0)
    recording = Recording.of_counts([mean_count(blindness, rate, blind_seconds)], seconds)
    found = estimate(recording, counter, 0.05, Options { max_rate: rate * headroom })
    expect allows(found.rate, rate)
  }
}
