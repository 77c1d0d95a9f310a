// Events on only a few ticks have a common divisor by chance. If that's taken for the clock's step,
// it spreads a flash over minutes.

import deadtime { Recording, history, periods }
import ./stretches { fixed }

// Ten minutes on a clock of whole seconds, with a flash at 100.
fn flash_and(dark_counts: [Int]) -> Recording {
  Recording.of_times((List.filled(950, 100) + dark_counts).sorted(), 0, 600, 1.0)
}

test "a dark count doesn't hide a flash from the total" {
  dark_counts: List<Int> = each([], [400], [0], [200, 300, 400, 500])
  expect history(flash_and(dark_counts), fixed, 0.05).total is :at_least(bound)
    and bound.low.is_near(9000.0, 10.0)
}

test "nor from its minute, and the empty minutes keep their rates" {
  [before, flash, after] =
    periods(flash_and([400]), fixed, [0, 60, 120, 180]).periods else panic("expected three")
  expect flash.rate is :at_least(bound) and bound.low.is_near(150.0, 0.5)
  for empty in [before, after] {
    expect empty.rate is :single(rate) and rate.value == 0.0 and rate.high.is_near(0.06, 0.005)
  }
}
