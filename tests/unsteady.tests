// The total has to hold however often the rate changes, since a slight bias at each adds up.

import deadtime { Options }
import math { tau }
import ./helpers/checks { are_often_true }
import ./helpers/detector { Phase, prolonged_sensor, turnstile }
import ./helpers/sources { Source }

fn repeated(times: Size, one: (F64, F64), other: (F64, F64)) -> List<Phase> {
  List.filled_by(2 * times, at => {
    (rate, seconds) = if at % 2 == 0 { one } else { other }
    Phase { rate, seconds }
  })
}

// It has to hold without being uselessly wide.
fn expect_total_holds(source: Source, within: F64) {
  runs = List.filled_by(60, seed => source.history(seed, 0.05, Options { max_rate: 900.0 }))
  expect are_often_true(runs.map(found => source.total_is_held_by(found)))
  expect runs.all(found => found.total is :about(total) and total.is_within(within))
}

test "the total holds over hundreds of changes" {
  set_time_limit(120s)
  source = each(
    Source { phases: repeated(200, (0.0, 1.0), (1000.0, 0.1)) },
    Source {
      phases: repeated(200, (0.05, 240.0), (1.0, 60.0)),
      detector: turnstile,
      interval: 60.0,
    },
    Source { phases: repeated(100, (20.0, 1.0), (400.0, 1.0)), detector: prolonged_sensor },
  )
  expect_total_holds(source, 0.1)
}

fn wave(rate: F64, swing: F64, period: F64, periods: Size) -> List<Phase> {
  List.filled_by(32 * periods, at => {
    Phase { rate: rate * (1.0 + swing * (F64(at) / 32.0 * tau).sin()), seconds: period / 32.0 }
  })
}

test "the total holds over swings that are seldom or only roughly cut" {
  set_time_limit(120s)
  source = each(
    Source { phases: wave(1000.0, 0.2, 1.0, 100) },
    Source { phases: wave(2000.0, 0.8, 3.0, 20) },
    Source { phases: repeated(50, (800.0, 1.0), (1200.0, 1.0)), interval: 0.25 },
  )
  expect_total_holds(source, 0.05)
}

test "the total holds when the rate changes inside an interval" {
  set_time_limit(120s)
  phases = each(
    repeated(1, (100.0, 10.5), (2000.0, 9.5)),
    repeated(1, (2000.0, 9.93), (100.0, 10.07)),
    repeated(20, (100.0, 3.3), (2000.0, 3.7)),
  )
  expect_total_holds(Source { phases, interval: 1.0 }, 0.15)
}
