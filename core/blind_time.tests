import ../tests/helpers/detector { Detector, sensor }

// The times are in nanoseconds.
fn blind_time_of(times: [Int], known: KnownBlindTime = :unknown) -> BlindTime {
  recording = Recording.of_times(times, 0, Int.max_value(), 1e9)
  choose_blind_time(recording, known, Confidence(0.9999)).blind_time
}

fn nominal(value: F64, standard_error: F64 = 0.0) -> KnownBlindTime {
  :nominal(Stated { value, standard_error })
}

fn holds_a_millisecond(found: BlindTime, tolerance: F64) -> Bool {
  found.seconds.low <= 0.001 <= found.seconds.high and found.seconds.is_within(tolerance)
}

test "the blind time is learned for either kind of counter" {
  times = Detector { ..sensor, prolongs: each(false, true) }.watch(500.0, 30.0, each(1..6))
  found = blind_time_of(times)
  expect found.source == :learned(0) and holds_a_millisecond(found, 0.01)
}

test "a few doubled or bouncing events don't shorten it" {
  times = sensor.watch(500.0, 30.0, 1)
  found = blind_time_of((times + [times[7], times[900] + 40_000, times[2000] + 300]).sorted())
  expect found.source == :learned(3) and holds_a_millisecond(found, 0.01)
}

test "a long lull doesn't hide it" {
  found = blind_time_of(sensor.watch(500.0, 3.0, 1) + [sensor.tick_at(86_400.0)])
  expect found.source == :learned(0) and holds_a_millisecond(found, 0.05)
}

test "its range allows for a clock that's coarser than its ticks" {
  step = each(30_000, 70_000, 100_000)
  found = blind_time_of(sensor.watch(500.0, 30.0, 1).map(time => time / step * step))
  expect found.source is :learned(_) and holds_a_millisecond(found, 0.15)
}

test "scarce events, or a clock slower than the blind time, only bound it" {
  times = each(
    sensor.watch(0.5, 200.0, 1),
    sensor.watch(500.0, 30.0, 1).map(time => time / 4_000_000 * 4_000_000),
    [0, 2_000_000],
  )
  found = blind_time_of(times)
  expect found.source == :bounded and found.seconds.value == 0.0 and found.seconds.high >= 0.001
  expect blind_time_of(times, nominal(0.001)).source == :stated
}

test "none is invented for a counter that's never blind" {
  ideal = Detector { ..sensor, blind_seconds: 0.0 }
  for seed in 0..300 {
    expect blind_time_of(ideal.watch(F64(20 + seed), 1.0, seed)).source == :bounded
  }
}

test "a stated blind time gives way to the gaps, unless it agrees and is sharper" {
  times = sensor.watch(500.0, 30.0, 1)
  expect blind_time_of(times, nominal(0.001))
    == BlindTime { seconds: Uncertain { value: 0.001, low: 0.001, high: 0.001 }, source: :stated }
  stated = each(nominal(0.0008), nominal(0.0012), nominal(0.001, 0.0001))
  expect blind_time_of(times, stated) == blind_time_of(times)
}

test "a stated blind time that many gaps undercut is refused, if they show no other" {
  times = Detector { ..sensor, blind_seconds: 0.0 }.watch(500.0, 3.0, 1)
  expect blind_time_of(times, nominal(0.001)) fails :blind_time_contradicted
}

test "with no gaps, the blind time has to be stated" {
  times = List.filled(each(0, 1), 5)
  expect blind_time_of(times) fails :blind_time_unknown
  expect blind_time_of(times, nominal(0.001)).source == :stated
}

test "a calibrated blind time stands, whatever the gaps say" {
  times = Detector { ..sensor, blind_seconds: each(0.0, 0.0009) }.watch(500.0, 3.0, 1)
  found = blind_time_of(times, :calibrated(Stated { value: 0.001, standard_error: 0.0 }))
  expect found.source == :stated and found.seconds.value == 0.001
}

// A hundred gaps, of which `strays` are 0 and the rest rise by a tick at a time from `shortest`.
fn hundred_gaps(shortest: Int, strays: Int = 0) -> List<Int> {
  List.filled(strays, 0) + List.filled_by(101 - strays, at => shortest * at + at * (at - 1) / 2)
}

test "five strays in a hundred gaps are skipped, and six are echoes" {
  expect blind_time_of(hundred_gaps(1000, 5)).source == :learned(5)
  expect blind_time_of(hundred_gaps(1000, 6)) fails :echoing(_)
}

test "strays don't lower the bound on a blind time" {
  found = blind_time_of(hundred_gaps(10, 5))
  expect found.source == :bounded and found.seconds.high.is_near(11e-9, 1e-15)
}

test "an edge is a space that chance would leave once in a million" {
  // Beside 32 spaces in 33 ticks that's 17.8 ticks, and rounding may add one.
  expect blind_time_of(hundred_gaps(18)).source == :bounded
  expect blind_time_of(hundred_gaps(19)).source == :learned(0)
}

test "a blind time is foreseen to sharpen as the root of the time, down to a step of the clock" {
  recording = Recording.of_times(List.filled_by(21, at => at * 10), 0, 210, 1.0)
  rough = BlindTime { seconds: Uncertain { value: 0.0, low: 0.0, high: 80.0 }, source: :bounded }
  expect foreseen_range(rough, recording, 4.0).high == 40.0
  expect foreseen_range(rough, recording, 1e6).high == 10.0
}
