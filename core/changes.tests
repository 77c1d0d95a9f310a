import ../tests/helpers/detector { Phase, sensor }
import ../tests/helpers/model { fixed_model }

fn cuts_of(runs: [(Size, Int)]) -> List<Int> {
  counts = runs.flat_map(((length, count)) => List.filled(length, count))
  cuts_at_changes(Recording.of_counts(counts, 1.0), fixed_model(0.001))
}

test "each change is cut where it happened" {
  expect cuts_of([(7, 200)]) == [0, 7]
  expect cuts_of([(10, 200), (5, 950), (4, 500)]) == [0, 10, 15, 19]
  expect cuts_of([(3000, 200), (3000, 203), (1, 0), (5, 203)]) == [0, 3000, 6000, 6001, 6006]
}

test "a brief rise that stands out only from a long past, or a long future, is found" {
  expect cuts_of([(500, 200), (1, 280), (1, 200)]) == [0, 500, 502]
  expect cuts_of([(1, 200), (1, 280), (500, 200)]) == [0, 2, 502]
}

test "a sudden rise is one change, even if a lucky few events came just before it" {
  set_time_limit(120s)
  phases = [Phase { rate: 250.0, seconds: 2.0 }, Phase { rate: 100_000.0, seconds: 0.5 }]
  for seed in 0..300 {
    recording = Recording.of_times(sensor.follow(phases, seed), 0, 2_500_000_000, 1e9)
    expect cuts_at_changes(recording, fixed_model(0.001)) is [_, cut, _]
      and 1_950_000_000 < cut < 2_010_000_000
  }
}

test "a silence is cut clear of an event that lingers beside it" {
  // The last gap before it is eight times the usual one.
  before = List.filled_by(1000, at => at * 5 + at % 2) + [5035]
  after = List.filled_by(1000, at => 5536 + at * 5 + at % 2)
  recording = Recording.of_times(before + after, 0, 10_536, 1000.0)
  expect cuts_at_changes(recording, fixed_model(0.0)) == [0, 5036, 5536, 10_536]
}

// A minute in which the true rate climbs evenly from 100 a second to 3,100.
fn ramp(seed: Int) -> Recording {
  phases = List.filled_by(600, at => Phase { rate: 102.5 + 5.0 * F64(at), seconds: 0.1 })
  times = sensor.follow(phases, seed)
  Recording.of_times(times, 0, 60_000_000_001, 1e9)
}

test "a drift is cut until no run holds a change" {
  recording = ramp(each(0..10))
  model = fixed_model(0.001)
  marks = cuts_at_changes(recording, model).map(at => {
    Mark { at, count: if at == 0 { 0 } else { recording.between(0, at).count } }
  })

  expect 8 <= marks.size <= 16
  for at in 1..marks.size {
    expect walk_both_ways(recording, marks[at - 1], marks[at], model).size == 2
  }
}

test "a drift is cut in the middle, whatever luck there is nearby" {
  var counts = List.filled_by(54, at => 473 + at)
  counts[each(23, 24)] += 25
  expect cuts_at_changes(Recording.of_counts(counts, 1.0), fixed_model(0.001)) == [0, 27, 54]
}

test "a step that's only just convincing is cut where it is, even near the middle" {
  at = each(15..26)
  expect cuts_of([(Size(at), 490), (Size(40 - at), 513)]) == [0, at, 40]
}
