// A clock gives all the events in one of its steps the same time, so they pile up on a tick.

// The events that share one tick, which may be just one. `steps_to_next` reaches to the next pile,
// or to the recording's end.
pub data Pile { count: Int, steps_to_next: Int }

// The first piles of these times, up to `most` of them, on a clock with this step.
pub fn piles_of(times: [Int], end: Int, step: Int, most: Int = Int.max_value()) -> List<Pile> {
  var piles = List<Pile>(), count = 0
  for at, tick in times {
    count += 1
    next = times.get(at + 1) else end
    if next == tick { continue }

    piles.push(Pile { count, steps_to_next: (next - tick).ceil_div(step) })
    if piles.size == most { break }
    count = 0
  }

  piles
}
