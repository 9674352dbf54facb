// Why the search finds only walks, and misses none that is quicker.
part of journeys

// Each square's path is a walk that ends there.
spec fn are_walks(paths: Map<Spot, List<Spot>>, start: Spot, departure: Int) -> Bool {
  every spot, path in paths {
    is_walk(path, start, departure) and path[path.size - 1] == spot
  }
}

// Wherever a walk of up to this many steps and waits ends, there's a path that's no slower.
spec fn are_quickest(
  paths: Map<Spot, List<Spot>>,
  start: Spot,
  departure: Int,
  steps: Int,
) -> Bool {
  every walk: List<Spot> {
    if is_walk(walk, start, departure) and walk.size <= steps + 1 {
      paths.get(walk[walk.size - 1]) is some(path) and path.size <= walk.size
    }
  }
}

// Every step from this square leads to one that has a path.
spec fn is_explored(paths: Map<Spot, List<Spot>>, spot: Spot, shift: Shift) -> Bool {
  every next: Spot {
    if is_step(spot, next, shift) { paths.has(next) }
  }
}

// The old paths are kept, and each new one is an old one, then any wait, and then one step.
spec fn has_grown(
  before: Map<Spot, List<Spot>>,
  after: Map<Spot, List<Spot>>,
  elapsed: Size,
  shift: Shift,
) -> Bool {
  (every spot, path in before { after.get(spot) == some(path) }) and every spot, path in after {
    before.has(spot) or is_extension(before, path, spot, elapsed, shift)
  }
}

spec fn is_extension(
  paths: Map<Spot, List<Spot>>,
  path: [Spot],
  end: Spot,
  elapsed: Size,
  shift: Shift,
) -> Bool {
  path.size == elapsed + 2
    and path[elapsed + 1] == end
    and is_step(path[elapsed], end, shift)
    and paths.get(path[elapsed]) is some(earlier)
    and 0 < earlier.size <= elapsed + 1
    and every i in 0..=elapsed { path[i] == earlier[min(i, earlier.size - 1)] }
}

proof fn still_walks(
  before: Map<Spot, List<Spot>>,
  after: Map<Spot, List<Spot>>,
  start: Spot,
  departure: Int,
  elapsed: Size,
) {
  require are_walks(before, start, departure)
  require has_grown(before, after, elapsed, shift_of(departure + 2 * elapsed))

  claim are_walks(after, start, departure)
}

proof fn still_quickest(
  before: Map<Spot, List<Spot>>,
  after: Map<Spot, List<Spot>>,
  start: Spot,
  departure: Int,
  elapsed: Size,
) {
  require are_quickest(before, start, departure, elapsed)
  require every spot, path in before { after.get(spot) == some(path) }
  require every spot, _ in before { is_explored(after, spot, shift_of(departure + 2 * elapsed)) }
  require every _, path in after { path.size <= elapsed + 2 }

  claim are_quickest(after, start, departure, elapsed + 1)

  // All but the last move of a walk is a shorter walk.
  prove every walk: List<Spot> {
    if is_walk(walk, start, departure) and walk.size == elapsed + 2 { after.has(walk[elapsed + 1]) }
  } by {
    prove is_walk(walk[..elapsed + 1], start, departure)
  }
}
