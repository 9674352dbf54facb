// Finds the way across the village, for tests that walk it.
import ./people
import ./village { Direction, Shift, Spot }

// Returns a shortest walk that ends beside `goal` and goes around everyone at work.
pub fn route(start: Spot, goal: Spot, shift: Shift) -> List<Direction>? {
  var arrivals = Map<Spot, (Spot, Direction)>(), queue = Deque<Spot>()
  workers = Set.of(people.Person.all.map(person => village.post(person, shift).spot))
  queue.push_back(start)
  while queue.pop_front() is some(spot) {
    if spot.is_beside(goal) { return walk_to(spot, arrivals) }
    for direction in Direction.all {
      next = spot.toward(direction)
      if next == start or arrivals.has(next) or workers.has(next) or not next.is_open() { continue }
      arrivals[next] = (spot, direction)
      queue.push_back(next)
    }
  }

  none
}

fn walk_to(end: Spot, arrivals: Map<Spot, (Spot, Direction)>) -> List<Direction> {
  var steps = List<Direction>(), spot = end
  while arrivals.get(spot) is some((from, direction)) {
    steps.push(direction)
    spot = from
  }

  steps.reversed()
}
