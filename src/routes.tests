// Finds the way across the village, for tests that walk it.
import ./inquiry { Inquiry }
import ./people { Person }
import ./village { Direction, Shift, Spot }

// The steps that take the advocate to someone by hand. They turn toward the afternoon's post if
// noon comes on the way, and stop short at dusk.
pub fn steps_to(inquiry: Inquiry, person: Person) -> List<Direction> {
  var steps = List<Direction>(), spot = inquiry.spot, light = inquiry.daylight
  loop {
    shift = light.shift()
    leg = route(spot, village.post(person, shift).spot, shift) else panic("everyone can be reached")
    for direction in leg {
      if light.shift() != shift or not light.spend(:step) { break }
      steps.push(direction)
      spot = spot.toward(direction)
    }

    if light.shift() == shift { return steps }
  }
}

// Returns a shortest walk that ends beside `goal` and goes around everyone at work.
pub fn route(start: Spot, goal: Spot, shift: Shift) -> List<Direction>? {
  var arrivals = Map<Spot, (Spot, Direction)>(), queue = Deque<Spot>()
  workers = Set.of(Person.all.map(person => village.post(person, shift).spot))
  queue.push_back(start)
  while queue.pop_front() is some(spot) {
    if spot.is_beside(goal) { return steps_ending_at(spot, arrivals) }
    for direction in Direction.all {
      next = spot.toward(direction)
      if next == start or arrivals.has(next) or workers.has(next) or not next.is_open() { continue }
      arrivals[next] = (spot, direction)
      queue.push_back(next)
    }
  }

  none
}

fn steps_ending_at(end: Spot, arrivals: Map<Spot, (Spot, Direction)>) -> List<Direction> {
  var steps = List<Direction>(), spot = end
  while arrivals.get(spot) is some((from, direction)) {
    steps.push(direction)
    spot = from
  }

  steps.reversed()
}
