import ./routes

test "the map is a rectangle that fits an ordinary terminal" {
  expect (width, height) == (78, 18) and rows.all(row => row.size == width)
}

test "the edge, the river and the walls stop a walker, and the bridge doesn't" {
  for (x, y) in [(-1, 8), (78, 8), (5, -1), (5, 18), (54, 7), (4, 6), (36, 10)] {
    expect not Spot { x, y }.is_open()
  }

  expect Spot { x: 54, y: 8 }.is_open() and lodging.is_open()
}

test "everyone works on open ground of their own, within 60 steps of the lodging" {
  for shift in Shift.all {
    for person in Person.all {
      spot = post(person, shift).spot
      expect spot.is_open() and worker_at(spot, shift) == person
      expect routes.route(lodging, spot, shift) is some(steps) and steps.size <= 60
    }
  }
}

// All the ground that can be walked to from the lodging, without crossing these spots.
fn ground_around(obstacles: Set<Spot>) -> Set<Spot> {
  var found = Set.of([lodging]), pending: List<Spot> = [lodging]
  while pending.pop() is some(spot) {
    for direction in Direction.all {
      next = spot.toward(direction)
      if not next.is_open() or obstacles.has(next) or found.has(next) { continue }
      found.add(next)
      pending.push(next)
    }
  }

  found
}

test "nobody who comes to work can shut the advocate in" {
  shift = each(Shift.all)
  workers = Set.of(Person.all.map(person => post(person, shift).spot))
  around_them = ground_around(workers)
  expect around_them == ground_around(Set()).difference(workers)

  // The advocate may be standing on someone's post at noon.
  for spot in workers {
    expect Direction.all.any(direction => around_them.has(spot.toward(direction)))
  }
}
