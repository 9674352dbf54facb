fn at_time(hour: Int, minute: Int) -> Daylight {
  var light = Daylight.new()
  while light.minute < hour * 60 + minute { _ = light.spend(:step) }
  light
}

fn posts_at(minute: Int) -> Map<Person, Spot> {
  shift: Shift = if minute < 12 * 60 { :morning } else { :afternoon }
  Map.of(Person.all, person => (person, village.post(person, shift).spot))
}

// A slow model, which keeps every square on which a walker could be standing, minute by minute.
fn earliest_meetings(start: Spot, departure: Int) -> Map<Person, Int> {
  var meetings = Map<Person, Int>(), possible = Set.of([start])
  for minute in departure..18 * 60 by 2 {
    posts = posts_at(minute)
    for person, post in posts {
      if not meetings.has(person) and possible.any(spot => spot.is_beside(post)) {
        meetings[person] = minute
      }
    }

    if meetings.size == 12 { break }
    taken = Set.of(posts.values())
    for spot in possible.keys() {
      for next in Direction.all.map(direction => spot.toward(direction)) {
        if next.is_open() and not taken.has(next) { possible.add(next) }
      }
    }
  }

  meetings
}

fn expect_quickest_walks(start: Spot, light: Daylight) {
  ways = Ways.new(start, light)
  meetings = earliest_meetings(start, light.minute)
  for person in Person.all {
    expect ways.journey_to(person)?.arrival == meetings.get(person)
    journey = ways.journey_to(person) else continue
    var here = start, minute = light.minute
    for next in journey.path[1..] {
      if next != here {
        expect Direction.all.any(direction => here.toward(direction) == next)
        expect next.is_open() and not posts_at(minute).values().has(next)
      }

      (here, minute) = (next, minute + 2)
    }

    expect journey.path[0] == start and minute == journey.arrival
    expect journey.post.spot == posts_at(minute)[person] and here.is_beside(journey.post.spot)
  }
}

type Column = Int where 0 <= it < 78
type Row = Int where 0 <= it < 18
type Hour = Int where 6 <= it < 18
type Minute = Int where 0 <= it < 60

test "a journey is a walk, and none is quicker" (x: Column, y: Row, hour: Hour, minute: Minute) {
  if Spot { x, y }.is_open() { expect_quickest_walks(Spot { x, y }, at_time(hour, minute)) }
}

test "that holds from anyone's post and the squares around it, just before noon" {
  set_time_limit(120s)
  post = village.post(each(Person.all), each(Shift.all)).spot
  for start in [post] + Direction.all.map(direction => post.toward(direction)) {
    if start.is_open() {
      for minute in [56, 58] { expect_quickest_walks(start, at_time(11, minute)) }
    }
  }
}

test "someone who can't be caught in the morning is waited for at their afternoon place" {
  journey = Ways.new(village.lodging, at_time(10, 40)).journey_to(:maud) else panic("she's near")
  expect journey.post.place == "church" and journey.arrival == 12 * 60

  // The church is 15 steps away, and there's no dawdling before it.
  expect journey.path.size == 41 and journey.path.find(journey.path[40]) == 15
}

test "arriving at noon is too late for the morning's place" {
  (minute, place, arrival) = each((40, "sheepfold", 11 * 60 + 58), (42, "ford", 12 * 60))
  journey = Ways.new(village.lodging, at_time(10, minute)).journey_to(:ralph)
  expect journey?.post.place == place and journey?.arrival == arrival
}

// Cuthbert stands in the way until noon, and going around him would take four steps.
test "a journey waits for someone to leave, if that's quicker than going around" {
  start = Spot { x: 22, y: 12 }
  ways = Ways.new(start, at_time(11, 58))
  expect ways.paths[Spot { x: 20, y: 12 }]
    == [start, start, Spot { x: 21, y: 12 }, Spot { x: 20, y: 12 }]
}

test "someone who is already within reach takes no time" {
  start = Spot { x: 22, y: 13 }
  expect Ways.new(start, at_time(11, 58)).journey_to(:cuthbert)
    == Journey { path: [start], arrival: 11 * 60 + 58, post: village.post(:cuthbert, :morning) }
}

test "nobody is reached at dusk or after it, even from beside them" {
  var light = at_time(17, 58)
  start = village.post(:wat, :afternoon).spot.toward(:north)
  expect Ways.new(start, light).journey_to(:wat) is not none
  expect light.spend(each(Effort.all)) and Ways.new(start, light).journey_to(:wat) is none
}
