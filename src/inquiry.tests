fn fresh() -> Inquiry { Inquiry.new(cases.deal(1)) }

test "a step takes two minutes, and walking into a fence takes none" {
  var inquiry = fresh()
  expect inquiry.walk(:south) is none
  expect inquiry.spot == village.lodging and inquiry.daylight.time_of_day() == "6:00"
  expect inquiry.walk(:north) is none
  expect inquiry.spot == Spot { x: 36, y: 8 } and inquiry.daylight.time_of_day() == "6:02"
}

test "walking into someone finds them" {
  var inquiry = fresh()
  expect inquiry.neighbor() is none
  inquiry.spot = Spot { x: 22, y: 12 }
  expect inquiry.neighbor() == :cuthbert and inquiry.walk(:west) == :cuthbert
  expect inquiry.spot == Spot { x: 22, y: 12 }
}

test "nobody walks after dusk, and the next day begins at the lodging" {
  var inquiry = fresh()
  while inquiry.daylight.spend(:jug_of_ale) {}
  inquiry.spot = Spot { x: 5, y: 8 }
  _ = inquiry.walk(:east)
  expect inquiry.spot == Spot { x: 5, y: 8 }
  expect inquiry.sleep() and inquiry.spot == village.lodging and inquiry.daylight.day == 2
}

fn Inquiry.call_on(edit self, person: Person) {
  @spot = @post_of(person).spot
  @greet(person)
}

test "a conversation needs someone to be there" {
  var inquiry = fresh()
  expect inquiry.greet(:wat) fails :too_far
  expect inquiry.ask(0) fails :too_far
  inquiry.call_on(:cuthbert)
  _ = inquiry.walk(:south)
  expect inquiry.buy_ale() fails :too_far
}

test "someone can be met from the squares around them, and from nowhere else" {
  start = fresh()
  for person in Person.all {
    there = start.post_of(person).spot
    for dx in -2..=2 {
      for dy in -2..=2 {
        var inquiry = copy start
        inquiry.spot = Spot { x: there.x + dx, y: there.y + dy }
        if dx.abs() < 2 and dy.abs() < 2 {
          inquiry.greet(person)
          expect inquiry.met == Set.of([person])
        } else {
          expect inquiry.greet(person) fails :too_far
          expect inquiry.summon(person) fails _
        }
      }
    }
  }
}

test "nobody is met at the work that they left at noon, or after dusk" {
  var inquiry = fresh()
  inquiry.spot = inquiry.post_of(:wat).spot
  for _ in 0..3 { _ = inquiry.daylight.spend(:jug_of_ale) }
  expect inquiry.greet(:wat) fails :too_far
  for _ in 0..3 { _ = inquiry.daylight.spend(:jug_of_ale) }
  expect inquiry.call_on(:wat) fails :too_dark
  expect inquiry.met.is_empty()
}

test "a question takes half an hour, and one that's refused takes nothing" {
  var inquiry = fresh()
  inquiry.call_on(:wat)
  _ = inquiry.ask(0)
  expect inquiry.ask(0) fails :asked_before
  expect inquiry.ask(each(2, 999)) fails :not_a_topic
  expect inquiry.daylight.time_of_day() == "6:30"
}

test "there's ale for four people, at two hours each" {
  var inquiry = fresh()
  for person in people.villagers[..4] {
    inquiry.call_on(person)
    expect inquiry.buy_ale() == court.said_by(inquiry.case.statements, person)
    expect inquiry.buy_ale() fails :had_ale
  }

  inquiry.call_on(:wat)
  expect inquiry.buy_ale() fails :no_money
  expect inquiry.daylight.time_of_day() == "14:00"
}

test "a conversation outlasts noon, but not dusk" {
  var inquiry = fresh()
  inquiry.call_on(:wat)
  while inquiry.daylight.minute < daylight.dusk - 2 { _ = inquiry.daylight.spend(:step) }
  _ = inquiry.ask(0)
  expect inquiry.buy_ale() fails :too_dark
  another_charge = inquiry.notebook.heard.keys()[1]
  expect inquiry.ask(another_charge) fails :too_dark
  expect inquiry.pennies == purse
}

test "three villagers may be summoned, once they have been met" {
  var inquiry = fresh()
  expect inquiry.summon(:wat) fails :not_met
  for person in Person.all { inquiry.call_on(person) }
  expect inquiry.summon(:odo) fails :monk
  for person in [Person.wat, :joan, :maud] { inquiry.summon(person) }
  expect inquiry.summon(:agnes) fails :bench_is_full
  inquiry.dismiss(:joan)
  inquiry.summon(:agnes)
  expect inquiry.summoned == [:wat, :maud, :agnes]
}

test "a rehearsal gives away nothing that isn't in the notebook" {
  var inquiry = fresh()
  for person in inquiry.case.solution.sorted_by(person => person.name) {
    inquiry.call_on(person)
    inquiry.summon(person)
  }

  expect Set.of(inquiry.rehearse().heard) == inquiry.notebook.heard
  expect inquiry.rehearse().verdict == :guilty
}

test "there's no journey to a stranger who is out of sight" {
  var inquiry = fresh()
  expect inquiry.travel(each(Person.all)) fails :not_found
  expect inquiry == fresh()
}

// Cuthbert is a stranger, who is in sight from here.
fn near_the_forge() -> Inquiry {
  var inquiry = fresh()
  for _ in 0..4 { _ = inquiry.walk(:west) }
  inquiry
}

fn Inquiry.journey_to(edit self, person: Person) {
  @travel(person)
  @greet(person)
}

test "a journey is taken back once, and so is the meeting at its end" {
  var inquiry = near_the_forge()
  inquiry.journey_to(:cuthbert)
  expect inquiry.take_back() == :cuthbert and inquiry == near_the_forge()
  expect inquiry.take_back() fails :no_journey
  expect inquiry.summon(:cuthbert) fails :not_met
  expect inquiry == near_the_forge()
}

test "the time for a step, a question, a jug of ale or a night is never given back" {
  var inquiry = near_the_forge()
  inquiry.journey_to(:cuthbert)
  match each(0..5) {
    0 => _ = inquiry.walk(:east)
    1 => _ = inquiry.ask(0)
    2 => _ = inquiry.buy_ale()
    3 => inquiry.go_to_bed()
    else => _ = inquiry.sleep()
  }

  before = inquiry
  expect inquiry.take_back() fails :no_journey
  expect inquiry == before
}

test "the chance doesn't come back with the time of arrival, on that day or the next" {
  var inquiry = near_the_forge()
  inquiry.journey_to(:cuthbert)
  arrival = inquiry.daylight.minute
  if each(true, false) { _ = inquiry.take_back() } else { _ = inquiry.sleep() }
  while inquiry.daylight.minute < arrival { _ = inquiry.walk(:west) }
  expect inquiry.daylight.minute == arrival
  expect inquiry.take_back() fails :no_journey
}

test "what takes no time leaves the chance to take a journey back" {
  var inquiry = near_the_forge()
  inquiry.journey_to(:cuthbert)
  expect inquiry.walk(:north) is none and inquiry.walk(:west) == :cuthbert
  expect inquiry.ask(999) fails :not_a_topic
  expect inquiry.travel(:ralph) fails :not_found
  inquiry.journey_to(:cuthbert)
  expect inquiry.take_back() == :cuthbert and inquiry == near_the_forge()
}

test "a journey that found a witness stands until they're dismissed" {
  var inquiry = near_the_forge()
  inquiry.journey_to(:cuthbert)
  inquiry.summon(:cuthbert)
  before = inquiry
  expect inquiry.take_back() fails :found_a_witness
  expect inquiry == before
  inquiry.dismiss(:cuthbert)
  expect inquiry.take_back() == :cuthbert and inquiry == near_the_forge()
}

test "someone who was met before the journey stays met, and stays summoned" {
  var inquiry = fresh()
  inquiry.call_on(:wat)
  inquiry.spot = village.lodging
  inquiry.journey_to(:wat)
  inquiry.summon(:wat)
  expect inquiry.take_back() == :wat and inquiry.spot == village.lodging
  expect inquiry.met == Set.of([Person.wat]) and inquiry.summoned == [:wat]
}
