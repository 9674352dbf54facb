// The advocate's three days in the village: where they are, and what they may do there.
part inquiry_lemmas

import ./cases { Case }
import ./court { Hearing }
import ./daylight { Daylight }
import ./journeys { Ways }
import ./judge
import ./notebook { Answer, Notebook }
import ./people { Person }
import ./statements { Statement }
import ./village { Direction, Spot, is_within_reach }

// A penny buys a jug of ale. With enough of them, there would be no need to ask anyone anything.
pub const purse = 4

pub type Refusal =
  | too_far
  | too_dark
  | not_found
  | not_today
  | no_journey
  | found_a_witness
  | not_a_topic
  | asked_before
  | told_everything
  | no_money
  | monk
  | not_met
  | bench_is_full

// Someone who is in conversation stays at the post where they were found for the rest of it, even
// if noon calls them elsewhere.
pub data Company { person: Person, post: village.Post }

// How things stood when a journey to this person set out.
pub data Departure { person: Person, spot: Spot, daylight: Daylight, met: Set<Person> }

pub type Inquiry {
  pub readonly case: Case,
  pub readonly daylight: Daylight,
  pub readonly spot: Spot = village.lodging,
  // The path of the journey that led to this spot, if one did.
  pub readonly footprints: List<Spot> = [],
  // The last journey's, until it's taken back or more time is spent.
  pub readonly departure: Departure? = none,
  pub readonly notebook: Notebook,
  pub readonly met: Set<Person> = Set(),
  pub readonly pennies: Size = purse,
  // In the order that they will testify.
  pub readonly summoned: List<Person> = [],
  pub readonly company: Company? = none,
}
  claim @summoned.size <= 3 and @summoned.all_distinct(person => person)
  claim every person in @summoned { @met.has(person) and not person.is_monk }
  // There are four pennies, and one has gone for each person who was heard out.
  claim @pennies + @notebook.drained.size == 4
  // Apart from the charges, the notebook quotes only people who have been met.
  claim every id in @notebook.heard {
    id < @case.statements.size
      and (@met.has(@case.statements[id].speaker) or is_charge(@case.statements[id]))
  }

  // "Has told you all" is true, so such a witness has no surprise for the court.
  claim every id, statement in @case.statements {
    if @notebook.drained.has(statement.speaker) { @notebook.heard.has(id) }
  }

  // Whoever is in conversation has been met, and the advocate still stands where they were found.
  claim if @company is some(company) {
    @met.has(company.person) and is_within_reach(@spot, company.post.spot)
  }

  // A journey that can be taken back was made today. Nothing has been heard from anyone whom it
  // found, and nobody who was known before it has been forgotten.
  claim if @departure is some(departure) {
    departure.daylight.day == @daylight.day
      and departure.daylight.minute < @daylight.minute < 18 * 60
      and @met.has_all(departure.met)
      and every id in @notebook.heard {
        departure.met.has(@case.statements[id].speaker) or is_charge(@case.statements[id])
      }
  }

  // The chance to take a journey back lasts just as long as the clock stands still.
  claim every method except [travel, take_back] {
    if @daylight == old @daylight {
      identical(@departure, old @departure)
    } else {
      @departure is none
    }
  }

  // No time is ever given back in which something was learned or bought.
  claim every method { time_gone_for_good(self) >= time_gone_for_good(old self) }
  claim every method {
    (identical(@notebook, old @notebook) and @pennies == old @pennies)
      or time_gone_for_good(self) >= minutes_into_case(old @daylight) + 30
  }

  claim every method { @case == old @case }

  // Only taking back a journey turns the clock back.
  claim every method except [take_back] {
    @daylight.day > old @daylight.day
      or (@daylight.day == old @daylight.day and @daylight.minute >= old @daylight.minute)
  }

  // Apart from making a journey or taking one back, the only ways to move are a step of two minutes
  // onto open ground, and a night's sleep.
  claim every method except [travel, take_back] {
    @spot == old @spot
      or ((@spot.x - old @spot.x).abs() + (@spot.y - old @spot.y).abs() == 1
        and @spot.is_open()
        and daylight.took(old @daylight, @daylight, 2))
      or (@spot == village.lodging and @daylight.day == old @daylight.day + 1)
  }

  // A step by hand is one that the search for a journey considers, so it can't be a short cut.
  claim every method except [travel, take_back, sleep] {
    @spot == old @spot
      or journeys.is_step(old @spot, @spot, journeys.shift_of(old @daylight.minute))
  }

  // Only the player's own choice changes who will testify.
  claim every method except [summon, dismiss] { @summoned == old @summoned }

  // Nothing is learned or spent except by a question or a jug of ale.
  claim every method except [ask, buy_ale] {
    identical(@notebook, old @notebook) and @pennies == old @pennies
  }

  // Nobody is forgotten, unless the journey that found them is taken back.
  claim every method except [take_back] { @met.has_all(old @met) }

  // Nobody is met or spoken to from a distance or after dusk.
  claim every method {
    every person in @met { (old @met).has(person) or can_greet(old self, person) }
  }

  claim every method {
    if @company is some(company) and @company != old @company {
      can_greet(old self, company.person)
    }
  }

spec fn minutes_into_case(light: Daylight) -> Int { (light.day - 1) * 24 * 60 + light.minute }

// The earliest time to which the clock could still be turned back.
spec fn time_gone_for_good(inquiry: Inquiry) -> Int {
  minutes_into_case(inquiry.departure?.daylight else inquiry.daylight)
}

spec fn is_charge(statement: Statement) -> Bool {
  statement.is_accusation and statement.speaker.is_monk
}

// Whether it's before dusk, and this person is at work on one of the squares around the advocate.
pub spec fn can_greet(inquiry: Inquiry, person: Person) -> Bool {
  inquiry.daylight.minute < 18 * 60
    and is_within_reach(inquiry.spot, village.post(person, inquiry.daylight.shift()).spot)
}

pub fn Inquiry.new(take case: Case) -> Inquiry {
  claim result.case == old case and result.spot == village.lodging
  claim result.daylight.day == 1 and result.daylight.minute == 6 * 60
  claim result.met.is_empty() and result.summoned.is_empty() and result.company is none
  claim result.pennies == 4 and result.departure is none
  claim every person: Person {
    every topic: Size { not result.notebook.has_asked(person, topic) }
  }

  notebook = Notebook.new(case.statements)
  Inquiry { case, daylight: Daylight.new(), notebook }
}

pub fn Inquiry.post_of(self, person: Person) -> village.Post {
  village.post(person, @daylight.shift())
}

// Takes a step if the way is clear. If someone is in the way, it returns them.
pub fn Inquiry.walk(edit self, direction: Direction) -> Person? {
  spec goal = (old @spot).toward(direction)
  spec shift = (old @daylight).shift()
  claim if result is some(person) { village.post(person, shift).spot == goal }
  claim if result is none {
    every person: Person { village.post(person, shift).spot != goal }
  }

  claim if result is none and goal.is_open() and not (old @daylight).is_dark() {
    @spot == goal
  } else {
    identical(self, old self)
  }

  // Each step that a journey may take can be taken by hand.
  claim if journeys.is_step(old @spot, goal, shift) and not (old @daylight).is_dark() {
    @spot == goal
  }

  next = @spot.toward(direction)
  if village.worker_at(next, @daylight.shift()) is some(person) { return person }
  if next.is_open() and @daylight.spend(:step) {
    (@spot, @footprints, @departure, @company) = (next, [], none, none)
  }

  none
}

pub fn Inquiry.neighbor(self) -> Person? {
  Person.all.first_where(person => @spot.is_beside(@post_of(person).spot))
}

pub spec fn has_lead_to(inquiry: Inquiry, person: Person) -> Bool {
  any id in inquiry.notebook.noted {
    not inquiry.notebook.heard.has(id) and inquiry.case.statements.get(id)?.speaker == some(person)
  }
}

// The people who have something to say that hasn't been heard yet, so far as the advocate knows.
pub fn Inquiry.people_to_find(self) -> List<Person> {
  claim result == Person.all.filter(person => has_lead_to(self, person))
  claim every person: Person { result.has(person) == has_lead_to(self, person) }

  leads = @notebook.leads()
  prove every id: Size {
    leads.has(id) == (@notebook.noted.has(id) and not @notebook.heard.has(id))
  }

  proof filter_same(
    Person.all,
    person => leads.any(id => @case.statements.get(id)?.speaker == some(person)),
    person => has_lead_to(self, person),
  )
  Person.all.filter(person => leads.any(id => @case.statements[id].speaker == person))
}

// Whether a journey that took any time is now the last, and one that took none has left it as it
// was.
pub spec fn remembers_departure(before: Inquiry, after: Inquiry, person: Person) -> Bool {
  if after.daylight == before.daylight {
    identical(after.departure, before.departure) and after.spot == before.spot
  } else {
    identical(after.departure, some(Departure {
      person,
      spot: before.spot,
      daylight: before.daylight,
      met: before.met,
    }))
  }
}

// Goes to stand beside someone, and meets nobody on the way.
pub fn Inquiry.travel(edit self, person: Person) {
  spec was = old self
  spec planned = was.ways().journey_to(person)
  claim succeeds == (was.people_on_map().has(person) and planned is not none)
  claim if fails { identical(self, was) }
  claim if succeeds {
    planned is some(journey)
      and journeys.is_quickest(planned, was.spot, was.daylight.minute, person)
      and @spot == journey.path[journey.path.size - 1]
      and @daylight.minute == journey.arrival
      and @post_of(person) == journey.post
      and can_greet(self, person)
  }

  claim @daylight.day == was.daylight.day and identical(@met, was.met)
  claim remembers_departure(was, self, person)

  if not @people_on_map().has(person) { fail Refusal.not_found }
  journey = @ways().journey_to(person) else fail Refusal.not_today
  if journey.arrival > @daylight.minute {
    @departure = Departure { person, spot: @spot, daylight: @daylight, met: @met }
  }

  @daylight.pass_until(journey.arrival)
  end = journey.path[journey.path.size - 1]
  if end != @spot { @footprints = journey.path }
  (@spot, @company) = (end, none)
}

// A witness has to have been met, so the journey that found one stands until they're dismissed.
pub fn Inquiry.can_take_back(self) -> Bool {
  claim result
    == (@departure is some(departure) and every person in @summoned { departure.met.has(person) })

  @departure is some(departure) and @summoned.all(person => departure.met.has(person))
}

// Whether all is as it was when the journey to this person set out, and the chance is used up.
pub spec fn is_taken_back(before: Inquiry, after: Inquiry, person: Person) -> Bool {
  before.departure is some(departure)
    and person == departure.person
    and after.spot == departure.spot
    and after.daylight == departure.daylight
    and identical(after.met, departure.met)
    and after.footprints.is_empty()
    and after.departure is none
}

// Undoes the last journey and any first meeting that it led to. Returns the person it went to.
pub fn Inquiry.take_back(edit self) -> Person {
  claim succeeds == (old self).can_take_back()
  claim if fails { identical(self, old self) }
  claim if succeeds { is_taken_back(old self, self, result) }

  departure = @departure else fail Refusal.no_journey
  if not @can_take_back() { fail Refusal.found_a_witness }
  (@spot, @daylight, @met) = (departure.spot, departure.daylight, departure.met)
  (@footprints, @departure, @company) = ([], none, none)
  departure.person
}

pub fn Inquiry.go_to_bed(edit self) {
  proved require not @daylight.is_dark()

  claim @daylight.day == old @daylight.day and @daylight.minute == 18 * 60
  claim identical(self, Inquiry { ..old self, daylight: @daylight, departure: none })

  @daylight.pass_until(daylight.dusk)
  @departure = none
}

pub spec fn is_on_map(inquiry: Inquiry, person: Person) -> Bool {
  has_lead_to(inquiry, person)
    or inquiry.met.has(person)
    or village.is_in_sight(inquiry.spot, village.post(person, inquiry.daylight.shift()).spot)
}

// Those who are in sight, have been met, or have a lead to them.
pub fn Inquiry.people_on_map(self) -> List<Person> {
  claim result == Person.all.filter(person => is_on_map(self, person))
  claim every person: Person { result.has(person) == is_on_map(self, person) }

  leads = @people_to_find()
  Person.all.filter(person => {
    leads.has(person) or @met.has(person) or @spot.can_see(@post_of(person).spot)
  })
}

pub fn Inquiry.ways(self) -> Ways { Ways.new(@spot, @daylight) }

// Returns false if the three days are over.
pub fn Inquiry.sleep(edit self) -> Bool {
  claim result == (old @daylight.day < 3)
  claim if result {
    @daylight.day == old @daylight.day + 1
      and @daylight.minute == 6 * 60
      and @spot == village.lodging
  } else {
    identical(self, old self)
  }

  if not @daylight.sleep() { return false }
  (@spot, @footprints, @departure, @company) = (village.lodging, [], none, none)
  true
}

pub fn Inquiry.greet(edit self, person: Person) {
  claim succeeds == can_greet(old self, person)
  claim if fails { identical(self, old self) }
  claim if succeeds {
    @met.has(person)
      and @company == some(Company { person, post: village.post(person, @daylight.shift()) })
  }

  claim @daylight == old @daylight

  post = @post_of(person)
  if not @spot.is_beside(post.spot) { fail Refusal.too_far }
  if @daylight.is_dark() { fail Refusal.too_dark }
  @met.add(person)
  @company = Company { person, post }
}

// Before dusk, a person may be asked once about any claim that was heard, or any lead to them.
pub spec fn can_ask(inquiry: Inquiry, topic: Size) -> Bool {
  company = inquiry.company else return false
  is_their_lead = inquiry.notebook.noted.has(topic)
    and topic < inquiry.case.statements.size
    and inquiry.case.statements[topic].speaker == company.person
  inquiry.daylight.minute < 18 * 60
    and (inquiry.notebook.heard.has(topic) or is_their_lead)
    and not inquiry.notebook.has_asked(company.person, topic)
}

pub fn Inquiry.ask(edit self, topic: Size) -> Answer {
  claim if old @daylight.minute >= daylight.dusk { fails and identical(@notebook, old @notebook) }
  claim succeeds == can_ask(old self, topic)
  claim if fails { identical(self, old self) }

  // The answer comes from the person who was greeted, and costs half an hour and no money.
  claim if succeeds {
    @company is some(company)
      and notebook.is_true_answer(
        @case.statements,
        company.person,
        topic,
        old @notebook,
        @notebook,
        result,
      )
      and @notebook.has_asked(company.person, topic)
      and daylight.took(old @daylight, @daylight, 30)
  }

  // No other question is used up.
  claim every other: Person {
    every id: Size {
      if id != topic or @company?.person != some(other) {
        @notebook.has_asked(other, id) == (old @notebook).has_asked(other, id)
      }
    }
  }

  claim @company == old @company and @pennies == old @pennies

  person = @company?.person else fail Refusal.too_far
  if not @notebook.is_topic(@case.statements, person, topic) { fail Refusal.not_a_topic }
  if @notebook.has_asked(person, topic) { fail Refusal.asked_before }
  if not @daylight.spend(:question) { fail Refusal.too_dark }
  @departure = none
  @notebook.ask(@case.statements, person, topic)
}

pub spec fn can_buy_ale(inquiry: Inquiry) -> Bool {
  inquiry.company is some(company)
    and not inquiry.notebook.drained.has(company.person)
    and inquiry.pennies > 0
    and inquiry.daylight.minute < 18 * 60
}

// Returns everything that the person knows.
pub fn Inquiry.buy_ale(edit self) -> List<Size> {
  claim if old @daylight.minute >= daylight.dusk { fails and identical(@notebook, old @notebook) }
  claim succeeds == can_buy_ale(old self)
  claim if fails { identical(self, old self) }

  // The person who was greeted tells all of their own statements, for a penny and two hours.
  claim if succeeds {
    @company is some(company)
      and notebook.takes_down(@case.statements, company.person, result, old @notebook, @notebook)
      and (every id, statement in @case.statements {
        if statement.speaker == company.person { result.has(id) }
      })
      and @notebook.drained.has(company.person)
      and @pennies == old @pennies - 1
      and daylight.took(old @daylight, @daylight, 120)
  }

  claim every other: Person {
    every id: Size {
      @notebook.has_asked(other, id) == (old @notebook).has_asked(other, id)
    }
  }

  claim @company == old @company

  person = @company?.person else fail Refusal.too_far
  if @notebook.drained.has(person) { fail Refusal.told_everything }
  if @pennies == 0 { fail Refusal.no_money }
  if not @daylight.spend(:jug_of_ale) { fail Refusal.too_dark }
  @departure = none
  @pennies -= 1
  @notebook.hear_out(@case.statements, person)
}

// A summons costs nothing, and can be withdrawn until the trial.
pub fn Inquiry.summon(edit self, person: Person) {
  require not @summoned.has(person)

  claim succeeds == (@met.has(person) and not person.is_monk and (old @summoned).size < 3)
  claim @summoned == if succeeds { old @summoned + [person] } else { old @summoned }
  claim @daylight == old @daylight

  if person.is_monk { fail Refusal.monk }
  if not @met.has(person) { fail Refusal.not_met }
  if @summoned.size == cases.max_witnesses { fail Refusal.bench_is_full }
  @summoned.push(person)
}

pub fn Inquiry.dismiss(edit self, person: Person) {
  claim @summoned == (old @summoned).filter(other => other != person)
  claim @daylight == old @daylight

  @summoned.retain(other => other != person)
}

spec fn will_testify(inquiry: Inquiry, id: Size) -> Bool {
  statement = inquiry.case.statements.get(id) else return false
  statement.speaker.is_monk or inquiry.summoned.has(statement.speaker)
}

// How the trial would go if the witnesses said only what's in the notebook.
pub fn Inquiry.rehearse(self) -> Hearing {
  claim every id: Size {
    result.heard.has(id) == (@notebook.heard.has(id) and will_testify(self, id))
  }

  claim court.is_verdict_on(@case.statements, result)

  testimony = court.hold_trial(@case.statements, @summoned).heard
  court.decide(@case.statements, testimony.filter(id => @notebook.heard.has(id)))
}
