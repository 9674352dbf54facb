// The advocate's three days in the village. This file has the state and the rules that hold
// whatever they do, and each part has one kind of thing that they can do.
part inquiry_moving, inquiry_journeys, inquiry_talk, inquiry_summonses, inquiry_forecast

import ./cases { Case }
import ./court { Hearing }
import ./daylight { Daylight }
import ./journeys { Ways }
import ./judge
import ./notebook { Answer, Notebook }
import ./people { Person }
import ./statements { Statement }
import ./village { Direction, Spot, is_within_reach }

// A penny buys a jug of ale. With enough of them, there would be no need to ask anyone anything.
pub const purse = 4

pub type Refusal =
  | too_far
  | too_dark
  | not_found
  | not_today
  | no_journey
  | found_a_witness
  | not_a_topic
  | asked_before
  | had_ale
  | no_money
  | monk
  | not_met
  | bench_is_full

// Someone who is in conversation stays at the post where they were found for the rest of it, even
// if noon calls them elsewhere.
pub data Company { person: Person, post: village.Post }

// A journey to this person: when it arrived, and all that taking it back has to restore.
pub data LastJourney {
  person: Person,
  start: Spot,
  set_out: Daylight,
  met_before: Set<Person>,
  arrival: Daylight,
}

pub type Inquiry {
  pub readonly case: Case,
  pub readonly daylight: Daylight,
  pub readonly spot: Spot = village.lodging,
  // The path of the journey that led to this spot, if one did.
  pub readonly footprints: List<Spot> = [],
  // This is kept until it's taken back. Ask `undoable_journey` whether it still can be.
  last_journey: LastJourney? = none,
  pub readonly notebook: Notebook,
  pub readonly met: Set<Person> = Set(),
  pub readonly pennies: Size = purse,
  // In the order that they will testify.
  pub readonly summoned: List<Person> = [],
  pub readonly company: Company? = none,
}
  // --- The case and the clock ---
  claim every method { @case == old @case }

  // Only taking back a journey turns the clock back.
  claim every method except [take_back] {
    @daylight.day > old @daylight.day
      or (@daylight.day == old @daylight.day and @daylight.minute >= old @daylight.minute)
  }

  // --- Moving ---
  // Apart from making a journey or taking one back, the only ways to move are a step of two minutes
  // onto open ground, and a night's sleep.
  claim every method except [travel, take_back] {
    @spot == old @spot
      or ((@spot.x - old @spot.x).abs() + (@spot.y - old @spot.y).abs() == 1
        and @spot.is_open()
        and daylight.took(old @daylight, @daylight, 2))
      or (@spot == village.lodging and @daylight.day == old @daylight.day + 1)
  }

  // A step by hand is one that the search for a journey considers, so it can't be a short cut.
  claim every method except [travel, take_back, sleep] {
    @spot == old @spot
      or journeys.is_step(old @spot, @spot, journeys.shift_of(old @daylight.minute))
  }

  // --- Meeting people ---
  // Nobody is met or spoken to from a distance or after dusk.
  claim every method {
    every person in @met { (old @met).has(person) or can_greet(old self, person) }
  }

  claim every method {
    if @company is some(company) and @company != old @company {
      can_greet(old self, company.person)
    }
  }

  // Whoever is in conversation has been met, and the advocate still stands where they were found.
  claim if @company is some(company) {
    @met.has(company.person) and is_within_reach(@spot, company.post.spot)
  }

  // Nobody is forgotten, unless the journey that found them is taken back.
  claim every method except [take_back] { @met.has_all(old @met) }

  // --- The notebook and the purse ---
  // Nothing is learned or spent except by a question or a jug of ale.
  claim every method except [ask, buy_ale] {
    identical(@notebook, old @notebook) and @pennies == old @pennies
  }

  // Apart from the charges, the notebook quotes only people who have been met.
  claim every id in @notebook.heard {
    id < @case.statements.size
      and (@met.has(@case.statements[id].speaker) or is_charge(@case.statements[id]))
  }

  // There are four pennies, and one has gone for each person who has had ale.
  claim @pennies + @notebook.had_ale.size == 4

  // "Has told you all" is true, so such a witness has no surprise for the court.
  claim every id, statement in @case.statements {
    if @notebook.had_ale.has(statement.speaker) { @notebook.heard.has(id) }
  }

  // --- The witnesses ---
  claim @summoned.size <= 3 and @summoned.all_distinct(person => person)
  claim every person in @summoned { @met.has(person) and not person.is_monk }

  // Only the player's own choice changes who will testify.
  claim every method except [summon, dismiss] { @summoned == old @summoned }

  // --- Taking back a journey ---
  // The clock is never behind the last arrival, so it can't come round to it again.
  claim if @last_journey is some(journey) {
    minutes_into_case(journey.arrival) <= minutes_into_case(@daylight)
  }

  // A journey that can be taken back was made today. Nothing has been heard from anyone whom it
  // found, and nobody who was known before it has been forgotten.
  claim if @last_journey is some(journey) and journey.arrival == @daylight {
    journey.set_out.day == @daylight.day
      and journey.set_out.minute < @daylight.minute < 18 * 60
      and @met.has_all(journey.met_before)
      and every id in @notebook.heard {
        journey.met_before.has(@case.statements[id].speaker) or is_charge(@case.statements[id])
      }
  }

  // The chance to take a journey back lasts just as long as the clock stands still.
  claim every method except [travel, take_back] {
    if @daylight == old @daylight {
      identical(@undoable_journey(), (old self).undoable_journey())
    } else {
      @undoable_journey() is none
    }
  }

  // No time is ever given back in which something was learned or bought.
  claim every method { time_gone_for_good(self) >= time_gone_for_good(old self) }
  claim every method {
    (identical(@notebook, old @notebook) and @pennies == old @pennies)
      or time_gone_for_good(self) >= minutes_into_case(old @daylight) + 30
  }

spec fn is_charge(statement: Statement) -> Bool {
  statement.is_accusation and statement.speaker.is_monk
}

pub fn Inquiry.new(take case: Case) -> Inquiry {
  claim result.case == old case and result.spot == village.lodging
  claim result.daylight.day == 1 and result.daylight.minute == 6 * 60
  claim result.met.is_empty() and result.summoned.is_empty() and result.company is none
  claim result.pennies == 4 and result.undoable_journey() is none
  claim every person: Person {
    every topic: Size { not result.notebook.has_asked(person, topic) }
  }

  notebook = Notebook.new(case.statements)
  Inquiry { case, daylight: Daylight.new(), notebook }
}
