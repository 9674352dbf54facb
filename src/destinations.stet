// The rows of "Where to?".
import ./inquiry { Inquiry, has_lead_to, is_on_map }
import ./journeys { Journey, Ways }
import ./people { Person }

pub type Destination = person(Person) | bed

// There's no journey to someone who can't be reached today.
pub data Row { person: Person, journey: Journey?, has_lead: Bool }

pub fn rows(inquiry: Inquiry) -> List<Row> {
  claim every person: Person {
    result.any(row => row.person == person) == is_on_map(inquiry, person)
  }

  claim every row in result {
    row.has_lead == has_lead_to(inquiry, row.person)
      and row.journey == inquiry.ways().journey_to(row.person)
      and journeys.is_quickest(row.journey, inquiry.spot, inquiry.daylight.minute, row.person)
  }

  sorted_rows(inquiry.ways(), inquiry.people_on_map(), inquiry.people_to_find())
}

// A person's `name` is their own, with no "Brother" before it.
fn sorted_rows(ways: Ways, listed: [Person], leads: [Person]) -> List<Row> {
  claim every person: Person {
    result.any(row => row.person == person) == listed.has(person)
  }

  claim every row in result {
    row.has_lead == leads.has(row.person)
      and row.journey == ways.journey_to(row.person)
      and journeys.is_quickest(row.journey, ways.start, ways.departure, row.person)
  }

  listed
    .map(person => Row { person, journey: ways.journey_to(person), has_lead: leads.has(person) })
    .sorted_by(row => {
      (row.journey is none, not row.has_lead, row.journey?.arrival else 0, row.person.name)
    })
}

pub fn choices(rows: [Row]) -> List<Destination> {
  rows.map(row => Destination.person(row.person)) + [:bed]
}

// Two advocates, perhaps in different cases, get the same rows if they're at the same place and
// time, have met the same people, and have notebooks that name the same speakers.
pub proof fn rows_give_nothing_away(one: Inquiry, other: Inquiry) {
  require one.spot == other.spot, one.daylight == other.daylight, identical(one.met, other.met)
  require identical(one.notebook, other.notebook)
  require every id in one.notebook.noted {
    one.case.statements.get(id) is some(ours)
      and other.case.statements.get(id) is some(theirs)
      and ours.speaker == theirs.speaker
  }

  claim if rows(one) returns ours {
    if rows(other) returns theirs { ours == theirs }
  }

  filter_same(Person.all, person => has_lead_to(one, person), person => has_lead_to(other, person))
  filter_same(Person.all, person => is_on_map(one, person), person => is_on_map(other, person))
}
