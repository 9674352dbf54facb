// The rows of "Where to?".
import ./inquiry { Inquiry }
import ./journeys { Journey }
import ./people { Person }

pub type Destination = person(Person) | bed

// There's no journey to someone who can't be reached today.
pub data Row { person: Person, journey: Journey?, has_lead: Bool }

// A person's `name` is their own, with no "Brother" before it.
pub fn rows(inquiry: Inquiry) -> List<Row> {
  ways = inquiry.ways()
  leads = inquiry.people_to_find()
  inquiry.people_on_map()
    .map(person => Row { person, journey: ways.journey_to(person), has_lead: leads.has(person) })
    .sorted_by(row => {
      (row.journey is none, not row.has_lead, row.journey?.arrival else 0, row.person.name)
    })
}

pub fn choices(rows: [Row]) -> List<Destination> {
  rows.map(row => Destination.person(row.person)) + [:bed]
}
