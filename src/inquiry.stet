// The advocate's three days in the village: where they are, and what they may do there.
import ./cases { Case }
import ./daylight { Daylight }
import ./people { Person }
import ./village { Direction, Spot }

pub type Inquiry {
  pub readonly case: Case,
  pub readonly daylight: Daylight,
  pub readonly spot: Spot = village.lodging,
}

pub fn Inquiry.new(take case: Case) -> Inquiry { Inquiry { case, daylight: Daylight.new() } }

pub fn Inquiry.post_of(self, person: Person) -> village.Post {
  village.post(person, @daylight.shift())
}

// Takes a step if the way is clear. If someone is in the way, it returns them.
pub fn Inquiry.walk(edit self, direction: Direction) -> Person? {
  next = @spot.toward(direction)
  if village.worker_at(next, @daylight.shift()) is some(person) { return person }
  if next.is_open() and @daylight.spend(:step) { @spot = next }
  none
}

pub fn Inquiry.neighbor(self) -> Person? {
  Person.all.first_where(person => @spot.is_beside(@post_of(person).spot))
}

// Returns false if the three days are over.
pub fn Inquiry.sleep(edit self) -> Bool {
  if not @daylight.sleep() { return false }
  @spot = village.lodging
  true
}
