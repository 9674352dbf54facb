// Walking, going to bed and sleeping, and who can be found from where the advocate stands.
part of inquiry

// Takes a step if the way is clear. If someone is in the way, it returns them.
pub fn Inquiry.walk(edit self, direction: Direction) -> Person? {
  spec goal = (old @spot).toward(direction)
  spec shift = (old @daylight).shift()
  claim if result is some(person) { village.post(person, shift).spot == goal }
  claim if result is none {
    every person: Person { village.post(person, shift).spot != goal }
  }

  claim if result is none and goal.is_open() and not (old @daylight).is_dark() {
    @spot == goal
  } else {
    identical(self, old self)
  }

  // Each step that a journey may take can be taken by hand.
  claim if journeys.is_step(old @spot, goal, shift) and not (old @daylight).is_dark() {
    @spot == goal
  }

  next = @spot.toward(direction)
  if village.worker_at(next, @daylight.shift()) is some(person) { return person }
  if next.is_open() and @daylight.spend(:step) { (@spot, @footprints, @company) = (next, [], none) }
  none
}

pub fn Inquiry.go_to_bed(edit self) {
  proved require not @daylight.is_dark()

  claim @daylight.day == old @daylight.day and @daylight.minute == 18 * 60
  claim identical(self, Inquiry { ..old self, daylight: @daylight })

  @daylight.pass_until(daylight.dusk)
}

// Returns false if the three days are over.
pub fn Inquiry.sleep(edit self) -> Bool {
  claim result == (old @daylight.day < 3)
  claim if result {
    @daylight.day == old @daylight.day + 1
      and @daylight.minute == 6 * 60
      and @spot == village.lodging
  } else {
    identical(self, old self)
  }

  if not @daylight.sleep() { return false }
  (@spot, @footprints, @company) = (village.lodging, [], none)
  true
}

pub fn Inquiry.post_of(self, person: Person) -> village.Post {
  village.post(person, @daylight.shift())
}

pub fn Inquiry.neighbor(self) -> Person? {
  Person.all.first_where(person => @spot.is_beside(@post_of(person).spot))
}

pub spec fn has_lead_to(inquiry: Inquiry, person: Person) -> Bool {
  any id in inquiry.notebook.noted {
    not inquiry.notebook.heard.has(id) and inquiry.case.statements.get(id)?.speaker == some(person)
  }
}

// The people who have something to say that hasn't been heard yet, so far as the advocate knows.
pub fn Inquiry.people_to_find(self) -> List<Person> {
  claim result == Person.all.filter(person => has_lead_to(self, person))
  claim every person: Person { result.has(person) == has_lead_to(self, person) }

  leads = @notebook.leads()
  prove every id: Size {
    leads.has(id) == (@notebook.noted.has(id) and not @notebook.heard.has(id))
  }

  proof filter_same(
    Person.all,
    person => leads.any(id => @case.statements.get(id)?.speaker == some(person)),
    person => has_lead_to(self, person),
  )
  Person.all.filter(person => leads.any(id => @case.statements[id].speaker == person))
}

pub spec fn is_on_map(inquiry: Inquiry, person: Person) -> Bool {
  has_lead_to(inquiry, person)
    or inquiry.met.has(person)
    or village.is_in_sight(inquiry.spot, village.post(person, inquiry.daylight.shift()).spot)
}

// Those who are in sight, have been met, or have a lead to them.
pub fn Inquiry.people_on_map(self) -> List<Person> {
  claim result == Person.all.filter(person => is_on_map(self, person))
  claim every person: Person { result.has(person) == is_on_map(self, person) }

  leads = @people_to_find()
  Person.all.filter(person => {
    leads.has(person) or @met.has(person) or @spot.can_see(@post_of(person).spot)
  })
}
