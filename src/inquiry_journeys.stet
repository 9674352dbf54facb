// Making a journey, and taking the last one back.
part of inquiry

pub fn Inquiry.ways(self) -> Ways { Ways.new(@spot, @daylight) }

// Whether a journey that took any time is now the last, and one that took none has left it as it
// was.
pub spec fn remembers_journey(before: Inquiry, after: Inquiry, person: Person) -> Bool {
  if after.daylight == before.daylight {
    identical(after.undoable_journey(), before.undoable_journey()) and after.spot == before.spot
  } else {
    after.undoable_journey() is some(journey)
      and journey.person == person
      and journey.start == before.spot
      and journey.set_out == before.daylight
      and identical(journey.met_before, before.met)
  }
}

// Goes to stand beside someone, and meets nobody on the way.
pub fn Inquiry.travel(edit self, person: Person) {
  spec was = old self
  spec planned = was.ways().journey_to(person)
  claim succeeds == (was.people_on_map().has(person) and planned is not none)
  claim if fails { identical(self, was) }
  claim if succeeds {
    planned is some(journey)
      and journeys.is_quickest(planned, was.spot, was.daylight.minute, person)
      and @spot == journey.path[journey.path.size - 1]
      and @daylight.minute == journey.arrival
      and @post_of(person) == journey.post
      and can_greet(self, person)
  }

  claim @daylight.day == was.daylight.day and identical(@met, was.met)
  claim remembers_journey(was, self, person)

  if not @people_on_map().has(person) { fail Refusal.not_found }
  journey = @ways().journey_to(person) else fail Refusal.not_today
  set_out = @daylight
  @daylight.pass_until(journey.arrival)
  if @daylight != set_out {
    @last_journey = LastJourney {
      person,
      start: @spot,
      set_out,
      met_before: @met,
      arrival: @daylight,
    }
  }

  end = journey.path[journey.path.size - 1]
  if end != @spot { @footprints = journey.path }
  (@spot, @company) = (end, none)
}

// Spending any time ends the chance to take a journey back.
pub fn Inquiry.undoable_journey(self) -> read LastJourney? {
  if @last_journey is some(journey) and journey.arrival == @daylight { journey } else { none }
}

spec fn minutes_into_case(light: Daylight) -> Int { (light.day - 1) * 24 * 60 + light.minute }

// The earliest time to which the clock could still be turned back.
pub spec fn time_gone_for_good(inquiry: Inquiry) -> Int {
  minutes_into_case(inquiry.undoable_journey()?.set_out else inquiry.daylight)
}

// A witness has to have been met, so the journey that found one stands until they're dismissed.
pub fn Inquiry.can_take_back(self) -> Bool {
  claim result
    == (@undoable_journey() is some(journey)
      and every person in @summoned { journey.met_before.has(person) })

  @undoable_journey() is some(journey) and @summoned.all(person => journey.met_before.has(person))
}

// Whether all is as it was when the journey to this person set out, and the chance is used up.
pub spec fn is_taken_back(before: Inquiry, after: Inquiry, person: Person) -> Bool {
  before.undoable_journey() is some(journey)
    and person == journey.person
    and after.spot == journey.start
    and after.daylight == journey.set_out
    and identical(after.met, journey.met_before)
    and after.footprints.is_empty()
    and after.undoable_journey() is none
}

// Undoes the last journey and any first meeting that it led to. Returns the person it went to.
pub fn Inquiry.take_back(edit self) -> Person {
  claim succeeds == (old self).can_take_back()
  claim if fails { identical(self, old self) }
  claim if succeeds { is_taken_back(old self, self, result) }

  journey = copy @undoable_journey() else fail Refusal.no_journey
  if not @can_take_back() { fail Refusal.found_a_witness }
  (@spot, @daylight, @met) = (journey.start, journey.set_out, journey.met_before)
  (@footprints, @last_journey, @company) = ([], none, none)
  journey.person
}
