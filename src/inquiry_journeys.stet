// Making a journey, and taking the last one back.
part of inquiry

spec fn minutes_into_case(light: Daylight) -> Int { (light.day - 1) * 24 * 60 + light.minute }

// The earliest time to which the clock could still be turned back.
pub spec fn time_gone_for_good(inquiry: Inquiry) -> Int {
  minutes_into_case(inquiry.departure?.daylight else inquiry.daylight)
}

pub fn Inquiry.ways(self) -> Ways { Ways.new(@spot, @daylight) }

// Whether a journey that took any time is now the last, and one that took none has left it as it
// was.
pub spec fn remembers_departure(before: Inquiry, after: Inquiry, person: Person) -> Bool {
  if after.daylight == before.daylight {
    identical(after.departure, before.departure) and after.spot == before.spot
  } else {
    identical(after.departure, some(Departure {
      person,
      spot: before.spot,
      daylight: before.daylight,
      met: before.met,
    }))
  }
}

// Goes to stand beside someone, and meets nobody on the way.
pub fn Inquiry.travel(edit self, person: Person) {
  spec was = old self
  spec planned = was.ways().journey_to(person)
  claim succeeds == (was.people_on_map().has(person) and planned is not none)
  claim if fails { identical(self, was) }
  claim if succeeds {
    planned is some(journey)
      and journeys.is_quickest(planned, was.spot, was.daylight.minute, person)
      and @spot == journey.path[journey.path.size - 1]
      and @daylight.minute == journey.arrival
      and @post_of(person) == journey.post
      and can_greet(self, person)
  }

  claim @daylight.day == was.daylight.day and identical(@met, was.met)
  claim remembers_departure(was, self, person)

  if not @people_on_map().has(person) { fail Refusal.not_found }
  journey = @ways().journey_to(person) else fail Refusal.not_today
  if journey.arrival > @daylight.minute {
    @departure = Departure { person, spot: @spot, daylight: @daylight, met: @met }
  }

  @daylight.pass_until(journey.arrival)
  end = journey.path[journey.path.size - 1]
  if end != @spot { @footprints = journey.path }
  (@spot, @company) = (end, none)
}

// A witness has to have been met, so the journey that found one stands until they're dismissed.
pub fn Inquiry.can_take_back(self) -> Bool {
  claim result
    == (@departure is some(departure) and every person in @summoned { departure.met.has(person) })

  @departure is some(departure) and @summoned.all(person => departure.met.has(person))
}

// Whether all is as it was when the journey to this person set out, and the chance is used up.
pub spec fn is_taken_back(before: Inquiry, after: Inquiry, person: Person) -> Bool {
  before.departure is some(departure)
    and person == departure.person
    and after.spot == departure.spot
    and after.daylight == departure.daylight
    and identical(after.met, departure.met)
    and after.footprints.is_empty()
    and after.departure is none
}

// Undoes the last journey and any first meeting that it led to. Returns the person it went to.
pub fn Inquiry.take_back(edit self) -> Person {
  claim succeeds == (old self).can_take_back()
  claim if fails { identical(self, old self) }
  claim if succeeds { is_taken_back(old self, self, result) }

  departure = @departure else fail Refusal.no_journey
  if not @can_take_back() { fail Refusal.found_a_witness }
  (@spot, @daylight, @met) = (departure.spot, departure.daylight, departure.met)
  (@footprints, @departure, @company) = ([], none, none)
  departure.person
}
