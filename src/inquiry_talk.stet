// Greeting someone, asking them questions and buying them ale.
part of inquiry

// Whether it's before dusk, and this person is at work on one of the squares around the advocate.
pub spec fn can_greet(inquiry: Inquiry, person: Person) -> Bool {
  inquiry.daylight.minute < 18 * 60
    and is_within_reach(inquiry.spot, village.post(person, inquiry.daylight.shift()).spot)
}

pub fn Inquiry.greet(edit self, person: Person) {
  claim succeeds == can_greet(old self, person)
  claim if fails { identical(self, old self) }
  claim if succeeds {
    @met.has(person)
      and @company == some(Company { person, post: village.post(person, @daylight.shift()) })
  }

  claim @daylight == old @daylight

  post = @post_of(person)
  if not @spot.is_beside(post.spot) { fail Refusal.too_far }
  if @daylight.is_dark() { fail Refusal.too_dark }
  @met.add(person)
  @company = Company { person, post }
}

// Before dusk, a person may be asked once about any claim that was heard, or any lead to them.
pub spec fn can_ask(inquiry: Inquiry, topic: Size) -> Bool {
  company = inquiry.company else return false
  is_their_lead = inquiry.notebook.noted.has(topic)
    and topic < inquiry.case.statements.size
    and inquiry.case.statements[topic].speaker == company.person
  inquiry.daylight.minute < 18 * 60
    and (inquiry.notebook.heard.has(topic) or is_their_lead)
    and not inquiry.notebook.has_asked(company.person, topic)
}

pub fn Inquiry.ask(edit self, topic: Size) -> Answer {
  claim succeeds == can_ask(old self, topic)
  claim if fails { identical(self, old self) }

  // The answer comes from the person who was greeted, and costs half an hour and no money.
  claim if succeeds {
    @company is some(company)
      and notebook.is_true_answer(
        @case.statements,
        company.person,
        topic,
        old @notebook,
        @notebook,
        result,
      )
      and @notebook.has_asked(company.person, topic)
      and daylight.took(old @daylight, @daylight, 30)
  }

  // No other question is used up.
  claim every other: Person {
    every id: Size {
      if id != topic or @company?.person != some(other) {
        @notebook.has_asked(other, id) == (old @notebook).has_asked(other, id)
      }
    }
  }

  claim @company == old @company and @pennies == old @pennies

  person = @company?.person else fail Refusal.too_far
  if not @notebook.is_topic(@case.statements, person, topic) { fail Refusal.not_a_topic }
  if @notebook.has_asked(person, topic) { fail Refusal.asked_before }
  if not @daylight.spend(:question) { fail Refusal.too_dark }
  @notebook.ask(@case.statements, person, topic)
}

pub spec fn can_buy_ale(inquiry: Inquiry) -> Bool {
  inquiry.company is some(company)
    and not inquiry.notebook.had_ale.has(company.person)
    and inquiry.pennies > 0
    and inquiry.daylight.minute < 18 * 60
}

// Returns everything that the person knows.
pub fn Inquiry.buy_ale(edit self) -> List<Size> {
  claim succeeds == can_buy_ale(old self)
  claim if fails { identical(self, old self) }

  // The person who was greeted tells all of their own statements, for a penny and two hours.
  claim if succeeds {
    @company is some(company)
      and notebook.takes_down(@case.statements, company.person, result, old @notebook, @notebook)
      and (every id, statement in @case.statements {
        if statement.speaker == company.person { result.has(id) }
      })
      and @notebook.had_ale.has(company.person)
      and @pennies == old @pennies - 1
      and daylight.took(old @daylight, @daylight, 120)
  }

  claim every other: Person {
    every id: Size {
      @notebook.has_asked(other, id) == (old @notebook).has_asked(other, id)
    }
  }

  claim @company == old @company

  person = @company?.person else fail Refusal.too_far
  if @notebook.had_ale.has(person) { fail Refusal.had_ale }
  if @pennies == 0 { fail Refusal.no_money }
  if not @daylight.spend(:jug_of_ale) { fail Refusal.too_dark }
  @pennies -= 1
  @notebook.buy_ale(@case.statements, person)
}
