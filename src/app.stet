// The state of the interface, and how the player moves between screens. This module knows nothing
// about drawing or keys.
import ./cases { CaseNumber }
import ./destinations { Destination }
import ./inquiry { Company, Inquiry, Refusal }
import ./notebook { Answer }
import ./people { Person }
import ./trial { Trial }
import ./village { Direction }

pub type Exchange = question(topic: Size, Answer) | ale(told: List<Size>)

// What can't be taken back, and so is done only when the player has been asked and said yes.
pub type Proposal = bed | trial

pub type Screen =
  | title
  | charges
  | help
  | village
  | destinations
  | topics(Person)
  | exchange(Person, Exchange)
  | notebook
  | summons
  | confirming(Proposal)
  | night
  | trial(Trial)
  | solution

// The screens that hold nothing, and that a key may open without any time passing.
pub type Page = Screen where it is :charges | :help | :notebook | :summons | :solution

// A line about what the last key did, which shows until the next one.
pub type Notice = refused(Refusal) | took_back_journey(to: Person)

pub type App {
  pub readonly inquiry: Inquiry,
  pub readonly screen: Screen = :title,
  // The statement that's selected in the outline.
  pub topic: Size = 0,
  // The villager who is selected in the list of witnesses.
  pub witness: Person = :agnes,
  // The row that's selected in "Where to?".
  pub destination: Destination = :bed,
  pub readonly is_day_of_trial: Bool = false,
  pub notice: Notice? = none,
  pub is_confirming_quit: Bool = false,
}
  // The trial on the screen is of this case, with just the witnesses who were summoned.
  claim if @screen is :trial(trial) {
    trial.statements == @inquiry.case.statements and trial.witnesses == @inquiry.summoned
  }

  // The person who is named on a conversation's screens is the one who was greeted.
  claim if @screen is :topics(person) | :exchange(person, _) { is_talking_to(@inquiry, person) }
  // All that they're quoted as saying is their own, and is in the notebook.
  claim if @screen is :exchange(person, said) {
    told = match said {
      :question(_, answer) => answer.told
      :ale(all) => all
    }

    every id in told {
      @inquiry.notebook.heard.has(id) and @inquiry.case.statements[id].speaker == person
    }
  }

  // No day is cut short, and after the third night there's no way back to the village.
  claim every method except [start_case, retry, next_case] {
    if @inquiry.daylight.day != old @inquiry.daylight.day {
      old @inquiry.daylight.minute >= 18 * 60
        and @inquiry.daylight.day == old @inquiry.daylight.day + 1
        and @inquiry.daylight.minute == 6 * 60
    }
  }

  // Short of going to bed, dusk comes only during a step, a question or a jug of ale.
  claim every method except [go_to_bed] {
    if @inquiry.daylight.is_dark() and not (old @inquiry).daylight.is_dark() {
      @inquiry.daylight.minute - old @inquiry.daylight.minute is 2 | 30 | 120
    }
  }

  claim if @screen is :village | :destinations | :confirming(:bed) {
    not @inquiry.daylight.is_dark()
  }
  claim if @screen is :night { @inquiry.daylight.is_dark() }
  claim if @is_day_of_trial { @inquiry.daylight.day == 3 and @inquiry.daylight.is_dark() }

  // Short of starting afresh, nothing gives back money, or swaps the case.
  claim every method except [start_case, retry, next_case] {
    is_continuation(old @inquiry, @inquiry)
  }

  // Nor does anything give back time, unless it takes back a journey.
  claim every method except [start_case, retry, next_case, take_back] {
    (was, now) = (old @inquiry.daylight, @inquiry.daylight)
    now.day > was.day or (now.day == was.day and now.minute >= was.minute)
  }

  claim every method except [start_case, retry, next_case, toggle_summons] {
    @inquiry.summoned == old @inquiry.summoned
  }

  // There's one way into the courtroom, and `begin_trial` requires that the question is up.
  claim every method except [begin_trial] {
    if @screen is :trial(_) { old @screen is :trial(_) }
  }

spec fn is_continuation(before: Inquiry, after: Inquiry) -> Bool {
  after.case == before.case
    and after.pennies <= before.pennies
    and after.notebook.heard.has_all(before.notebook.heard)
}

pub spec fn is_talking_to(inquiry: Inquiry, person: Person) -> Bool {
  inquiry.company is some(company) and company.person == person
}

pub fn App.new(number: CaseNumber) -> App { App { inquiry: Inquiry.new(cases.deal(number)) } }

pub fn App.is_at_verdict(self) -> Bool { @screen is :trial(trial) and trial.scene() is :verdict }

// Whether quitting would lose anything.
pub fn App.is_mid_case(self) -> Bool {
  not (@screen is :title | :charges | :solution or @is_at_verdict())
}

// Whether a question is up that has to be answered before any other key works.
pub fn App.is_awaiting_answer(self) -> Bool { @screen is :confirming(_) }

pub fn App.open(edit self, page: Page) { @screen = page }

pub fn App.go_outside(edit self) { @screen = outside(@inquiry, @is_day_of_trial) }

// This is the village, unless the day has ended, or all three have.
fn outside(inquiry: Inquiry, is_day_of_trial: Bool) -> Screen {
  if is_day_of_trial { :summons } else if inquiry.daylight.is_dark() { :night } else { :village }
}

pub fn App.walk(edit self, direction: Direction) {
  if @inquiry.walk(direction) is some(person) { return @greet(person) }
  @screen = outside(@inquiry, @is_day_of_trial)
}

pub fn App.greet(edit self, person: Person) {
  @inquiry.greet(person) catch refusal { return @refuse(refusal) }
  @screen = :topics(person)
  statements = @inquiry.case.statements
  @topic = @inquiry.notebook.leads().first_where(id => statements[id].speaker == person) else @topic
}

pub fn App.ask(edit self, person: Person) {
  proved require is_talking_to(@inquiry, person)

  claim if inquiry.can_ask(old @inquiry, old @topic) {
    @screen is :exchange(_, :question(topic, answer))
      and topic == old @topic
      and notebook.is_true_answer(
        @inquiry.case.statements,
        person,
        topic,
        old @inquiry.notebook,
        @inquiry.notebook,
        answer,
      )
  } else {
    @notice is some(:refused(_)) and identical(@inquiry, old @inquiry)
  }

  answer = @inquiry.ask(@topic) catch refusal { return @refuse(refusal) }
  @screen = :exchange(person, :question(@topic, answer))
}

pub fn App.buy_ale(edit self, person: Person) {
  proved require is_talking_to(@inquiry, person)

  claim if inquiry.can_buy_ale(old @inquiry) {
    @screen is :exchange(_, :ale(told)) and every id, statement in @inquiry.case.statements {
      told.has(id) == (statement.speaker == person)
    }
  } else {
    @notice is some(:refused(_)) and identical(@inquiry, old @inquiry)
  }

  told = @inquiry.buy_ale() catch refusal { return @refuse(refusal) }
  @screen = :exchange(person, :ale(told))
}

pub fn App.resume_talk(edit self, person: Person) {
  proved require is_talking_to(@inquiry, person)

  @screen = if @inquiry.daylight.is_dark() { :night } else { :topics(person) }
}

pub fn App.toggle_summons(edit self, person: Person) {
  proved require @screen is :notebook | :summons

  spec was = old @inquiry
  claim every other: Person {
    if other != person { @inquiry.summoned.has(other) == was.summoned.has(other) }
  }

  claim @inquiry.summoned.has(person)
    == (not was.summoned.has(person)
      and was.met.has(person)
      and not person.is_monk
      and was.summoned.size < 3)
  claim @inquiry.daylight == was.daylight

  if @inquiry.summoned.has(person) { return @inquiry.dismiss(person) }
  @inquiry.summon(person) catch refusal { @refuse(refusal) }
}

pub fn App.list_destinations(edit self) {
  proved require not @inquiry.daylight.is_dark()

  claim identical(self, App { ..old self, screen: :destinations, destination: @destination })

  @destination = destinations.choices(destinations.rows(@inquiry))[0]
  @screen = :destinations
}

pub fn App.list_destinations_at(edit self, person: Person) {
  proved require not @inquiry.daylight.is_dark()

  claim if @inquiry.people_on_map().has(person) {
    identical(self, App { ..old self, screen: :destinations, destination: :person(person) })
  } else {
    identical(self, App { ..old self, notice: :refused(:not_found) })
  }

  if not @inquiry.people_on_map().has(person) { return @refuse(:not_found) }
  (@screen, @destination) = (:destinations, :person(person))
}

pub fn App.travel(edit self, person: Person) {
  proved require @screen is :destinations

  // A journey ends at the time and place in its row, in conversation. Any other is refused.
  spec was = old @inquiry
  claim every row in destinations.rows(was) {
    if row.person == person {
      if row.journey is some(journey) {
        @screen == :topics(person)
          and @inquiry.daylight.minute == journey.arrival
          and @inquiry.spot == journey.path[journey.path.size - 1]
          and @inquiry.company == some(Company { person, post: journey.post })
      } else {
        @screen is :destinations and @notice is some(:refused(_))
      }
    }
  }

  claim @screen is :topics(_) or (@screen is :destinations and identical(@inquiry, was))
  claim every other: Person {
    other == person or @inquiry.met.has(other) == was.met.has(other)
  }

  claim identical(@inquiry.notebook, was.notebook) and @inquiry.pennies == was.pennies
  claim inquiry.remembers_journey(was, @inquiry, person)

  @inquiry.travel(person) catch refusal { return @refuse(refusal) }
  @greet(person)
}

pub fn App.take_back(edit self) {
  claim if (old @inquiry).can_take_back() {
    @screen is :village
      and @notice is some(:took_back_journey(person))
      and inquiry.is_taken_back(old @inquiry, @inquiry, person)
  } else {
    @notice is some(:refused(_)) and identical(self, App { ..old self, notice: @notice })
  }

  claim identical(@inquiry.notebook, old @inquiry.notebook)
  claim @inquiry.pennies == old @inquiry.pennies

  person = @inquiry.take_back() catch refusal { return @refuse(refusal) }
  (@screen, @notice) = (:village, :took_back_journey(person))
}

pub fn App.propose(edit self, proposal: Proposal) {
  proved require (@screen, proposal) is (:destinations, :bed) | (:summons, :trial)

  claim identical(self, App { ..old self, screen: :confirming(proposal) })

  @screen = :confirming(proposal)
}

// Goes back to the list in which the proposal was made.
pub fn App.decline(edit self, proposal: Proposal) {
  proved require @screen == :confirming(proposal)

  claim identical(self, App { ..old self, screen: @screen })
  claim (proposal, @screen) is (:bed, :destinations) | (:trial, :summons)

  @screen = match proposal {
    :bed => :destinations
    :trial => :summons
  }
}

pub fn App.go_to_bed(edit self) {
  proved require @screen is :confirming(:bed)

  claim @screen is :night and @inquiry.daylight.minute == 18 * 60

  @inquiry.go_to_bed()
  @screen = :night
}

pub fn App.end_night(edit self) {
  proved require @screen is :night

  @is_day_of_trial = not @inquiry.sleep()
  @screen = outside(@inquiry, @is_day_of_trial)
}

pub fn App.begin_trial(edit self) {
  proved require @screen is :confirming(:trial)

  claim @screen is :trial(_) and identical(@inquiry, old @inquiry)

  @screen = :trial(Trial.new(@inquiry.case.statements, @inquiry.summoned))
}

pub fn App.next_scene(edit self) {
  if edit @screen is :trial(trial) { trial.go_on() }
}

pub fn App.previous_scene(edit self) {
  if edit @screen is :trial(trial) { trial.go_back() }
}

pub fn App.start_case(edit self, number: CaseNumber) {
  self = App { ..App.new(number), screen: :charges }
}

pub fn App.retry(edit self) { @start_case(@inquiry.case.number) }

pub fn App.next_case(edit self) { @start_case(@inquiry.case.number % cases.case_count + 1) }

fn App.refuse(edit self, refusal: Refusal) { @notice = :refused(refusal) }
