// What the advocate has learned so far, and what people tell them when they're asked.
import ./court
import ./judge
import ./people { Person }
import ./statements { Statement }

pub type Notebook {
  // The statements that have been taken down word for word.
  pub readonly heard: Set<Size> = Set(),
  // Those, and the leads: statements of which only the speaker and the place in the quarrel are
  // known.
  pub readonly noted: Set<Size> = Set(),
  // The people who have been bought ale, and so have told everything.
  pub readonly had_ale: Set<Person> = Set(),
  // The statements that are known to have no challenges but the noted ones.
  closed: Set<Size> = Set(),
  questions: Set<(Person, Size)> = Set(),
}
  claim @noted.has_all(@heard)
  // Nothing is ever struck out.
  claim every method {
    @heard.has_all(old @heard) and @noted.has_all(old @noted) and @questions.has_all(old @questions)
  }

pub data Answer {
  // The person's own statements that hadn't been heard before.
  told: List<Size> = [],
  // New leads to other people's challenges.
  leads: List<Size> = [],
  // Whether there's another challenge, whose speaker this person doesn't know.
  is_there_more: Bool = false,
  // Whether anything in the case contradicts the topic.
  is_disputed: Bool = false,
}

// Whether the judge would count this statement as a challenge to the topic, if everyone testified.
spec fn contradicts(statements: [Statement], id: Size, topic: Size) -> Bool {
  judge.is_challenge(statements, range_list(0, statements.size), id, topic)
}

// Whether this is what the person has to say about the topic, and the notebook has taken it down.
pub spec fn is_true_answer(
  statements: [Statement],
  person: Person,
  topic: Size,
  before: Notebook,
  after: Notebook,
  answer: Answer,
) -> Bool {
  // They tell the topic if it's theirs, and their own challenges to it, unless those were heard.
  tells_their_part = every id, statement in statements {
    answer.told.has(id)
      == (statement.speaker == person
        and (id == topic or contradicts(statements, id, topic))
        and not before.heard.has(id))
  }

  // Nothing of their own that challenges it is left out of the notebook.
  keeps_nothing_back = every id, statement in statements {
    if statement.speaker == person and contradicts(statements, id, topic) { after.heard.has(id) }
  }

  // Each lead is a challenge that they know of, and is news. None that they know of stays missing.
  has_true_leads = every id in answer.leads {
    contradicts(statements, id, topic)
      and statements[id].script.gossips.has(person)
      and not before.noted.has(id)
      and after.noted.has(id)
  }

  has_all_leads = every id, statement in statements {
    if contradicts(statements, id, topic) and statement.script.gossips.has(person) {
      after.noted.has(id)
    }
  }

  // What they say about who contradicts it is never at odds with the judge.
  is_disputed = any id in 0..statements.size { contradicts(statements, id, topic) }
  is_there_more = any id in 0..statements.size {
    contradicts(statements, id, topic) and not after.noted.has(id)
  }

  tells_their_part
    and keeps_nothing_back
    and has_true_leads
    and has_all_leads
    and answer.is_disputed == is_disputed
    and answer.is_there_more == is_there_more
    and takes_down(statements, person, answer.told, before, after)
}

// Whether these are all the person's own statements, and are all that the notebook has newly heard.
pub spec fn takes_down(
  statements: [Statement],
  person: Person,
  told: [Size],
  before: Notebook,
  after: Notebook,
) -> Bool {
  (every id in told { id < statements.size and statements[id].speaker == person })
    and every id: Size {
      after.heard.has(id) == (told.has(id) or before.heard.has(id))
    }
}

// The charges are read out on the first morning.
pub fn Notebook.new(statements: [Statement]) -> Notebook {
  claim every id: Size {
    result.heard.has(id)
      == (id < statements.size and statements[id].is_accusation and statements[id].speaker.is_monk)
  }

  claim result.had_ale.is_empty() and result.questions.is_empty()

  var notebook = Notebook {}
  for id, statement in statements {
    if statement.is_accusation and statement.speaker.is_monk { notebook.take_down(statements, id) }
  }

  notebook
}

// The noted statements, each followed by the replies to it.
pub fn Notebook.outline(self) -> List<Size> { @noted.keys().sorted() }

pub fn Notebook.leads(self) -> List<Size> { @outline().filter(id => not @heard.has(id)) }

pub fn Notebook.has_asked(self, person: Person, topic: Size) -> Bool {
  @questions.has((person, topic))
}

pub fn Notebook.is_closed(self, id: Size) -> Bool { @closed.has(id) }

// Anyone can be asked about what has been heard, but a lead can be put only to its speaker.
pub fn Notebook.is_topic(self, statements: [Statement], person: Person, id: Size) -> Bool {
  @heard.has(id) or (@noted.has(id) and statements[id].speaker == person)
}

// People tell their own part in the topic, and pass on what gossip they have about the rest.
pub fn Notebook.ask(edit self, statements: [Statement], person: Person, topic: Size) -> Answer {
  claim is_true_answer(statements, person, topic, old self, self, result)
  claim @had_ale == old @had_ale
  claim every question: (Person, Size) {
    @questions.has(question) == (question == (person, topic) or (old @questions).has(question))
  }

  challenges = challenges_to(statements, topic)
  told = court.said_by(statements, person)
    .filter(id => (id == topic or challenges.has(id)) and not @heard.has(id))
  for at, id in told {
    invariant every other: Size {
      @heard.has(other) == (told[..at].has(other) or (old @heard).has(other))
    }

    @take_down(statements, id)
  }

  leads = challenges.filter(id => not @noted.has(id) and statements[id].script.gossips.has(person))
  @noted.extend(leads)
  @questions.add((person, topic))
  is_there_more = challenges.any(id => not @noted.has(id))
  if not is_there_more { @closed.add(topic) }
  Answer { told, leads, is_there_more, is_disputed: not challenges.is_empty() }
}

// These are its replies and, if it's a denial, the statement that it denies.
fn challenges_to(statements: [Statement], topic: Size) -> List<Size> {
  claim every id: Size { result.has(id) == contradicts(statements, id, topic) }

  var ids = List<Size>()
  for id, statement in statements {
    if statement.challenges.has(topic) { ids.push(id) }
  }

  ids
}

// Returns everything that this person knows, which is just what they would say in court.
pub fn Notebook.buy_ale(edit self, statements: [Statement], person: Person) -> List<Size> {
  claim every id, statement in statements { result.has(id) == (statement.speaker == person) }
  claim takes_down(statements, person, result, old self, self)
  claim @questions == old @questions

  told = court.said_by(statements, person)
  for id in told { @take_down(statements, id) }
  @had_ale.add(person)
  told
}

// Nobody gives a reply without saying whose quarrel it belongs to, so all that leads up to it is
// noted.
fn Notebook.take_down(edit self, statements: [Statement], id: Size) {
  claim every other: Size {
    @heard.has(other) == (other == id or (old @heard).has(other))
  }

  @heard.add(id)
  var next: Size? = id
  while next is some(earlier) {
    invariant @noted.has_all(old @noted) and (@noted.has(id) or next == some(id))

    @noted.add(earlier)
    next = statements[earlier].script.answers
  }
}
