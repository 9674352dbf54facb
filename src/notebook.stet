// What the advocate has learned so far, and what people tell them when they're asked.
import ./court
import ./judge
import ./people { Person }
import ./statements { Statement }

pub type Notebook {
  // The statements that have been taken down word for word.
  pub readonly heard: Set<Size> = Set(),
  // Those, and the leads: statements of which only the speaker and the place in the quarrel are
  // known.
  pub readonly noted: Set<Size> = Set(),
  // The people who have told everything.
  pub readonly drained: Set<Person> = Set(),
  // The statements that are known to have no challenges but the noted ones.
  closed: Set<Size> = Set(),
  questions: Set<(Person, Size)> = Set(),
}

pub data Answer {
  // The person's own statements that hadn't been heard before.
  told: List<Size> = [],
  // New leads to other people's challenges.
  leads: List<Size> = [],
  // Whether there's another challenge, whose speaker this person doesn't know.
  is_there_more: Bool = false,
  // Whether anything in the case contradicts the topic.
  is_disputed: Bool = false,
}

// Whether the judge would count this statement as a challenge to the topic, if everyone testified.
spec fn contradicts(statements: [Statement], id: Size, topic: Size) -> Bool {
  judge.is_challenge(statements, range_list(0, statements.size), id, topic)
}

// The charges are read out on the first morning.
pub fn Notebook.new(statements: [Statement]) -> Notebook {
  var notebook = Notebook {}
  for id, statement in statements {
    if statement.is_accusation and statement.speaker.is_monk { notebook.take_down(statements, id) }
  }

  notebook
}

// The noted statements, each followed by the replies to it.
pub fn Notebook.outline(self) -> List<Size> { @noted.keys().sorted() }

pub fn Notebook.leads(self) -> List<Size> { @outline().filter(id => not @heard.has(id)) }

pub fn Notebook.has_asked(self, person: Person, topic: Size) -> Bool {
  @questions.has((person, topic))
}

pub fn Notebook.is_closed(self, id: Size) -> Bool { @closed.has(id) }

// Anyone can be asked about what has been heard, but a lead can be put only to its speaker.
pub fn Notebook.is_topic(self, statements: [Statement], person: Person, id: Size) -> Bool {
  @heard.has(id) or (@noted.has(id) and statements[id].speaker == person)
}

// People tell their own part in the topic, and pass on what gossip they have about the rest.
pub fn Notebook.ask(edit self, statements: [Statement], person: Person, topic: Size) -> Answer {
  // They tell the topic if it's theirs, and their own challenges to it, unless those were heard.
  claim every id, statement in statements {
    result.told.has(id)
      == (statement.speaker == person
        and (id == topic or contradicts(statements, id, topic))
        and not (old @heard).has(id))
  }

  // Nothing of their own that challenges it is left out of the notebook.
  claim every id, statement in statements {
    if statement.speaker == person and contradicts(statements, id, topic) { @heard.has(id) }
  }

  // What they say about who contradicts it is never at odds with the judge.
  claim every id in result.leads { contradicts(statements, id, topic) and @noted.has(id) }
  claim result.is_disputed == any id in 0..statements.size { contradicts(statements, id, topic) }
  claim result.is_there_more
    == any id in 0..statements.size { contradicts(statements, id, topic) and not @noted.has(id) }

  challenges = challenges_to(statements, topic)
  told = court.said_by(statements, person)
    .filter(id => (id == topic or challenges.has(id)) and not @heard.has(id))
  for at, id in told {
    invariant every other: Size {
      @heard.has(other) == (told[..at].has(other) or (old @heard).has(other))
    }

    @take_down(statements, id)
  }

  leads = challenges.filter(id => not @noted.has(id) and statements[id].script.gossips.has(person))
  @noted.extend(leads)
  @questions.add((person, topic))
  is_there_more = challenges.any(id => not @noted.has(id))
  if not is_there_more { @closed.add(topic) }
  Answer { told, leads, is_there_more, is_disputed: not challenges.is_empty() }
}

// These are its replies and, if it's a denial, the statement that it denies.
fn challenges_to(statements: [Statement], topic: Size) -> List<Size> {
  claim every id: Size { result.has(id) == contradicts(statements, id, topic) }

  var ids = List<Size>()
  for id, statement in statements {
    if statement.challenges.has(topic) { ids.push(id) }
  }

  ids
}

// Returns everything that this person knows, which is just what they would say in court.
pub fn Notebook.hear_out(edit self, statements: [Statement], person: Person) -> List<Size> {
  claim every id, statement in statements { result.has(id) == (statement.speaker == person) }

  told = court.said_by(statements, person)
  for id in told { @take_down(statements, id) }
  @drained.add(person)
  told
}

// Nobody gives a reply without saying whose quarrel it belongs to, so all that leads up to it is
// noted.
fn Notebook.take_down(edit self, statements: [Statement], id: Size) {
  claim every other: Size {
    @heard.has(other) == (other == id or (old @heard).has(other))
  }

  @heard.add(id)
  var next: Size? = id
  while next is some(earlier) {
    @noted.add(earlier)
    next = statements[earlier].script.answers
  }
}
