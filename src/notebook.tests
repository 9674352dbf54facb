import random
import ./drafts
import ./statements { Script }

fn reply(speaker: Person, target: Size, gossips: [Person] = []) -> Statement {
  Statement {
    speaker,
    challenges: [target],
    script: Script { answers: target, gossips: copy gossips },
  }
}

const sample: List<Statement> = [
  Statement { speaker: :odo, is_accusation: true },
  reply(:agnes, 0, [:wat, :joan]),
  reply(:bede, 1),
  reply(:maud, 2),
  reply(:wat, 0, [:joan]),
  Statement { speaker: :maud, is_accusation: true },
]

test "only the monks' charges are known at first" {
  notebook = Notebook(sample)
  expect notebook.heard == Set.of([0]) and notebook.noted == Set.of([0])
}

test "a person tells their own reply, and names the others that they know of" {
  var notebook = Notebook(sample)
  expect notebook.ask(sample, :wat, 0) == Answer { told: [4], leads: [1], is_disputed: true }
  expect notebook.heard == Set.of([0, 4]) and notebook.is_closed(0)
}

test "nobody repeats what they've already told" {
  var notebook = Notebook(sample)
  _ = notebook.ask(sample, :wat, 0)
  expect notebook.ask(sample, :wat, 4) == Answer {} and notebook.is_closed(4)
}

test "a person who has no gossip still lets on that there's more" {
  var notebook = Notebook(sample)
  expect notebook.ask(sample, :ralph, 0) == Answer { is_there_more: true, is_disputed: true }
  expect not notebook.is_closed(0) and notebook.has_asked(:ralph, 0)
}

test "a lead is followed by asking its speaker" {
  var notebook = Notebook(sample)
  expect notebook.ask(sample, :joan, 0) == Answer { leads: [1, 4], is_disputed: true }
  expect notebook.is_topic(sample, :agnes, 1) and not notebook.is_topic(sample, :joan, 1)
  expect notebook.ask(sample, :agnes, 1)
    == Answer { told: [1], is_there_more: true, is_disputed: true }
  expect notebook.is_topic(sample, :joan, 1)
}

test "ale uncovers someone's own accusation, and the quarrels that they're part of" {
  var notebook = Notebook(sample)
  expect notebook.buy_ale(sample, :maud) == [3, 5]
  expect notebook.heard == Set.of([0, 3, 5]) and notebook.noted == Set.of([0, 1, 2, 3, 5])
}

// Whether this statement is a reply to that one, or a reply to a reply to it, and so on.
fn leads_back_to(statements: [Statement], id: Size, earlier: Size) -> Bool {
  target = statements[id].script.answers else return false
  target == earlier or leads_back_to(statements, target, earlier)
}

// The claims say which leads have to be in the notebook, and would allow any others besides.
test "the notebook has no lead that nobody gave" (seed: Int) {
  var rng = random.new(seed)
  statements = drafts.draft(edit rng)
  var notebook = Notebook(statements), gossip = Set<Size>()
  for _ in 0..40 {
    person = Person.all[rng.below(Person.all.size)]
    if rng.chance(0.1) {
      _ = notebook.buy_ale(statements, person)
    } else {
      topics = notebook.outline().filter(id => notebook.is_topic(statements, person, id))
      gossip.extend(notebook.ask(statements, person, topics[rng.below(topics.size)]).leads)
    }

    for id in 0..statements.size {
      is_answered = notebook.heard.any(reply => leads_back_to(statements, reply, id))
      expect notebook.noted.has(id) == (notebook.heard.has(id) or gossip.has(id) or is_answered)
    }
  }
}
