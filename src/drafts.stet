// Makes up the statements of a case at random, with no care for whether it can be won.
import random { Rng }
import ./people { Person }
import ./statements { Script, Statement }
import ./tales { Line, Tale }

// The monks bring a charge, so it's always heard. A rumor is a villager's accusation, which the
// court hears only if that villager is summoned.
table Kind | per_case: Size | answers: Size | reply_chance: F64 | monk_chance: F64 {
  charge   | 3              | 2             | 0.8               | 0.55
  rumor    | 2              | 1             | 0.4               | 0.0
}

const gossip_chance = 0.6

pub fn draft(edit rng: Rng) -> List<Statement> {
  var unused = copy tales.all, drafted = List<Statement>()
  rng.shuffle(edit unused)
  for kind in Kind.all {
    for _ in 0..kind.per_case {
      tale = unused.pop() else panic("there are more tales than a case needs")
      add_tale(edit drafted, tale, kind, edit rng)
    }
  }

  drafted
}

fn add_tale(edit drafted: List<Statement>, tale: Tale, kind: Kind, edit rng: Rng) {
  // A villager speaks just once in a tale, so that nobody argues with themselves.
  var villagers = copy people.villagers, monks = copy people.monks
  rng.shuffle(edit villagers)
  rng.shuffle(edit monks)

  // The statements from the accusation down to the latest one.
  var thread = List<Size>()
  for line in choose_lines(tale, kind, edit rng) {
    thread.truncate(line.depth)
    speaker = if line.depth == 0 and kind is :charge {
      monks[0]
    } else if line.depth == 2 and rng.chance(kind.monk_chance) {
      monks[1]
    } else {
      villagers.pop() else panic("a case uses fewer lines of a tale than there are villagers")
    }

    id = drafted.size
    answers = thread.last()
    name = if answers is some(target) { drafted[target].speaker.called } else { "" }
    script = Script {
      subject: tale.subject,
      gist: line.gist.replace("$", name),
      words: line.words.replace("$", name),
      answers,
      depth: line.depth,
      is_denial: line.is_denial,
      gossips: choose_gossips(edit rng),
    }

    drafted.push(Statement { speaker, is_accusation: answers is none, script })
    if answers is some(target) {
      drafted[id].challenges.push(target)
      if line.is_denial { drafted[target].challenges.push(id) }
    }

    thread.push(id)
  }
}

// A line that's left out takes the replies to it along.
fn choose_lines(tale: Tale, kind: Kind, edit rng: Rng) -> List<Line> {
  var is_answer_used =
    List.filled_by(tale.lines.count(line => line.depth == 1), i => i < kind.answers)
  rng.shuffle(edit is_answer_used)

  var chosen = List<Line>(), deepest_allowed = 0
  for line in tale.lines {
    if line.depth > deepest_allowed { continue }
    is_used = match line.depth {
      0 => true
      1 => is_answer_used.pop() else panic("there's an entry for each answer")
      else => rng.chance(kind.reply_chance)
    }

    if is_used { chosen.push(line) }
    deepest_allowed = if is_used { line.depth + 1 } else { line.depth }
  }

  chosen
}

fn choose_gossips(edit rng: Rng) -> List<Person> {
  var gossips = List<Person>()
  for person in Person.all {
    if rng.chance(gossip_chance) { gossips.push(person) }
  }

  gossips
}
