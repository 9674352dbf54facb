// Deals a case: draws drafts until one can be won and makes a good puzzle.
import random
import ./court { Hearing }
import ./drafts
import ./people { Person }
import ./statements { Statement }

pub const max_witnesses = 3

// There are few enough cases for a test to deal every one.
pub const case_count = 999
pub type CaseNumber = Int where 1 <= it <= case_count

// Of the 120 ways to choose three villagers, no more than this many may free the pig.
const max_winning_sets = 4

// At least this many would free her, if only the witnesses would keep to what helps.
const min_tempting_sets = 3

pub type Case {
  pub readonly number: CaseNumber,
  pub readonly statements: List<Statement>,
  pub readonly solution: List<Person>,
}
  // Every case has a winning set of witnesses.
  claim @solution.size <= 3
  claim every person in @solution { not person.is_monk }
  claim court.hold_trial(@statements, @solution).verdict == :innocent

// The same number always gives the same case.
pub fn deal(number: CaseNumber) -> Case {
  var rng = random.new(number)
  loop {
    statements = drafts.draft(edit rng)
    if people.villagers.any(person => court.said_by(statements, person).is_empty()) { continue }
    solution = find_solution(statements) else continue
    if is_good_puzzle(statements) { return Case { number, statements, solution } }
  }
}

fn find_solution(statements: [Statement]) -> List<Person>? {
  for witnesses in witness_sets {
    if witnesses.size <= max_witnesses
        and witnesses.all(person => not person.is_monk)
        and court.hold_trial(statements, witnesses).verdict is :innocent {
      return witnesses
    }
  }

  none
}

fn is_good_puzzle(statements: [Statement]) -> Bool {
  var winning = 0, tempting = 0
  for witnesses in witness_sets {
    hearing = court.hold_trial(statements, witnesses)
    if hearing.verdict is :guilty {
      if wins_if_discreet(statements, hearing.heard) { tempting += 1 }
    } else if witnesses.size < max_witnesses or is_too_direct(statements, hearing) {
      return false
    } else {
      winning += 1
    }
  }

  winning <= max_winning_sets and tempting >= min_tempting_sets
}

// Whether she is cleared with no need to restore a claim that was undermined.
fn is_too_direct(statements: [Statement], hearing: Hearing) -> Bool {
  direct = hearing.heard.filter(id => statements[id].script.depth <= 2)
  court.decide(statements, direct).verdict is :innocent
}

fn wins_if_discreet(statements: [Statement], heard: [Size]) -> Bool {
  discreet = heard.filter(id => statements[id].speaker.is_monk or statements[id].helps_the_pig())
  court.decide(statements, discreet).verdict is not :guilty
}

// Every set of villagers that may be summoned.
const witness_sets: List<List<Person>> = all_witness_sets()

fn all_witness_sets() -> List<List<Person>> {
  var sets: List<List<Person>> = [[]]
  for person in people.villagers {
    sets.append(sets.filter(set => set.size < max_witnesses).map(set => set + [person]))
  }

  sets
}
