// Who is heard at the trial, and what becomes of the pig.
import ./judge { Finding }
import ./people { Person }
import ./statements { Statement }

pub type Verdict =
  | guilty      // An accusation stands.
  | not_proven  // None stands, but a circle has left one unresolved.
  | innocent    // Every accusation is defeated.

// `heard` is in the order of testimony, and `findings` has an entry for every statement in the
// case.
pub data Hearing { heard: List<Size>, findings: List<Finding>, verdict: Verdict }

pub spec fn is_verdict_on(statements: [Statement], hearing: Hearing) -> Bool {
  judge.is_reasoned(statements, hearing.heard, hearing.findings)
    and (hearing.verdict is :guilty) == (any id in 0..statements.size {
      statements[id].is_accusation and hearing.findings[id] is :accepted(_)
    })
    and (hearing.verdict is :innocent) == (every id in 0..statements.size {
      if statements[id].is_accusation and hearing.heard.has(id) {
        hearing.findings[id] is :defeated(_, _)
      }
    })
}

// Hears the monks and then these witnesses, and gives the verdict.
pub fn hold_trial(statements: [Statement], witnesses: [Person]) -> Hearing {
  // The monks and the witnesses say everything they know, and nobody else says anything.
  claim every id, statement in statements {
    result.heard.has(id) == (statement.speaker.is_monk or witnesses.has(statement.speaker))
  }

  claim is_verdict_on(statements, result)

  decide(statements, testimony(statements, witnesses))
}

pub proof fn order_never_changes_the_verdict(
  statements: [Statement],
  witnesses: [Person],
  reordered: [Person],
) {
  require every person: Person { witnesses.has(person) == reordered.has(person) }

  claim hold_trial(statements, witnesses).verdict == hold_trial(statements, reordered).verdict

  first = hold_trial(statements, witnesses)
  second = hold_trial(statements, reordered)
  judge.order_changes_no_finding(
    statements, first.heard, first.findings, second.heard, second.findings,
  )
}

// The verdict depends on nothing that the court hasn't heard.
pub proof fn only_testimony_counts(
  statements: [Statement],
  hearing: Hearing,
  others: [Statement],
  other: Hearing,
) {
  require is_verdict_on(statements, hearing), is_verdict_on(others, other)
  require judge.hear_the_same(statements, hearing.heard, others, other.heard)
  require every id in hearing.heard {
    id < statements.size and statements[id].is_accusation == others[id].is_accusation
  }

  claim hearing.verdict == other.verdict
  claim every id in hearing.heard {
    judge.is_same_outcome(hearing.findings[id], other.findings[id])
  }

  judge.only_what_is_heard_counts(
    statements, hearing.heard, hearing.findings, others, other.heard, other.findings,
  )
}

fn testimony(statements: [Statement], witnesses: [Person]) -> List<Size> {
  claim every id in result { id < statements.size }
  claim every id, statement in statements {
    result.has(id) == (statement.speaker.is_monk or witnesses.has(statement.speaker))
  }

  var heard = List<Size>()
  for person in people.monks { heard.append(said_by(statements, person)) }
  for person in witnesses { heard.append(said_by(statements, person)) }
  heard
}

pub fn said_by(statements: [Statement], person: Person) -> List<Size> {
  claim every id in result { id < statements.size and statements[id].speaker == person }
  claim every id, statement in statements {
    if statement.speaker == person { result.has(id) }
  }

  var ids = List<Size>()
  for id, statement in statements {
    if statement.speaker == person { ids.push(id) }
  }

  ids
}

// Gives the verdict on just these statements.
pub fn decide(statements: [Statement], take heard: List<Size>) -> Hearing {
  require every id in heard { id < statements.size }

  claim result.heard == old heard and is_verdict_on(statements, result)

  findings = judge.weigh(statements, heard)
  accusations = heard.filter(id => statements[id].is_accusation)
  verdict: Verdict = if accusations.any(id => findings[id] is :accepted(_)) {
    :guilty
  } else if accusations.any(id => findings[id] is :unresolved) {
    :not_proven
  } else {
    :innocent
  }

  Hearing { heard, findings, verdict }
}
