// What follows from the judge's way of reasoning.
part of judge

// Whether two findings agree, whichever turn they were made on.
pub spec fn is_same_outcome(a: Finding, b: Finding) -> Bool {
  (a is :accepted(_)) == (b is :accepted(_)) and (a is :defeated(_, _)) == (b is :defeated(_, _))
}

// The spec's own wording of the rule, which has no turns in it.
pub proof fn accepts_when_every_challenge_is_defeated(
  statements: [Statement],
  heard: [Size],
  findings: [Finding],
  id: Size,
) {
  require is_reasoned(statements, heard, findings), id < statements.size, heard.has(id)

  claim (findings[id] is :accepted(_)) == every other in 0..statements.size {
    if is_challenge(statements, heard, other, id) { findings[other] is :defeated(_, _) }
  }

  claim (findings[id] is :defeated(_, _)) == any other in 0..statements.size {
    is_challenge(statements, heard, other, id) and findings[other] is :accepted(_)
  }
}

// Whether each statement in `circle` is challenged by one in it, and by no accepted one outside it.
pub spec fn is_open_circle(
  statements: [Statement],
  heard: [Size],
  findings: [Finding],
  circle: [Size],
) -> Bool {
  every id in circle {
    id < findings.size
      and (any other in circle { is_challenge(statements, heard, other, id) })
      and every other in 0..findings.size {
        if is_challenge(statements, heard, other, id) and findings[other] is :accepted(_) {
          circle.has(other)
        }
      }
  }
}

pub proof fn circles_prove_nothing(
  statements: [Statement],
  heard: [Size],
  findings: [Finding],
  circle: [Size],
) {
  require is_reasoned(statements, heard, findings)
  require is_open_circle(statements, heard, findings, circle)

  claim every id in circle { findings[id] is :unresolved }

  prove every id in circle { findings[id] is :unresolved } by {
    stays_unresolved(statements, heard, findings, circle, id)
  }
}

// A ruling on a member of the circle would need an earlier ruling on another member.
proof fn stays_unresolved(
  statements: [Statement],
  heard: [Size],
  findings: [Finding],
  circle: [Size],
  id: Size,
) {
  require is_well_founded(statements, heard, findings)
  require is_open_circle(statements, heard, findings, circle), circle.has(id), id < findings.size

  claim findings[id] is :unresolved
  decreases turn_of(findings[id])

  match findings[id] {
    :unresolved => {}
    :defeated(_, by) => stays_unresolved(statements, heard, findings, circle, by)
    :accepted(_) => {
      if circle.first_where(other => is_challenge(statements, heard, other, id)) is some(member) {
        stays_unresolved(statements, heard, findings, circle, member)
      }
    }
  }
}

spec fn turn_of(finding: Finding) -> Int {
  if finding is :accepted(turn) | :defeated(turn, _) { turn } else { 0 }
}

// There is just one reasoned outcome for the statements that were heard, in whatever order.
pub proof fn order_changes_no_finding(
  statements: [Statement],
  heard: [Size],
  findings: [Finding],
  reordered: [Size],
  other_findings: [Finding],
) {
  require every id in 0..statements.size { heard.has(id) == reordered.has(id) }
  require is_reasoned(statements, heard, findings)
  require is_reasoned(statements, reordered, other_findings)

  claim every id in 0..statements.size { is_same_outcome(findings[id], other_findings[id]) }

  only_what_is_heard_counts(statements, heard, findings, statements, reordered, other_findings)
}

// Whether two hearings, perhaps of different cases, heard the same statements and the same
// challenges between those. They may differ in all that wasn't heard, even in how much there is.
pub spec fn hear_the_same(
  statements: [Statement],
  heard: [Size],
  others: [Statement],
  other_heard: [Size],
) -> Bool {
  (every id: Size {
    (id < statements.size and heard.has(id)) == (id < others.size and other_heard.has(id))
  })
    and every id in heard {
      every target in heard {
        if target < statements.size {
          is_challenge(statements, heard, id, target)
            == is_challenge(others, other_heard, id, target)
        }
      }
    }
}

pub proof fn only_what_is_heard_counts(
  statements: [Statement],
  heard: [Size],
  findings: [Finding],
  others: [Statement],
  other_heard: [Size],
  other_findings: [Finding],
) {
  require hear_the_same(statements, heard, others, other_heard)
  require is_reasoned(statements, heard, findings)
  require is_reasoned(others, other_heard, other_findings)

  claim every id in heard {
    if id < statements.size { is_same_outcome(findings[id], other_findings[id]) }
  }

  prove every id in heard {
    if id < statements.size { is_same_outcome(findings[id], other_findings[id]) }
  } by {
    ruling_is_repeated(statements, heard, findings, others, other_heard, other_findings, id)
    ruling_is_repeated(others, other_heard, other_findings, statements, heard, findings, id)
  }
}

// By induction on the turn: the other hearing repeats the rulings that this one rests on.
proof fn ruling_is_repeated(
  statements: [Statement],
  heard: [Size],
  findings: [Finding],
  others: [Statement],
  other_heard: [Size],
  other_findings: [Finding],
  id: Size,
) {
  require hear_the_same(statements, heard, others, other_heard)
  require is_well_founded(statements, heard, findings)
  require is_reasoned(others, other_heard, other_findings), id < statements.size, heard.has(id)

  claim findings[id] is :unresolved or is_same_outcome(findings[id], other_findings[id])
  decreases turn_of(findings[id])

  match findings[id] {
    :unresolved => {}
    :defeated(_, by) => {
      ruling_is_repeated(statements, heard, findings, others, other_heard, other_findings, by)
    }
    :accepted(_) => {
      prove every other in 0..others.size {
        if is_challenge(others, other_heard, other, id) { other_findings[other] is :defeated(_, _) }
      } by {
        ruling_is_repeated(statements, heard, findings, others, other_heard, other_findings, other)
      }
    }
  }
}
