// How the judge decides which of the statements that the court has heard are to be believed.
//
// He starts from those that nobody challenges, and goes on until nothing more follows. In the
// theory of argumentation, this is the grounded labelling.
part judge_lemmas

import ./statements { Statement }

// Rulings are numbered by `turn`, in the order that the judge makes them.
pub type Finding = unresolved | accepted(turn: Size) | defeated(turn: Size, by: Size)

// Whether the court has heard `challenger` discredit `target`.
pub spec fn is_challenge(
  statements: [Statement],
  heard: [Size],
  challenger: Size,
  target: Size,
) -> Bool {
  heard.has(challenger)
    and challenger < statements.size
    and statements[challenger].challenges.has(target)
}

// Every ruling rests on rulings that were made before it, so none can rest on itself.
pub spec fn is_well_founded(statements: [Statement], heard: [Size], findings: [Finding]) -> Bool {
  findings.size == statements.size and every id in 0..findings.size {
    match findings[id] {
      :unresolved => true
      :accepted(turn) => heard.has(id) and every other in 0..findings.size {
        if is_challenge(statements, heard, other, id) {
          findings[other] is :defeated(earlier, _) and earlier < turn
        }
      }
      :defeated(turn, by) => heard.has(id)
        and is_challenge(statements, heard, by, id)
        and findings[by] is :accepted(earlier)
        and earlier < turn
    }
  }
}

// Whether this statement has no accepted challenger, and has one that isn't defeated.
pub spec fn is_stuck(
  statements: [Statement],
  heard: [Size],
  findings: [Finding],
  id: Size,
) -> Bool {
  (every other in 0..findings.size {
    if is_challenge(statements, heard, other, id) { findings[other] is not :accepted(_) }
  })
    and any other in 0..findings.size {
      is_challenge(statements, heard, other, id) and findings[other] is not :defeated(_, _)
    }
}

// Every ruling is well founded, and no more can be made.
pub spec fn is_reasoned(statements: [Statement], heard: [Size], findings: [Finding]) -> Bool {
  is_well_founded(statements, heard, findings) and every id in 0..findings.size {
    if heard.has(id) and findings[id] is :unresolved { is_stuck(statements, heard, findings, id) }
  }
}

// Returns a finding for each statement. One that wasn't heard is left unresolved.
pub fn weigh(statements: [Statement], heard: [Size]) -> List<Finding> {
  require every id in heard { id < statements.size }

  claim is_reasoned(statements, heard, result)
  claim terminates

  var findings = List.filled(statements.size, Finding.unresolved), turn: Size = 0
  loop {
    invariant is_well_founded(statements, heard, findings)
    invariant every finding in findings {
      if finding is :accepted(made) | :defeated(made, _) { made < turn }
    }

    invariant turn + findings.count(finding => finding is :unresolved) == statements.size
    decreases statements.size - turn

    (id, finding) = next_ruling(statements, heard, findings, turn) else return findings
    findings[id] = finding
    turn += 1
  }
}

// Returns the first unresolved statement that the findings so far decide, and the ruling on it.
fn next_ruling(
  statements: [Statement],
  heard: [Size],
  findings: [Finding],
  turn: Size,
) -> (Size, Finding)? {
  require findings.size == statements.size
  require every id in heard { id < statements.size }

  for id in heard {
    if findings[id] is not :unresolved { continue }
    ruling = rule_on(statements, heard, findings, id, turn)
    if ruling is not :unresolved { return (id, ruling) }
  }

  none
}

fn rule_on(
  statements: [Statement],
  heard: [Size],
  findings: [Finding],
  id: Size,
  turn: Size,
) -> Finding {
  require findings.size == statements.size
  require every other in heard { other < statements.size }

  claim match result {
    :unresolved => is_stuck(statements, heard, findings, id)
    :accepted(made) => made == turn and every other in 0..findings.size {
      if is_challenge(statements, heard, other, id) { findings[other] is :defeated(_, _) }
    }
    :defeated(made, by) =>
      made == turn and is_challenge(statements, heard, by, id) and findings[by] is :accepted(_)
  }

  var is_in_doubt = false
  for other in heard {
    if not statements[other].challenges.has(id) { continue }
    match findings[other] {
      :accepted(_) => return :defeated(turn, other)
      :unresolved => is_in_doubt = true
      :defeated(_, _) => {}
    }
  }

  if is_in_doubt { :unresolved } else { :accepted(turn) }
}
