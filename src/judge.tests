// Each list holds the statements that one statement challenges. The result has a letter for each:
// A if it's accepted, D if it's defeated, and ? if it's unresolved.
fn letters(challenges: [List<Size>], heard: [Size]) -> Text {
  statements = challenges.map(targets => Statement { speaker: :wat, challenges: targets })
  weigh(statements, heard)
    .map(finding => match finding {
      :accepted(_) => "A"
      :defeated(_, _) => "D"
      :unresolved => "?"
    })
    .join("")
}

test "a statement discredits a second, and so restores a third" {
  chain: List<List<Size>> = [[], [0], [1]]
  expect letters(chain, [0]) == "A??"
  expect letters(chain, [0, 1]) == "DA?"
  expect letters(chain, [0, 1, 2]) == "ADA"
}

test "every challenge has to be defeated, and not just one" {
  expect letters([[], [0], [0], [1]], [0, 1, 2, 3]) == "DDAA"
}

test "a circle of any length proves nothing, about itself or what it challenges" {
  expect letters([[0]], [0]) == "?"
  expect letters([[], [0, 2], [1]], [0, 1, 2]) == "???"
  expect letters([[1], [2], [0]], [0, 1, 2]) == "???"
}

test "a statement from outside settles a circle" {
  expect letters([[], [0, 2], [1], [2]], [0, 1, 2, 3]) == "DADA"
}

test "an empty court finds nothing" { expect letters([], []) == "" }

// The textbook definition: keep adding whatever the accepted statements defend.
fn model_letters(challenges: [List<Size>], heard: [Size]) -> Text {
  var accepted = List<Size>()
  for _ in 0..=challenges.size {
    accepted = heard.filter(id => heard.all(other => {
      not challenges[other].has(id) or accepted.any(ally => challenges[ally].has(other))
    }))
  }

  var found = ""
  for id in 0..challenges.size {
    is_defeated = heard.has(id) and accepted.any(other => challenges[other].has(id))
    found.add(if accepted.has(id) { "A" } else if is_defeated { "D" } else { "?" })
  }

  found
}

type Id = Size where it < 7

test "the judge agrees with the textbook" (arrows: List<(Id, Id)>, unheard: List<Id>, first: Id) {
  var challenges = List.filled(7, List<Size>()), heard = List<Size>()
  for (challenger, target) in arrows.first_items(12) { challenges[challenger].push(target) }
  for offset in 0..7 {
    id = (first + offset) % 7
    if not unheard.first_items(2).has(id) { heard.push(id) }
  }

  expect letters(challenges, heard) == model_letters(challenges, heard)
}
