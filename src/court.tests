const sample: List<Statement> = [
  Statement { speaker: :odo, is_accusation: true },
  Statement { speaker: :agnes, challenges: [0, 3] },
  Statement { speaker: :wat, challenges: [0] },
  Statement { speaker: :bede, challenges: [1] },
  Statement { speaker: :maud, challenges: [3] },
  Statement { speaker: :wat, is_accusation: true },
]

fn verdict_with(witnesses: [Person]) -> Verdict { hold_trial(sample, witnesses).verdict }

test "an accusation that nobody answers convicts her" { expect verdict_with([]) == :guilty }

test "one word against another leaves the charge unproven" {
  expect verdict_with([:agnes]) == :not_proven
}

test "a second witness restores the first" {
  expect verdict_with([:maud]) == :guilty
  expect verdict_with([:agnes, :maud]) == :innocent
}

test "a witness who answers one accusation may bring another" {
  expect verdict_with([:wat]) == :guilty
  expect verdict_with([:agnes, :maud, :wat]) == :guilty
}

test "the monks speak first, and then the witnesses in the order that they were summoned" {
  expect hold_trial(sample, [:wat, :agnes]).heard == [0, 3, 2, 5, 1]
  expect hold_trial(sample, [:agnes, :wat]).heard == [0, 3, 1, 2, 5]
}

test "with no accusation, she is innocent" { expect hold_trial([], []).verdict == :innocent }
