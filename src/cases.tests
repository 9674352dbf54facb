test "there are 176 ways to summon up to three of ten villagers" {
  expect Set.of(witness_sets).size == 1 + 10 + 45 + 120
}

test "every case can be dealt and won, and needs all three witnesses" {
  set_time_limit(120s)
  for number in 1..=case_count {
    dealt = deal(number)
    expect court.hold_trial(dealt.statements, dealt.solution).verdict == :innocent
    expect Set.of(dealt.solution).size == 3
    expect dealt.statements.any(each => each.script.depth == 3 and dealt.solution.has(each.speaker))
    for absent in dealt.solution {
      others = dealt.solution.filter(person => person != absent)
      expect court.hold_trial(dealt.statements, others).verdict == :guilty
    }
  }
}

test "a number always gives the same case, and another gives another" {
  expect deal(7).statements == deal(7).statements
  expect deal(7).statements != deal(8).statements
}
