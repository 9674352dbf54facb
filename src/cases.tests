test "there are 176 ways to summon up to three of ten villagers" {
  expect Set.of(witness_sets).size == 1 + 10 + 45 + 120
}

test "every case can be dealt and won, and needs all three witnesses" {
  set_time_limit(120s)
  for number in 1..=case_count {
    dealt = deal(number)
    expect court.hold_trial(dealt.statements, dealt.solution).verdict == :innocent
    expect Set.of(dealt.solution).size == 3
    expect dealt.statements.any(each => each.script.depth == 3 and dealt.solution.has(each.speaker))
    for absent in dealt.solution {
      others = dealt.solution.filter(person => person != absent)
      expect court.hold_trial(dealt.statements, others).verdict == :guilty
    }
  }
}

// This is worked out apart from `witness_sets`, so that a set that the dealer misses is still
// tried.
fn every_bench() -> List<List<Person>> {
  villagers = people.villagers
  var benches: List<List<Person>> = [[]]
  for i in 0..villagers.size {
    benches.push([villagers[i]])
    for j in 0..i {
      benches.push([villagers[i], villagers[j]])
      for k in 0..j { benches.push([villagers[i], villagers[j], villagers[k]]) }
    }
  }

  benches
}

// Whether there's an accusation to which every answer was itself challenged.
fn rests_on_a_restored_claim(statements: [Statement], heard: [Size]) -> Bool {
  heard.any(accusation => {
    answers = heard.filter(id => statements[id].challenges.has(accusation))
    statements[accusation].is_accusation
      and answers.all(answer => heard.any(id => statements[id].challenges.has(answer)))
  })
}

test "no bench is left out, or tried twice" {
  expect Set.of(every_bench().map(bench => bench.sorted_by(person => person.name))).size == 176
}

test "in every case, one to four sets of witnesses free her, and each has three" {
  set_time_limit(120s)
  statements = deal(each(1..=999)).statements
  var freeing = 0
  for bench in every_bench() {
    hearing = court.hold_trial(statements, bench)
    if hearing.verdict is :guilty { continue }
    freeing += 1
    expect bench.size == 3
    if hearing.verdict is :innocent { expect rests_on_a_restored_claim(statements, hearing.heard) }
  }

  expect 1 <= freeing <= 4
}

test "a number always gives the same case, and another gives another" {
  expect deal(7).statements == deal(7).statements
  expect deal(7).statements != deal(8).statements
}
