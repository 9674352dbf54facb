fn drafted_from(seed: Int) -> List<Statement> {
  var rng = random.new(seed)
  draft(edit rng)
}

test "the monks bring three charges, and villagers hold two rumors" (seed: Int) {
  accusations = drafted_from(seed).filter(statement => statement.is_accusation)
  expect accusations.map(each => each.speaker.is_monk) == [true, true, true, false, false]
  expect Set.of(accusations.map(each => each.script.subject)).size == 5
}

test "a reply challenges what it answers, and only a denial is challenged back" (seed: Int) {
  drafted = drafted_from(seed)
  for id, reply in drafted {
    target = reply.script.answers else continue
    expect reply.challenges.has(target)
    expect drafted[target].challenges.has(id) == reply.script.is_denial
    expect drafted[target].script.subject == reply.script.subject
    expect drafted[target].script.depth + 1 == reply.script.depth
  }
}

// The outline is all that the notebook and the judge show, so any other challenge would go unseen.
test "there's no challenge that the outline doesn't show" (seed: Int) {
  drafted = drafted_from(seed)
  for id, statement in drafted {
    for target in statement.challenges {
      other = drafted[target].script
      expect statement.script.answers == target or (other.answers == id and other.is_denial)
    }
  }
}

test "nobody argues with themselves, and no monk helps the pig" (seed: Int) {
  drafted = drafted_from(seed)
  for statement in drafted {
    expect statement.challenges.all(target => drafted[target].speaker != statement.speaker)
    expect not (statement.speaker.is_monk and statement.helps_the_pig())
  }
}

test "a reply names the person whom it answers" (seed: Int) {
  drafted = drafted_from(seed)
  for reply in drafted {
    expect not reply.script.words.has('$') and not reply.script.gist.has('$')
    if reply.script.gist.ends_with("is nearly blind") and reply.script.answers is some(target) {
      expect reply.script.words.starts_with("{drafted[target].speaker.called} cannot tell a pig")
    }
  }
}
