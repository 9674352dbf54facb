test "a line is read with its depth and its kind" {
  expect parse_line("    ! it was dry | It never rained.")
    == Line { depth: 2, is_denial: true, gist: "it was dry", words: "It never rained." }
}

test "a tale is an outline under one accusation, which has three answers" {
  for tale in all {
    accusation = tale.lines[0]
    expect accusation.depth == 0 and not accusation.is_denial
    expect not accusation.gist.has('$') and not accusation.words.has('$')
    expect tale.lines.count(line => line.depth == 1) == 3
    for at in 1..tale.lines.size {
      expect 1 <= tale.lines[at].depth <= tale.lines[at - 1].depth + 1
    }
  }
}

// "Agnes says that she slept in the porch" would be about Agnes.
test "no gist begins with a pronoun" {
  for line in all.flat_map(tale => tale.lines) {
    expect not line.gist.starts_with("she ") and not line.gist.starts_with("her ")
  }
}

test "every line is different, and short enough for the screen" {
  lines = all.flat_map(tale => tale.lines)
  expect Set.of(lines.map(line => line.gist)).size == lines.size
  for line in lines {
    expect line.gist.replace("$", "Brother Bede").size <= 44
    expect line.words.replace("$", "Brother Bede").size <= 110
  }
}
