// What a case can be made of. A tale is one accusation, the answers to it, and the answers to
// those.
//
// In tales.txt, a tale is its subject and then an outline, in which each line is indented under the
// one that it answers. So odd depths help the pig, and even depths hurt her. A line is written as
// `- gist | words`, or with `!` for a denial. A `$` stands for whoever spoke the line that it
// answers. Anybody may be given any line, so none may depend on its speaker's trade or sex.

pub data Line {
  depth: Size,
  // A denial is one word against another, so it and the line that it answers challenge each other.
  is_denial: Bool,
  // A clause that can follow "Wat says that".
  gist: Text,
  words: Text,
}

pub data Tale { subject: Text, lines: List<Line> }

const source: Str = embed "tales.txt"

// This is worked out by the build, which a malformed line would stop.
pub const all: List<Tale> = source.split_text("\n\n").map(parse_tale)

fn parse_tale(text: Str) -> Tale {
  rows = text.lines()
  Tale { subject: rows[0], lines: rows[1..].map(parse_line) }
}

fn parse_line(row: Str) -> Line {
  entry = row.trim_start()
  (gist, some(words)) = entry[2..].cut_text(" | ") else panic("a line of a tale has no words")
  Line { depth: (row.size - entry.size) / 2, is_denial: entry.starts_with("!"), gist, words }
}
