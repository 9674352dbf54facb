// The cast. Each has an initial of their own, which stands for them on the map.

// The monks bring the prosecution, so they testify whether or not anyone summons them.
pub table Person | called: Str    | initial: Str | trade: Str    | is_monk: Bool {
  odo            | "Brother Odo"  | "O"          | "cellarer"    | true
  bede           | "Brother Bede" | "B"          | "gardener"    | true
  agnes          | "Agnes"        | "A"          | "alewife"     | false
  cuthbert       | "Cuthbert"     | "C"          | "smith"       | false
  edith          | "Edith"        | "E"          | "goose girl"  | false
  gilbert        | "Gilbert"      | "G"          | "miller"      | false
  hawise         | "Hawise"       | "H"          | "baker"       | false
  joan           | "Joan"         | "J"          | "laundress"   | false
  maud           | "Maud"         | "M"          | "beekeeper"   | false
  ralph          | "Ralph"        | "R"          | "shepherd"    | false
  thurstan       | "Thurstan"     | "T"          | "ploughman"   | false
  wat            | "Wat"          | "W"          | "eel-catcher" | false
}

pub const monks: List<Person> = Person.all.filter(person => person.is_monk)
pub const villagers: List<Person> = Person.all.filter(person => not person.is_monk)

pub fn Person.full_name(self) -> Text { "{@called} the {@trade}" }
