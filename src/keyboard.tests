// What a player types, for the tests of the screens.
import ./village { Direction }

pub const enter = "\r"
pub const esc = "\x1b"
pub const up = "\x1b[A"
pub const down = "\x1b[B"
pub const right = "\x1b[C"
pub const left = "\x1b[D"
pub const home = "\x1b[H"
pub const end = "\x1b[F"

// All but Esc.
pub fn every_key() -> List<Text> {
  var keys: List<Text> = [enter, "\t", "\x7f"]
  for code in ["A", "B", "C", "D", "H", "F", "Z", "5~", "6~"] { keys.push("\x1b[{code}") }
  for byte in 32..127 { keys.push("{Char(u8(byte))}") }
  keys
}

pub table key_for(direction: Direction) -> Str {
  :north => "w"
  :south => "s"
  :west  => "a"
  :east  => "d"
}

// In any list, selects this row, counting from 0, and presses Enter.
pub fn choose_row(row: Size) -> Text { home + "j".repeat(row) + enter }

// On the map, steps west and back east for this long.
pub fn pace(minutes: Size) -> Text { "ad".repeat(minutes / 4) }

// From the title page, this goes past the charges to the first morning.
pub const take_the_case = "{enter}{enter}"

// From where a day begins, these steps bring Brother Bede and Cuthbert into sight, at 6:08.
pub const four_steps_west = "aaaa"

// From where a day begins, these take those steps and then a journey, which ends in a list of
// claims: Brother Bede's at 6:24, or Cuthbert's at 6:34.
pub const go_to_bede = "{four_steps_west}g{enter}"
pub const go_to_cuthbert = "{four_steps_west}gj{enter}"

// From the map, this opens "Where to?" and chooses its last row.
pub const choose_bed = "g{end}{enter}"

// From the map, this goes to bed and on to the next morning.
pub const sleep_until_morning = "{choose_bed}y{enter}"

// From the list of witnesses, this asks for the trial and says yes.
pub const begin_trial = "ty"

// No trial has this many pages, and Space does nothing at the verdict.
pub const skip_to_verdict = " ".repeat(50)
