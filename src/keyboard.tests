// What a player types, for the tests of the screens.
import ./village { Direction }

// All but Esc.
pub fn every_key() -> List<Text> {
  var keys: List<Text> = ["\r", "\t", "\x7f"]
  for code in ["A", "B", "C", "D", "H", "F", "Z", "5~", "6~"] { keys.push("\x1b[{code}") }
  for byte in 32..127 { keys.push("{Char(u8(byte))}") }
  keys
}

pub table key_for(direction: Direction) -> Str {
  :north => "w"
  :south => "s"
  :west  => "a"
  :east  => "d"
}

// In any list, selects this row, counting from 0, and presses Enter.
pub fn choose_row(row: Size) -> Text { "\x1b[H" + "j".repeat(row) + "\r" }

// On the map, steps west and back east for this long.
pub fn pace(minutes: Size) -> Text { "ad".repeat(minutes / 4) }

// From the map, this opens "Where to?" and chooses its last row.
pub const choose_bed = "g\x1b[F\r"

// From the map, this goes to bed and on to the next morning.
pub const sleep_until_morning = "{choose_bed}y\r"
