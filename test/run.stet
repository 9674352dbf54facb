// Wins a case in the built program, PROGRAM, on a terminal of its own.
import exec
import net
import settings
import tasks
import extra/tui

// The keys to type, and what the screen should then show.
const playthrough: List<(Text, Text)> = [
  ("", "Petronilla"),
  ("\r\r", "Day 1 of 3, 6:00"),
  ("a".repeat(6) + "sss" + "a".repeat(3) + "s" + "a".repeat(6) + "w", "Choose a claim"),
  ("\r", "About the cabbages"),
  ("\x1b", "enter talk"),
  ("a".repeat(5) + "w".repeat(7) + "a".repeat(4), "all that Agnes knows"),
  ("\x1b", "enter talk"),
  ("ss" + "d".repeat(59) + "w".repeat(4), "all that Ralph knows"),
  ("\x1b", "enter talk"),
  ("g", "Where to?"),
  ("j\r", "all that Gilbert knows"),
  ("\x1b", "••"),
  ("u", "You think better of going to Gilbert."),
  ("g\x1b[F\r", "Go to bed?"),
  ("y", "Night falls on day 1"),
  ("\r", "Day 2 of 3, 6:00"),
  ("c\rj\rjjjjjj\r", "Summoned: Agnes, Cuthbert, Ralph"),
  ("t", "Begin the trial?"),
  ("y" + " ".repeat(50), "I N N O C E N T"),
]

// Plays the program's output on `screen`, which is a terminal emulator, until that shows `text`.
fn wait_for(terminal: net.Conn, edit screen: tui.Pane, text: Str) {
  while not screen.frame(0).text().contains(text) {
    output = tasks.limit_waits(10s, () => terminal.next()) catch _ { none }
    _ = screen.push(output else panic("it didn't show {text}, but {screen.frame(0).text()}"))
  }
}

fn main() {
  program = settings.program("PROGRAM") else panic("PROGRAM isn't set")
  options = exec.Start {
    input: :terminal,
    output: :terminal,
    rows: 24,
    columns: 80,
    input_permit: exec.any_input(),
  }

  :started(child) = exec.start("{program} 9", options) else panic("it didn't start")
  terminal = Exec.stream(child, :input) else panic("it has no terminal")
  var screen = tui.Pane.new(80, 24, 0)
  for (keys, expected) in playthrough {
    terminal.add(keys.bytes)
    wait_for(terminal, edit screen, expected)
  }

  terminal.add("q".bytes)

  // Read to the end, since it can't end while the terminal's buffer is full.
  while tasks.limit_waits(10s, () => terminal.next()) is not none {}
  if not exec.wait_for_end(child) is :exited(0) { panic("it didn't end cleanly") }
}
