// These tests run the real main on a fake terminal. Time is simulated, so waiting takes no time.
import sockets { FakeSignals }
import system { FakeEnv, FakeLog, FakeStdin, FakeStdout }
import unix { FakeTerminal }
import ./keyboard { enter, esc, take_the_case }

with Env = FakeEnv.new(),
  Log = FakeLog.new(),
  Signals = FakeSignals.new(),
  Stdin = FakeStdin { input: [], stays_open: true },
  Stdout, Console = FakeStdout.new(),
  Terminal = FakeTerminal.new()

test "q quits, and the terminal is put back" {
  // If the q were lost, the program would rightly keep running.
  run_as_written()
  Stdin.after(2s, "q")
  expect main() == 0 and Terminal.mode is :normal
  expect Stdout.out.contains("Petronilla")
}

test "Ctrl-C isn't a success" {
  run_as_written()
  Stdin.after(1s, "\x03")
  expect main() == 130
}

test "Ctrl-C works while the game asks whether to go to bed" {
  run_as_written()
  Stdin.after(1s, "{take_the_case}g{enter}")
  Stdin.after(2s, "\x03")
  expect main() == 130 and Terminal.mode is :normal
  expect Stdout.out.contains("today.")
}

test "Ctrl-C works while the game asks whether to begin the trial" {
  run_as_written()
  Stdin.after(1s, "{take_the_case}ct")
  Stdin.after(2s, "\x03")
  expect main() == 130 and Terminal.mode is :normal
  expect Stdout.out.contains("Nobody")
}

test "the terminal is put back after SIGTERM" {
  run_as_written()  // If the signal were lost, the program would rightly keep running.
  Signals.after(1s, :term)
  _ = main()
  expect Terminal.mode is :normal and Signals.exit_signal == :term
}

test "it says so if there's no terminal" {
  Terminal.attached = false
  expect main() == 1 and Log.lines.any(line => line.contains("can't use the terminal"))
}

test "a number chooses the case" {
  run_as_written()
  Env.arguments = ["42"]
  Stdin.after(1s, "q")
  expect main() == 0 and Stdout.out.contains("Case 42")
}

test "a case that doesn't exist is refused" {
  Env.arguments = [each("0", "1000", "pig")]
  expect main() == 2
}

test "a key that follows Esc at once isn't lost" {
  run_as_written()
  Stdin.after(1s, "{take_the_case}n{esc}qy")
  expect main() == 0
}
