// counsel [CASE]
//
// Plays Counsel for the Pig on the terminal.
import cli
import io
import screen_io { ScreenIo }
import terminal
import extra/term_ui as ui
import ./app { App }
import ./cases
import ./view

// Search a medieval village for witnesses to defend a pig.
data Options {
  case: cases.CaseNumber?,  // play this case, and not one that's picked at random
}

Options is cli.Cli { case as "CASE" }

// How long the program has to finish after a signal such as SIGTERM.
const time_to_stop = 5s

// No key needs Alt, so Esc and a quick second key are read as two keys.
const screen_options = ui.Options { uses_alt: false, uses_mouse: false }

// Takes over the terminal, runs the view until it ends, and then puts the terminal back.
fn run_on_screen(edit app: App) -> ui.Ending {
  (ending, received) = terminal.full_screen(time_to_stop, screen => with ScreenIo = screen.io() {
    ui.run(edit app, screen_options, (edit draft, edit provider) => with ui.View = edit provider {
      view.show(edit draft)
    })
  })

  // If a signal stopped the program, it exits by that signal once main has returned.
  if received is some(signal) { Signals.exit_with_signal(signal) }
  ending
}

fn main() -> u8 {
  options = cli.read<Options>("counsel") catch e { return cli.report(e) }
  var app = App.new(options.case else (1 + Random.below(cases.case_count)))
  ending = run_on_screen(edit app) catch e {
    return io.report(1, "counsel: can't use the terminal: {e}")
  }

  match ending {
    :quit => 0
    :interrupted => 130  // as a shell reports Ctrl-C
  }
}
