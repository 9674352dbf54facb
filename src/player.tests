// Plays the game with no terminal, for the tests of the screens.
import extra/term_ui as ui
import ./app { App }
import ./cases { CaseNumber }
import ./view

pub data Player { app: App, session: ui.Session }

pub fn Player.new(number: CaseNumber, size: (Int, Int) = (80, 24)) -> Player {
  Player { app: App.new(number), session: ui.Session.new(size) }
}

// Types the keys, and returns the text on the screen afterward.
pub fn Player.press(edit self, keys: Str) -> Text {
  @session.send_keys(keys, uses_alt: false)
  @session.render((edit provider) => with ui.View = edit provider { view.show(edit @app) }).text()
}
