// What more than one screen shows of the game, and the keys that more than one offers.
import extra/term_ui as ui
import extra/tui { Run, Style }
import ./app { App }
import ./court { Hearing, Verdict }
import ./daylight
import ./inquiry { Inquiry }
import ./look

// The day and the hour, and the sun's way across the sky at half an hour to a cell.
pub fn clock(inquiry: Inquiry) {
  light = inquiry.daylight
  cells = (daylight.dusk - daylight.dawn) / 30
  passed = min((light.minute - daylight.dawn) / 30, cells)
  ui.row(padding: (1, 0), () => {
    ui.label("Day {light.day} of {daylight.day_count}, {light.time_of_day()}", style: look.gold)
    ui.label("   {inquiry.pennies.with_noun("penny", "pennies")}  ")
    ui.styled_text(
      runs: [
        Run { text: "dawn {"·".repeat(passed)}", style: look.faint },
        Run { text: if light.is_dark() { "☾" } else { "☼" }, style: look.gold },
        Run { text: "{"─".repeat(cells - passed)} dusk" },
      ],
      wraps: false,
      align: :right,
      width: :fill,
    )
  })
}

table forecast_text(verdict: Verdict) -> (Str, Style) {
  :guilty     => ("she would be convicted.", Style { color: :red, bold: true })
  :not_proven => ("she would go free, on a doubt.", look.gold)
  :innocent   => ("she would be cleared.", Style { color: :green, bold: true })
}

pub fn forecast(inquiry: Inquiry, rehearsal: Hearing) {
  names = inquiry.summoned.map(person => person.called).join(", ")
  ui.label("Summoned: {if names.is_empty() { "nobody" } else { names }}")
  (outcome, style) = forecast_text(rehearsal.verdict)
  ui.styled_text([
    Run { text: "If nobody said more than is in your notebook, " },
    Run { text: outcome, style },
  ])
}

// The key is listed only when it would work. At other times it's still taken, to say why not.
pub fn offer_to_take_back(edit app: App) {
  help = if app.inquiry.can_take_back() { "undo" } else { "" }
  if ui.is_pressed(:char('u'), help: help) { app.take_back() }
}

pub fn offer_another_game(edit app: App) {
  if ui.is_pressed(:char('r'), help: "retry") { app.retry() }
  if ui.is_pressed(:char('n'), help: "next case") { app.next_case() }
}
