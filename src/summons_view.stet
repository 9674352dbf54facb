// The list of villagers, from which the witnesses are chosen.
import extra/term_ui as ui
import extra/tui { Run, Style }
import ./app { App }
import ./court
import ./inquiry { Inquiry }
import ./look
import ./outline
import ./people { Person }
import ./shared_view
import ./village

pub fn show(edit app: App) {
  proved require app.screen is :summons

  ui.column(height: :fill, padding: (1, 0), () => {
    heading = if app.is_day_of_trial { "The morning of the trial" } else { "Witnesses" }
    ui.label("{heading}: choose up to three", style: look.gold)
    ui.separator()
    app.witness =
      look.choose("villagers", people.villagers, app.witness, person => row(app.inquiry, person))
    ui.separator()
    ui.column(height: :fixed(5), () => details(app.inquiry, app.witness))
    ui.separator()
    shared_view.forecast(app.inquiry, app.inquiry.rehearse())
  })

  verb = if app.inquiry.summoned.has(app.witness) { "dismiss" } else { "summon" }
  if look.is_enter_or_space(verb) { app.toggle_summons(app.witness) }
  if ui.is_pressed(:char('n'), help: "notebook") {
    app.open(:notebook)
  } else if ui.is_pressed(:char('t'), help: "begin the trial") {
    app.propose(:trial)
  }

  if not app.is_day_of_trial
      and (ui.is_pressed(:escape, help: "close") or ui.is_pressed(:char('c'))) {
    app.go_outside()
  }
}

fn row(inquiry: Inquiry, person: Person) {
  is_met = inquiry.met.has(person)
  box = if inquiry.summoned.has(person) { "[x]" } else { "[ ]" }
  known = heard_from(inquiry, person)
  helpful = known.count(id => inquiry.case.statements[id].helps_the_pig())
  harmful = known.size - helpful
  runs = [
    Run { text: "{box} {person.full_name().pad_end(26)}", style: Style { dim: not is_met } },
    Run { text: tally(helpful, "for her"), style: Style { color: :green } },
    Run { text: tally(harmful, "against"), style: Style { color: :red } },
  ]

  outline.line(runs, acquaintance(is_met, inquiry.notebook.had_ale.has(person)))
}

fn tally(count: Int, label: Str) -> Text {
  (if count == 0 { "" } else { "{count} {label}" }).pad_end(12)
}

table acquaintance(is_met: Bool, has_had_ale: Bool) -> Str {
  false | _     => "not met"
  true  | false => "may know more"
  true  | true  => "has told you all"
}

fn heard_from(inquiry: Inquiry, person: Person) -> List<Size> {
  court.said_by(inquiry.case.statements, person).filter(id => inquiry.notebook.heard.has(id))
}

fn details(inquiry: Inquiry, person: Person) {
  known = heard_from(inquiry, person)
  if known.is_empty() {
    ui.text("Look for {person.called} at {village.whereabouts(person)}.")
  }

  for id in known {
    statement = inquiry.case.statements[id]
    ui.styled_text(
      runs: [
        Run { text: "On {statement.script.subject}: ", style: look.faint },
        Run { text: statement.script.gist, style: outline.side_style(statement) },
      ],
      wraps: false,
    )
  }
}
