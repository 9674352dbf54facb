// The notebook: every quarrel as an outline, marked with how the judge would rule on it.
import extra/term_ui as ui
import ./app { App }
import ./court { Hearing }
import ./inquiry { Inquiry }
import ./look
import ./outline
import ./shared_view
import ./village

const legend = "✓ accepted  ✗ defeated  ? unresolved  └ challenges  ↕ both ways"

pub fn show(edit app: App) {
  proved require app.screen is :notebook

  rehearsal = app.inquiry.rehearse()
  ui.column(height: :fill, padding: (1, 0), () => {
    ui.row(gap: 2, () => {
      ui.label("Notebook", style: look.gold)
      ui.label(legend, style: look.faint, align: :right, width: :fill)
    })

    ui.separator()
    ids = app.inquiry.notebook.outline()
    app.topic = look.choose("outline", ids, app.topic, id => row(app.inquiry, rehearsal, id))
    ui.separator()
    ui.column(height: :fixed(2), () => details(app.inquiry, app.topic))
    ui.separator()
    shared_view.forecast(app.inquiry, rehearsal)
  })

  speaker = app.inquiry.case.statements[app.topic].speaker
  verb = if app.inquiry.summoned.has(speaker) { "dismiss" } else { "summon" }
  help = if speaker.is_monk { "" } else { "{verb} {speaker.called}" }
  if look.is_enter_or_space(help) { app.toggle_summons(speaker) }

  // The notebook is open after dark only on the morning of the trial.
  if not app.inquiry.daylight.is_dark() and ui.is_pressed(:char('g'), help: "go to") {
    app.list_destinations_at(speaker)
  }

  if ui.is_pressed(:char('c'), help: "choose witnesses") { app.open(:summons) }
  if ui.is_pressed(:escape, help: "close") or ui.is_pressed(:char('n')) { app.go_outside() }
}

fn row(inquiry: Inquiry, rehearsal: Hearing, id: Size) {
  mark = outline.mark(if rehearsal.heard.has(id) { rehearsal.findings[id] } else { none })
  outline.line([mark] + outline.notebook_row(inquiry, id), outline.hint(inquiry.notebook, id))
}

fn details(inquiry: Inquiry, id: Size) {
  statement = inquiry.case.statements[id]
  if inquiry.notebook.heard.has(id) { return outline.quotation(statement) }
  ui.text("Look for {statement.speaker.full_name()} at {village.whereabouts(statement.speaker)}.")
}
