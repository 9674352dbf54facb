// "Where to?", and the question that comes before going to bed.
import extra/term_ui as ui
import ./app { App }
import ./daylight
import ./look
import ./village_view

pub fn show(edit app: App) {
  proved require app.screen is :destinations

  village_view.clock(app.inquiry)
  ui.column(height: :fill, padding: (1, 1), () => {
    ui.label("Where to?", style: look.gold)
    ui.separator()
    _ = ui.list("destinations", 1, 0, _ => ui.label("Go to bed"))
  })

  if look.is_going_on("go") { app.propose_bed() }
  if ui.is_pressed(:escape, help: "close") { app.go_outside() }
}

pub fn confirm_bed(edit app: App) {
  proved require app.screen is :confirming_bed

  light = app.inquiry.daylight
  look.page("Go to bed?", () => {
    left = daylight.hours_and_minutes(light.minutes_left_today())
    ui.text("You would give up {left} of daylight today.")
    if light.is_last_day() { ui.text("The trial comes next.") }
  })

  if ui.is_pressed(:char('y'), help: "go to bed") {
    app.go_to_bed()
  } else if ui.is_pressed(:char('n'), help: "go back") or ui.is_pressed(:escape, help: "go back") {
    app.stay_up()
  }
}
