// What the screen shows, and what each key does.
import extra/term_ui as ui
import ./app { App }
import ./look

// This runs again after every key, so the state may change only inside a handler.
pub fn show(edit app: App) {
  match app.screen {
    :title => title_page()
  }

  if ui.is_pressed(:char('q'), help: "quit") { ui.quit() }
  ui.key_help()
}

fn title_page() {
  ui.column(height: :fill, gap: 1, padding: (4, 1), () => {
    ui.label("C O U N S E L   F O R   T H E   P I G", style: look.gold, align: :center)
    look.picture(look.pig_portrait, look.pink)
    ui.text(
      "Petronilla, a sow of this parish, stands accused of eating the abbot's garden. "
        + "The court has appointed you her advocate. Nobody else applied."
    )
    ui.text(
      "You have three days to search the village, and you may summon three witnesses. "
        + "Choose with care: once sworn, a witness will say everything they know."
    )
  })
}
