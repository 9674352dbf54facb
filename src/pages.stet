// The screens that are only read.
import extra/term_ui as ui
import ./app { App }
import ./look

pub fn title(edit app: App) {
  look.page("C O U N S E L   F O R   T H E   P I G", () => {
    look.picture(look.pig_portrait, look.pink)
    ui.text(
      "Petronilla, a sow of this parish, stands accused of eating the abbot's garden. "
        + "The court has appointed you her advocate. Nobody else applied."
    )

    ui.text(
      "You have three days to search the village, and you may summon three witnesses. "
        + "Choose with care: once sworn, a witness will say everything they know."
    )

    ui.label("Case {app.inquiry.case.number}", style: look.faint, align: :center)
  })

  if look.is_going_on("take the case") { app.go_outside() }
}

table night_story(day: Int) -> Str {
  1    => "You explain the case to your client. She listens closely, and eats your second-best pen."
  2    => "Across the green, someone is sharpening something. Petronilla sleeps like a good conscience."
  else => "The judge has arrived on a mule, and has asked what is for dinner tomorrow. You wash your client."
}

pub fn night(edit app: App) {
  light = app.inquiry.daylight
  look.page("Night falls on day {light.day}", () => {
    look.picture("  *      .        ☾      .     *\n      .       *       .      .", look.faint)
    look.picture(look.pig_portrait.replace("o  o", "-  -"), look.pink)
    ui.text("The village bars its doors, and you go back to the pound. {night_story(light.day)}")
  })

  // Only Enter goes on, so that a walking key that's still held can't skip the night.
  if ui.is_pressed(:enter, help: "sleep") { app.end_night() }
}
