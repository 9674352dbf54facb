// The screens that are only read.
import extra/term_ui as ui
import extra/tui { Run }
import ./app { App }
import ./daylight { Effort }
import ./look
import ./outline
import ./shared_view
import ./trial { Trial }

pub fn title(edit app: App) {
  look.page("C O U N S E L   F O R   T H E   P I G", () => {
    look.picture(look.pig_portrait, look.pink)
    ui.text(
      "Petronilla, a sow of this parish, stands accused of eating the abbot's garden. "
        + "The court has appointed you her advocate. Nobody else applied."
    )

    ui.text(
      "You have three days to search the village, and you may summon three witnesses. "
        + "Choose with care: once sworn, a witness will say everything they know."
    )

    ui.label("Case {app.inquiry.case.number}", style: look.faint, align: :center)
  })

  if look.is_enter_or_space("take the case") { app.open(:charges) }
}

pub fn charges(edit app: App) {
  look.page("Case {app.inquiry.case.number}: the Abbey against Petronilla", () => {
    for id in app.inquiry.notebook.outline() {
      charge = app.inquiry.case.statements[id]
      ui.column(() => {
        ui.label("{charge.speaker.full_name()}, on {charge.script.subject}:", style: look.faint)
        outline.quotation(charge)
      })
    }

    ui.text(
      "If even one accusation stands, she is dinner. Find villagers who can answer all three. "
        + "The monks will testify too, and they have answers of their own ready."
    )
  })

  if look.is_enter_or_space("go into the village") { app.go_outside() }
  if ui.is_pressed(:char('?'), help: "how to play") { app.open(:help) }
}

pub fn help(edit app: App) {
  look.page("Advice to a young advocate", () => {
    advice(
      "Search.",
      "Walk with the arrows, WASD or HJKL, at {Effort.step.minutes} minutes a step. Walk into someone to talk. "
        + "People change their work at noon. Press g to go straight to anyone on the map, or to bed. "
        + "Press u to take back your last journey, if you have spent no time since.",
    )
    advice(
      "Ask.",
      "Put one person's claim to another. They will answer it if they can, or may say who would. "
        + "People you have a lead on are yellow on the map.",
    )
    advice(
      "Beware.",
      "A witness says all they know, which may undo another witness, or be a new accusation. "
        + "Only ale brings it all out beforehand.",
    )
    advice(
      "Reason.",
      "The judge accepts a claim only when every challenge to it is defeated, and only an accepted "
        + "claim defeats another. So discrediting a challenger restores a claim. One word against "
        + "another proves nothing.",
    )
    advice(
      "Summon.",
      "Choose up to three people whom you have met. If no accusation is accepted, she goes free. "
        + "Some three can always clear her.",
    )
  })

  if look.is_enter_or_space("go on") or ui.is_pressed(:escape) { app.go_outside() }
}

fn advice(heading: Str, text: Str) {
  ui.styled_text([Run { text: "{heading} ", style: look.gold }, Run { text }])
}

pub fn solution(edit app: App) {
  case = app.inquiry.case
  best = Trial.new(case.statements, case.solution)
  look.page("You might have called {case.solution.map(person => person.called).join(", ")}", () => {
    ui.column(() => {
      for accusation in best.accusations() {
        for id in best.quarrel(accusation) {
          outline.marked_line(case.statements[id], best.hearing.findings[id])
        }
      }
    })
  })

  shared_view.offer_another_game(edit app)
}

table night_story(day: Int) -> Str {
  1    => "You explain the case to your client. She listens closely, and eats your second-best pen."
  2    => "Across the green, someone is sharpening something. Petronilla sleeps like a good conscience."
  else => "The judge has arrived on a mule, and has asked what is for dinner tomorrow. You wash your client."
}

pub fn night(edit app: App) {
  proved require app.screen is :night

  light = app.inquiry.daylight
  look.page("Night falls on day {light.day}", () => {
    look.picture("  *      .        ☾      .     *\n      .       *       .      .", look.faint)
    look.picture(look.pig_portrait.replace("o  o", "-  -"), look.pink)
    ui.text("The village bars its doors, and you go back to the pound. {night_story(light.day)}")
  })

  // Only Enter goes on, so that a walking key that's still held can't skip the night.
  if ui.is_pressed(:enter, help: "sleep") { app.end_night() }
}
