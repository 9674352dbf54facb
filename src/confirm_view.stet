// The questions that come before going to bed and before the trial. Each takes the place of its
// list, since the forecast under the witnesses would say how the trial will go.
import extra/term_ui as ui
import ./app { App, Proposal }
import ./cases
import ./daylight { Daylight }
import ./inquiry { Inquiry }
import ./look

// The heading, and what the line of keys says that `y` does.
table wording(proposal: Proposal) -> (Str, Str) {
  :bed   => ("Go to bed?", "go to bed")
  :trial => ("Begin the trial?", "begin the trial")
}

pub fn show(edit app: App, proposal: Proposal) {
  proved require app.screen == :confirming(proposal)

  // Whatever the answer about the trial, only the screen changes.
  claim if proposal is :trial {
    app.screen is :confirming(:trial) | :summons | :trial(_)
      and identical(app.inquiry, old app.inquiry)
      and app.witness == old app.witness
  }

  (heading, going_ahead) = wording(proposal)
  look.page(heading, () => match proposal {
    :bed => bed_stakes(app.inquiry.daylight)
    :trial => trial_stakes(app.inquiry)
  })

  if ui.is_pressed(:char('y'), help: going_ahead) {
    match proposal {
      :bed => app.go_to_bed()
      :trial => app.begin_trial()
    }
  } else if ui.is_pressed(:char('n'), help: "go back") or ui.is_pressed(:escape, help: "go back") {
    app.decline(proposal)
  }
}

fn bed_stakes(light: Daylight) {
  left = daylight.hours_and_minutes(light.minutes_left_today())
  ui.text("You would give up {left} of daylight today.")
  if light.is_last_day() { ui.text("The trial comes next.") }
}

// Who would be sworn, and what would go unused.
fn trial_stakes(inquiry: Inquiry) {
  names = inquiry.summoned.map(person => person.called).join(", then ")
  ui.text(if names.is_empty() { "Nobody is summoned." } else { "You have summoned {names}." })
  if empty_places(cases.max_witnesses - inquiry.summoned.size) is some(words) { ui.text(words) }
  left = inquiry.daylight.minutes_left()
  if left > 0 {
    ui.text("You would give up {daylight.hours_and_minutes(left)} of daylight.")
  }
}

table empty_places(count: Int) -> Str? {
  1    => "One place is empty."
  2    => "Two places are empty."
  3    => "All three places are empty."
  else => none
}
