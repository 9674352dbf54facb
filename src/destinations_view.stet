// "Where to?": the list from which a journey is made, or bed is chosen.
import extra/term_ui as ui
import extra/tui { Style }
import ./app { App }
import ./daylight
import ./destinations { Destination, Row }
import ./journeys { Journey }
import ./look
import ./shared_view

pub fn show(edit app: App) {
  proved require app.screen is :destinations

  claim identical(app.inquiry, old app.inquiry) or app.screen is :topics(_)

  shared_view.clock(app.inquiry)
  ui.column(height: :fill, padding: (1, 1), () => {
    ui.label("Where to?", style: look.gold)
    ui.separator()
    rows = destinations.rows(app.inquiry)
    choices = destinations.choices(rows)
    app.destination = look.choose("destinations", choices, app.destination, to => {
      line(rows, to, app.inquiry.daylight.minute)
    })
  })

  if look.is_enter_or_space("go") {
    match app.destination {
      :person(person) => app.travel(person)
      :bed => app.propose(:bed)
    }
  } else if ui.is_pressed(:escape, help: "close") {
    app.go_outside()
  }
}

fn line(rows: [Row], destination: Destination, now: Int) {
  :person(person) = destination else return ui.label("Go to bed")
  row = rows.first_where(each => each.person == person) else panic("every choice has a row")
  words = if row.journey is some(journey) { place_and_time(journey, now) } else { "not today" }
  style = if row.has_lead { look.lead } else { Style {} }
  ui.label(
    person.called.pad_end(16) + words.pad_end(20) + if row.has_lead { "a lead" } else { "" },
    style: Style { ..style, dim: row.journey is none },
  )
}

fn place_and_time(journey: Journey, now: Int) -> Text {
  time = if journey.arrival == now { "now" } else { daylight.clock_time(journey.arrival) }
  journey.post.place.pad_end(12) + time.pad_start(5)
}
