// A conversation: the list of things to ask about, and then the answer.
import extra/term_ui as ui
import ./app { App, Exchange }
import ./daylight { Effort }
import ./inquiry { Inquiry }
import ./look
import ./notebook { Answer }
import ./outline
import ./people { Person }
import ./shared_view
import ./village

pub fn topics(edit app: App, person: Person) {
  proved require app.screen is :topics(named) and named == person

  company = app.inquiry.company else panic("a conversation begins with a greeting")
  shared_view.clock(app.inquiry)
  ui.column(height: :fill, gap: 1, padding: (1, 1), () => {
    ui.text("{person.full_name()} is {company.post.work}.")
    ids = app.inquiry.notebook.outline()
    app.topic = look.choose("topics", ids, app.topic, id => {
      outline.line(outline.notebook_row(app.inquiry, id), remark(app.inquiry, person, id))
    })

    ui.text("Choose a claim to ask about, or buy ale to hear all that {person.called} knows.")
  })

  if look.is_enter_or_space("ask ({Effort.question.minutes} min)") { app.ask(person) }
  if ui.is_pressed(:char('b'), help: "buy ale (1 penny, {Effort.jug_of_ale.minutes / 60} hours)") {
    app.buy_ale(person)
  }

  shared_view.offer_to_take_back(edit app)
  if ui.is_pressed(:escape, help: "leave") { app.go_outside() }
}

fn remark(inquiry: Inquiry, person: Person, id: Size) -> Str {
  notebook = inquiry.notebook
  if notebook.has_asked(person, id) { return "asked" }
  if not notebook.is_topic(inquiry.case.statements, person, id) { return "" }
  if not notebook.heard.has(id) { return "◄ ask this" }
  outline.hint(notebook, id)
}

pub fn exchange(edit app: App, person: Person, said: Exchange) {
  proved require app.screen is :exchange(named, _) and named == person

  shared_view.clock(app.inquiry)
  look.page(person.full_name(), () => match said {
    :question(topic, answer) => answer_page(app.inquiry, person, topic, answer)
    :ale(told) => ale_page(app.inquiry, person, told)
  })

  if look.is_enter_or_space("go on") { app.resume_talk(person) }
  if ui.is_pressed(:escape, help: "leave") { app.go_outside() }
}

fn ale_page(inquiry: Inquiry, person: Person, told: [Size]) {
  if told.is_empty() {
    return ui.text("{person.called} has nothing to tell, here or in court, but finishes the jug.")
  }

  ui.text("Over a jug of ale it all comes out, just as it would in court.")
  outline.quotations(inquiry.case.statements, told, inquiry.notebook)
}

fn answer_page(inquiry: Inquiry, person: Person, topic: Size, answer: Answer) {
  statements = inquiry.case.statements
  asked = statements[topic]
  ui.text(
    if answer.told.has(topic) {
      "You ask what {person.called} has to say about {asked.script.subject}."
    } else if asked.speaker == person {
      "You ask {person.called} who disputes the claim that {asked.script.gist}."
    } else {
      "You ask about {asked.speaker.called}'s claim that {asked.script.gist}."
    }
  )

  if not answer.told.is_empty() {
    outline.quotations(statements, answer.told, inquiry.notebook)
  }

  whom = if asked.speaker == person { "me" } else { asked.speaker.called }
  for id in answer.leads {
    other = statements[id].speaker
    ui.text(
      "“{other.full_name()} disagrees with {whom}. Try {village.whereabouts(other)}.”",
      style: look.lead,
    )
  }

  ui.text(closing_words(answer.is_there_more, answer.is_disputed).replace("$", whom))
}

table closing_words(is_there_more: Bool, is_disputed: Bool) -> Str {
  true  | _     => "“There was somebody contradicting $, but I forget who. Ask around.”"
  false | true  => "“Nobody else contradicts $ about that, or I'd have heard.”"
  false | false => "“Nobody contradicts $ about that, or I'd have heard.”"
}
