// The courtroom: each witness in turn, the judge's reasoning, and the verdict.
import extra/term_ui as ui
import extra/tui { Run, Style }
import ./app { App }
import ./court { Verdict }
import ./look
import ./notebook { Notebook }
import ./outline
import ./people { Person }
import ./shared_view
import ./trial { Trial }

pub fn show(edit app: App) {
  // The verdict on the screen is the court's, on this case and the witnesses who were summoned.
  claim before verdict(shown) {
    shown.hearing == court.hold_trial((old app).inquiry.case.statements, (old app).inquiry.summoned)
  }

  claim before testimony(_, _, person) { person.is_monk or (old app).inquiry.summoned.has(person) }

  if app.screen is :trial(trial) { scene(trial, app.inquiry.notebook) }
  if not app.is_at_verdict() and (look.is_enter_or_space("go on") or ui.is_pressed(:right)) {
    app.next_scene()
  }

  if ui.is_pressed(:left, help: "go back") { app.previous_scene() }
  if app.is_at_verdict() {
    if ui.is_pressed(:char('v'), help: "view a solution") { app.open(:solution) }
    shared_view.offer_another_game(edit app)
  }
}

fn scene(trial: Trial, notebook: Notebook) {
  match trial.scene() {
    :testimony(person) => testimony(trial, notebook, person)
    :matter(accusation) => deliberation(trial, accusation, none)
    :ruling(accusation, id) => deliberation(trial, accusation, id)
    :verdict => verdict(trial)
  }
}

fn testimony(trial: Trial, notebook: Notebook, person: Person) {
  side = if person.is_monk { "the abbey" } else { "the pig" }
  look.page("{person.full_name()} is sworn, for {side}", () => {
    said = court.said_by(trial.statements, person)
    if said.is_empty() {
      ui.text("{person.called} has nothing to add, and adds it in Latin.")
    } else {
      outline.quotations(trial.statements, said, notebook)
    }
  })
}

// `current` is the statement being ruled on, and none as the judge takes up the matter.
fn deliberation(trial: Trial, accusation: Size, current: Size?) {
  subject = trial.statements[accusation].script.subject
  look.page("The judge considers {subject}", () => {
    ui.column(() => {
      for id in trial.quarrel(accusation) {
        pointer = Run { text: if current == some(id) { "► " } else { "  " }, style: look.gold }
        outline.marked_line(trial.statements[id], trial.finding_so_far(id), margin: [pointer])
      }
    })

    ui.separator()
    speech = if current is some(id) { trial.speech(id) } else { trial.opening(accusation) }
    ui.text("“{speech}”")
  })
}

// The heading, the pig's eyes and the last words.
table ending(verdict: Verdict) -> (Str, Str, Str) {
  :guilty     => ("G U I L T Y", ";  ;", "“The pig is forfeit to the abbey kitchen.” Petronilla is led away. She stops at the door to eat your brief, and you can't say that it deserved better.")
  :not_proven => ("N O T   P R O V E N", "o  O", "“No accusation stands, though I can't say that every one has fallen. The pig may go, and is not to do it again.” Petronilla is free, and people will always wonder.")
  :innocent   => ("I N N O C E N T", "^  ^", "“Every accusation has fallen. The pig leaves this court without a stain on her character.” The bells are rung. Petronilla walks out into the sun, and turns thoughtfully toward the abbey.")
}

fn verdict(trial: Trial) {
  claim before look.page(title, _) {
    title == match trial.hearing.verdict {
      :guilty => "G U I L T Y"
      :not_proven => "N O T   P R O V E N"
      :innocent => "I N N O C E N T"
    }
  }

  (heading, eyes, story) = ending(trial.hearing.verdict)
  look.page(heading, () => {
    look.picture(look.pig_portrait.replace("o  o", eyes), look.pink)
    ui.column(() => {
      for id in trial.accusations() {
        outline.marked_line(trial.statements[id], trial.hearing.findings[id])
      }
    })

    ui.text(story)
  })
}
