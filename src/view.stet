// Chooses the screen to show, and handles the keys that the screens share.
import extra/term_ui as ui
import ./app { App, Notice }
import ./confirm_view
import ./destinations_view
import ./inquiry { Refusal }
import ./look
import ./notebook_view
import ./pages
import ./summons_view
import ./talk_view
import ./trial_view
import ./village_view

// On a larger terminal, the game sits in the middle.
const max_columns = 80
const max_rows = 30

table refusal_text(refusal: Refusal) -> Str {
  :too_far         => "There is nobody here to talk to."
  :too_dark        => "It is too dark for that."
  :not_found       => "You must find them first. Strangers have to be looked for on foot."
  :not_today       => "You couldn't get there before dusk."
  :no_journey      => "There is no journey that you can still take back."
  :found_a_witness => "That journey found you a witness. Dismiss them first."
  :not_a_topic     => "Only the person who has that to say can tell you what it is."
  :asked_before    => "You have asked that already."
  :had_ale         => "Another jug would only get you the same again, with singing."
  :no_money        => "Your purse is empty, and your client has no assets but herself."
  :monk            => "The monks will testify whether you like it or not."
  :not_met         => "You can't summon someone whom you haven't met."
  :bench_is_full   => "The court will hear only three witnesses. Dismiss one first."
}

fn notice_text(notice: Notice) -> Text {
  match notice {
    :refused(refusal) => refusal_text(refusal)
    :took_back_journey(person) => "You think better of going to {person.called}."
  }
}

// This runs again after every key, so the state may change only inside a handler.
pub fn show(edit app: App) {
  // The trial begins only when the question is up and is answered with `y`.
  claim before App.begin_trial(_) {
    (old app).screen is :confirming(:trial) and last ui.is_pressed(:char('y')) returned true
  }

  // While the question is up, no key changes the clock, the purse, the notebook, the witnesses or
  // where the advocate stands.
  claim if (old app).screen is :confirming(:trial) {
    identical(app.inquiry, old app.inquiry) and app.witness == old app.witness
  }

  // The advocate goes to bed early only when that question is up and is answered with `y`.
  claim before App.go_to_bed(_) {
    (old app).screen is :confirming(:bed) and last ui.is_pressed(:char('y')) returned true
  }

  // A journey is taken back only by `u`, on the map or in a list of claims.
  claim before App.take_back(_) {
    (old app).screen is :village | :topics(_) and last ui.is_pressed(:char('u')) returned true
  }

  // In "Where to?" and at its question, a key costs nothing unless it makes a journey or goes to
  // bed.
  claim if (old app).screen is :destinations {
    identical(app.inquiry, old app.inquiry) or app.screen is :topics(_)
  }

  claim if (old app).screen is :confirming(:bed) and not identical(app.inquiry, old app.inquiry) {
    App.go_to_bed called
  }

  // A notice lasts until the next key.
  ui.intercept_keys(_ => {
    app.notice = none
    false
  })

  ui.with_size((columns, rows) => {
    margins = (max(columns - max_columns, 0) / 2, max(rows - max_rows, 0) / 2)
    ui.column(height: :fill, padding: margins, () => {
      current_screen(edit app)
      if not app.is_awaiting_answer() and ui.is_pressed(:char('q'), help: "quit") {
        if app.is_mid_case() { app.is_confirming_quit = true } else { ui.quit() }
      }

      ui.column(padding: (1, 0), () => {
        if app.notice is some(notice) {
          ui.text(notice_text(notice), style: look.gold)
        } else {
          ui.key_help()
        }
      })
    })
  })

  if app.is_confirming_quit { quit_dialog(edit app) }
}

fn current_screen(edit app: App) {
  match app.screen {
    :title => pages.title(edit app)
    :charges => pages.charges(edit app)
    :help => pages.help(edit app)
    :village => village_view.show(edit app)
    :destinations => destinations_view.show(edit app)
    :topics(person) => talk_view.topics(edit app, person)
    :exchange(person, said) => talk_view.exchange(edit app, person, said)
    :notebook => notebook_view.show(edit app)
    :summons => summons_view.show(edit app)
    :confirming(proposal) => confirm_view.show(edit app, proposal)
    :night => pages.night(edit app)
    :trial(_) => trial_view.show(edit app)
    :solution => pages.solution(edit app)
  }
}

fn quit_dialog(edit app: App) {
  ui.dialog("quit", "Abandon your client?", () => {
    ui.text("The game isn't saved.")
    if ui.is_pressed(:char('y'), help: "quit") { ui.quit() }
    if ui.is_pressed(:char('n'), help: "stay") or ui.is_pressed(:escape) {
      app.is_confirming_quit = false
    }

    ui.key_help()
  })
}
