// The notebook's forecast of the trial, and how far it can be trusted.
part of inquiry

spec fn will_testify(inquiry: Inquiry, id: Size) -> Bool {
  statement = inquiry.case.statements.get(id) else return false
  statement.speaker.is_monk or inquiry.summoned.has(statement.speaker)
}

// How the trial would go if the witnesses said only what's in the notebook.
pub fn Inquiry.rehearse(self) -> Hearing {
  claim every id: Size {
    result.heard.has(id) == (@notebook.heard.has(id) and will_testify(self, id))
  }

  claim court.is_verdict_on(@case.statements, result)

  testimony = court.hold_trial(@case.statements, @summoned).heard
  court.decide(@case.statements, testimony.filter(id => @notebook.heard.has(id)))
}

// Whether two advocates, perhaps in different cases, have taken down the same things. A denial that
// neither has heard may be in one case and not in the other.
pub spec fn have_heard_the_same(one: Inquiry, other: Inquiry) -> Bool {
  (every id: Size { one.notebook.heard.has(id) == other.notebook.heard.has(id) })
    and every id in one.notebook.heard {
      one.case.statements.get(id) is some(ours)
        and other.case.statements.get(id) is some(theirs)
        and ours.speaker == theirs.speaker
        and ours.is_accusation == theirs.is_accusation
        and every target in one.notebook.heard {
          ours.challenges.has(target) == theirs.challenges.has(target)
        }
    }
}

// Nothing that hasn't been heard makes a difference to the forecast, or to any of its marks.
pub proof fn forecast_gives_nothing_away(one: Inquiry, other: Inquiry) {
  require have_heard_the_same(one, other), one.summoned == other.summoned

  spec ours = one.rehearse()
  spec theirs = other.rehearse()
  claim ours.verdict == theirs.verdict
  claim every id: Size { ours.heard.has(id) == theirs.heard.has(id) }
  claim every id in ours.heard {
    judge.is_same_outcome(ours.findings[id], theirs.findings[id])
  }

  court.only_testimony_counts(one.case.statements, ours, other.case.statements, theirs)
}

// If the monks and the witnesses really have no more to say, the trial ends as was forecast.
pub proof fn forecast_comes_true(inquiry: Inquiry) {
  require every id in 0..inquiry.case.statements.size {
    if will_testify(inquiry, id) { inquiry.notebook.heard.has(id) }
  }

  spec forecast = inquiry.rehearse()
  spec trial = court.hold_trial(inquiry.case.statements, inquiry.summoned)
  claim forecast.verdict == trial.verdict

  judge.order_changes_no_finding(
    inquiry.case.statements, forecast.heard, forecast.findings, trial.heard, trial.findings,
  )
}
