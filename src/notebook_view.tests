import ./cases { CaseNumber }
import ./court { Verdict }
import ./keyboard { choose_row, end, enter, esc, go_to_cuthbert, home }
import ./people { Person }
import ./player { Player, on_the_first_morning }
import ./statements { Statement }

// In case 9, Cuthbert answers the first charge, and restores what Ralph says about the third.
fn after_asking_cuthbert() -> Player {
  var player = on_the_first_morning()
  player.visit(:cuthbert)
  _ = player.press("{enter}{esc}")
  player
}

test "summoning a witness changes the marks" {
  var player = after_asking_cuthbert()
  expect player.press("n").contains("✓ Brother Bede: the pig was seen eating")
  screen = player.press("j{enter}")
  expect screen.contains("✗ Brother Bede: the pig was seen eating")
    and screen.contains("✓ └ Cuthbert")
  expect screen.contains("Summoned: Cuthbert") and screen.contains("she would be convicted")
  expect player.press(enter).contains("Summoned: nobody")
}

test "a lead says where to look, and keeps its words back" {
  var player = after_asking_cuthbert()
  screen = player.press("{enter}b{esc}njjjjj")
  expect screen.contains("Look for Ralph the shepherd at the sheepfold")
  expect not screen.contains(player.app.inquiry.case.statements[player.app.topic].script.gist)
  expect player.press(enter).contains("whom you haven't met")
}

test "Enter isn't offered on a monk's claim, and is refused" {
  var player = on_the_first_morning()
  expect player.selection("n").contains("Brother Bede:")
  expect not player.press("").lines()[23].contains("enter")
  screen = player.read(enter)
  expect screen.ends_with("The monks will testify whether you like it or not.")
  expect screen.contains("Summoned: nobody") and player.app.inquiry.summoned.is_empty()
}

test "claims that were told over ale are worth asking about, and a lead isn't" {
  var player = on_the_first_morning()
  lines = player.press("{go_to_cuthbert}b{esc}n").lines()
  his = lines.filter(line => line.contains("Cuthbert: "))
  expect his.size == 4 and his.all(line => line.contains("worth asking"))
  lead = lines.first_where(line => line.contains("Ralph has something to say"))
  expect lead is some(line) and not line.contains("worth asking")
}

test "reading takes no time" {
  var player = after_asking_cuthbert()
  before = player.app.inquiry.daylight
  expect player.press("njjk{enter}n").contains("pound") and player.app.inquiry.daylight == before
}

table expected_forecast(verdict: Verdict) -> Str {
  :guilty     => "she would be convicted."
  :not_proven => "she would go free, on a doubt."
  :innocent   => "she would be cleared."
}

// Holds a real trial of a case in which all that isn't in the notebook is said by somebody else.
fn trial_of_the_notebook(inquiry: Inquiry, witnesses: [Person]) -> Hearing {
  absent = people.villagers.first_where(person => not witnesses.has(person))
    else panic("there are more villagers than witnesses")
  var statements = copy inquiry.case.statements
  for id in 0..statements.size {
    if not inquiry.notebook.heard.has(id) { statements[id] = Statement { speaker: absent } }
  }

  court.hold_trial(statements, witnesses)
}

// Types the keys, and checks that the screen has none of the words that haven't been heard.
fn Player.read_fairly(edit self, keys: Str) -> Text {
  screen = @read(keys)
  for id, statement in @app.inquiry.case.statements {
    if @app.inquiry.notebook.heard.has(id) { continue }
    expect not screen.contains(statement.script.gist)
      and not screen.contains(statement.script.words)
  }

  screen
}

// From the village, looks at each row of the notebook and of the list of witnesses.
fn Player.expect_true_forecast(edit self, witnesses: [Person]) {
  inquiry = @app.inquiry
  hearing = trial_of_the_notebook(inquiry, witnesses)
  forecast = expected_forecast(hearing.verdict)
  _ = @press("n{home}")
  for id in inquiry.notebook.outline() {
    screen = @read_fairly("")
    expect screen.contains(forecast)
    statement = inquiry.case.statements[id]
    if inquiry.notebook.heard.has(id) {
      label = "{statement.speaker.called}: {statement.script.gist}"
      row = @press("").lines().first_where(line => line.contains(label)) else ""
      expect row.contains(label)
      expect row.contains("✓") == (hearing.findings[id] is :accepted(_))
      expect row.contains("✗") == (hearing.findings[id] is :defeated(_, _))
      expect row.contains("?") == (hearing.heard.has(id) and hearing.findings[id] is :unresolved)
    }

    _ = @press("j")
  }

  _ = @press("c{home}")
  for person in people.villagers {
    screen = @read_fairly("j")
    expect screen.contains(forecast)
    expect screen.contains("[x] {person.full_name()}") == witnesses.has(person)
  }

  _ = @read_fairly(esc)
}

type Winner = Size where it < 3
type Whom = anyone(Person) | winner(Winner)
data Call { whom: Whom, buys_ale: Bool, topics: List<u8>, toggles_summons: Bool }

// The calls lean toward the case's solution, so that the forecast isn't always a conviction.
test "until the trial, the screens go by the notebook alone" (
  number: CaseNumber,
  calls: List<Call>,
) {
  set_time_limit(120s)
  var player = on_the_first_morning(number), witnesses = List<Person>()
  for call in calls.first_items(6) {
    person = match call.whom {
      :anyone(anyone) => anyone
      :winner(at) => player.app.inquiry.case.solution[at]
    }

    player.hurry_to(person)
    for choice in call.topics.first_items(3) {
      if player.app.screen is not :topics(_) { break }
      row = choice % player.app.inquiry.notebook.outline().size
      _ = player.read_fairly(choose_row(row))
      if player.app.screen is :exchange(_, _) { _ = player.read_fairly(enter) }
    }

    if call.buys_ale { _ = player.read_fairly("b") }
    _ = player.read_fairly(esc)
    player.sleep_if_night()
    if player.app.is_day_of_trial { return }

    if call.toggles_summons and not person.is_monk {
      player.summon([person])
      _ = player.press(esc)
      if witnesses.has(person) {
        witnesses.retain(other => other != person)
      } else if witnesses.size < 3 and player.app.inquiry.met.has(person) {
        witnesses.push(person)
      }
    }

    player.expect_true_forecast(witnesses)

    // This looks at "Where to?", and says no to bed.
    for keys in ["g", "{end}{enter}", "n", esc] { _ = player.read_fairly(keys) }
  }
}

test "witnesses who have had ale may promise an acquittal, or only a doubt" {
  (number, witnesses, promise) = each(
    (9, [Person.agnes, :cuthbert, :ralph], "she would be cleared."),
    (5, [Person.cuthbert, :edith, :thurstan], "she would go free, on a doubt."),
  )

  var player = on_the_first_morning(number)
  player.buy_ale_for(witnesses)
  player.summon(witnesses)
  screen = player.press("")
  expect screen.contains(promise) and screen.count("has told you all") == 3
  _ = player.press(esc)
  player.expect_true_forecast(witnesses)
}
