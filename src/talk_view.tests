import ./cases
import ./court
import ./keyboard { enter, esc, pace }
import ./people
import ./player { Player, on_the_first_morning }
import ./routes

// In case 9, Cuthbert and Maud answer the first charge, and Cuthbert has an accusation of his own.
fn with_cuthbert() -> Player {
  var player = on_the_first_morning()
  player.visit(:cuthbert)
  player
}

test "walking into someone starts a conversation about the charges" {
  var player = on_the_first_morning()
  screen = player.press("a".repeat(6) + "sss" + "a".repeat(3) + "s" + "a".repeat(6) + "w")
  expect screen.contains("Cuthbert the smith is hitting something")
  expect screen.count("worth asking") == 3
}

test "an answer is quoted, and then joins the list" {
  var player = with_cuthbert()
  reply = player.app.inquiry.case.statements[1].script
  expect player.press(enter).contains(reply.words.first_bytes(40))
  expect player.press(enter).contains("Cuthbert: {reply.gist}")
  expect player.press(enter).contains("You have asked that already.")
}

test "ale brings out a witness's own accusation" {
  var player = with_cuthbert()
  screen = player.press("b")
  expect screen.contains("An accusation about") and screen.contains("3 pennies")
  expect player.press("{enter}b").contains("with singing")
}

test "an answer that runs past dusk is still shown" {
  var player = on_the_first_morning()
  expect player.press(pace(10 * 60)).contains("16:00")
  player.visit(:cuthbert)
  expect player.press("b").contains("it all comes out")
  expect player.press(enter).contains("Night falls")
}

test "five statements, one for each tale in a case, fit on one screen" {
  for number in 1..=cases.case_count {
    statements = cases.deal(number).statements
    talker = people.villagers.first_where(person => court.said_by(statements, person).size == 5)
      else continue
    var player = on_the_first_morning(number)
    player.visit(talker)
    expect player.press("b").count("”") == 5
    return
  }

  expect false
}

fn Player.leave_for(edit self, person: Person) {
  _ = @press(esc)
  @visit(person)
}

fn Player.ask_about(edit self, gist: Str) -> Text {
  topic = @app.inquiry.case.statements.find_where(each => each.script.gist.contains(gist))
    else panic("nobody in this case says that")
  @ask(topic)
}

fn after_ale_with(person: Person, number: cases.CaseNumber) -> Player {
  var player = on_the_first_morning(number)
  player.visit(person)
  _ = player.press("b")
  player
}

test "someone is asked who disputes their own claim, and others are asked about it by name" {
  var player = with_cuthbert()
  expect player.ask_about("eating the cabbages")
    .contains("You ask about Brother Bede's claim that the pig was seen eating the cabbages.")
  _ = player.press(enter)
  expect player.ask_about("nearly blind")
    .contains("You ask Cuthbert who disputes the claim that Brother Bede is nearly blind.")
  player.leave_for(:bede)
  expect player.ask_about("eating the cabbages")
    .contains("You ask Brother Bede who disputes the claim that the pig was seen eating")
  _ = player.press(enter)
  expect player.ask_about("nearly blind").contains("You ask about Cuthbert's claim that")
}

// In case 196, Brother Odo brings all three charges, and Brother Bede has no statement at all.
test "a monk who knows nothing says so over his ale" {
  var player = after_ale_with(:bede, 196)
  screen = player.read()
  expect screen.contains("Brother Bede has nothing to tell") and not screen.contains("comes out")
}

// In case 2, Agnes's claim about the loaf is a denial of Edith's, and has no reply of its own.
test "someone whose claim is denied tells it when they're asked about the denial" {
  var player = after_ale_with(:agnes, 2)
  player.leave_for(:edith)
  before = player.app.inquiry.daylight.minute
  expect player.ask_about("the sleeve held only a loaf").contains(
    "“I saw Brother Odo go into that sty with a bulging sleeve, and come out with a flat one.” "
      + "“Nobody else contradicts Agnes about that, or I'd have heard.”"
  )
  expect player.app.inquiry.daylight.minute == before + 30
  notebook = player.press("{esc}n")
  expect notebook.contains("Edith: Brother Odo put the flowers there")
  expect not notebook.contains("Edith has something to say")
}

test "nobody calls a denial undisputed" {
  var player = on_the_first_morning(2)
  player.visit(:edith)
  _ = player.ask_about("bean flowers")
  player.leave_for(:agnes)
  _ = player.ask_about("Brother Odo put the flowers there")
  _ = player.press(enter)
  expect player.ask_about("the sleeve held only a loaf")
    .contains("“Nobody else contradicts me about that, or I'd have heard.”")
  player.leave_for(:cuthbert)
  expect player.ask_about("the sleeve held only a loaf")
    .contains("“Nobody else contradicts Agnes about that, or I'd have heard.”")
}

test "someone who gets an ordinary reply doesn't dispute it" {
  var player = after_ale_with(:agnes, 42)
  player.leave_for(:gilbert)
  leads = player.app.inquiry.notebook.leads()
  answer = player.ask_about("the boar came from Norwich")
  expect answer.contains("“Nobody contradicts Agnes about that, or I'd have heard.”")
  expect answer.count("“") == 1 and player.app.inquiry.notebook.leads() == leads
  expect player.press(enter).contains("Gilbert has something to say")
}

test "a reply to a denial is hinted at while it isn't in the notebook" {
  var player = on_the_first_morning(42)
  player.visit(:cuthbert)
  _ = player.ask_about("eating the cabbages")
  player.leave_for(:joan)
  _ = player.ask_about("the pig slept in the porch")
  _ = player.press(enter)
  expect player.ask_about("the porch was empty")
    .contains("“There was somebody contradicting me, but I forget who. Ask around.”")
}

// Asks about the topic, and compares the screen with a trial at which everyone testifies.
fn Player.expect_true_answer(edit self, person: Person, topic: Size) {
  statements = @app.inquiry.case.statements
  testimony = court.hold_trial(statements, people.villagers).heard
  challenges = testimony.filter(id => statements[id].challenges.has(topic))
  before = @app.inquiry.notebook
  answer = @ask(topic)
  after = @app.inquiry.notebook

  expect not answer.contains("You ask about {person.called}'s claim")
  expect answer.contains("You ask {person.called} who disputes the claim that")
    == (statements[topic].speaker == person and before.heard.has(topic))

  for id, statement in statements {
    is_theirs = statement.speaker == person and (id == topic or challenges.has(id))
    expect answer.contains(statement.script.words) == (is_theirs and not before.heard.has(id))
    expect after.heard.has(id) == (is_theirs or before.heard.has(id))
  }

  for other in Person.all {
    is_new_lead = challenges.any(id => {
      statements[id].speaker == other and after.leads().has(id) and not before.noted.has(id)
    })

    expect answer.contains("{other.full_name()} disagrees") == is_new_lead
  }

  is_one_left = challenges.any(id => not after.noted.has(id))
  expect answer.contains("There was somebody contradicting") == is_one_left
  expect answer.contains("Nobody else contradicts")
    == (not challenges.is_empty() and not is_one_left)
  expect answer.contains("Nobody contradicts") == challenges.is_empty()
}

// Ale fills the notebook with claims whose challenges may be heard, only leads, or still unknown.
test "people agree with the judge about who contradicts a claim" (
  number: cases.CaseNumber,
  drinker: Person,
) {
  set_time_limit(120s)
  start = after_ale_with(drinker, number)
  for person in Person.all {
    var player = copy start
    _ = player.press(esc)
    player.hurry_to(person)
    for topic in start.app.inquiry.notebook.outline() {
      inquiry = player.app.inquiry
      if inquiry.daylight.is_dark() { break }
      if not inquiry.notebook.is_topic(inquiry.case.statements, person, topic) { continue }
      player.expect_true_answer(person, topic)
      _ = player.press(enter)
    }
  }
}

test "someone stays at their morning's work until the conversation is over" {
  var player = on_the_first_morning(42)
  _ = player.press(pace(4 * 60))
  player.visit(:cuthbert)
  expect player.press("").contains("Day 1 of 3, 10:34")
  screen = player.press("b{enter}")
  expect screen.contains("Day 1 of 3, 12:34")
  expect screen.contains("Cuthbert the smith is hitting something until it is a hinge.")

  field = village.post(:cuthbert, :afternoon)
  map_row = player.press(esc).lines()[1 + field.spot.y]
  expect field.place == "field" and map_row.char_list()[1 + field.spot.x] == 'C'
  player.visit(:cuthbert)
  expect player.press("").contains("Cuthbert the smith is straightening a plough that met a rock.")
}

type MinutesToNoon = Int where 2 <= it <= 120
type TalkMove = ask_next | buy_ale | leave_and_return

// Each conversation begins late in the morning, and ends with ale so that it runs past noon.
test "people are described at the work where they were found" (
  person: Person,
  time_left: MinutesToNoon,
  moves: List<TalkMove>,
) {
  var player = on_the_first_morning(42)
  route = routes.steps_to(player.app.inquiry, person)
  _ = player.press(
    pace(daylight.noon - time_left - daylight.dawn - route.size * Effort.step.minutes)
  )
  player.visit(person)
  var found_in = village.Shift.morning
  for move in moves.first_items(12) + [:ask_next, :buy_ale] {
    match move {
      :ask_next => _ = player.press("j{enter}")
      :buy_ale => _ = player.press("b")
      :leave_and_return => {
        player.leave_for(person)
        found_in = player.app.inquiry.daylight.shift()
      }
    }

    if player.app.screen is :exchange(_, _) { _ = player.press(enter) }
    if player.app.screen is :night { return }
    work = village.post(person, found_in).work
    expect player.press("").contains("{person.full_name()} is {work}.")
  }
}
