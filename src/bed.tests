// Going to bed early, and the question that comes first.
import ./cases { CaseNumber }
import ./keyboard { choose_bed, end, enter, esc, every_key, sleep_until_morning }
import ./player { on_the_first_morning }
import ./village

// Every word on the screen, so that a test also shows what the question leaves unsaid.
fn question(stakes: Str) -> Text { "Go to bed? {stakes} y go to bed n go back escape go back" }

test "bed asks first, and y ends the day with nothing else lost" (number: CaseNumber) {
  var player = on_the_first_morning(number)
  _ = player.press("a")
  before = player.app.inquiry
  list = player.press("g{end}")
  asked = player.read(enter)
  expect asked == question("You would give up 11 hours and 58 minutes of daylight today.")
  expect player.read("{enter} gq") == asked
  expect player.press(each("n", esc)) == list and player.app.inquiry == before
  expect player.press("{enter}y").contains("Night falls on day 1")
  expect player.app.inquiry.daylight.time_of_day() == "18:00"
  expect player.press(enter).contains("Day 2 of 3, 6:00   4 pennies")
  expect player.app.inquiry.spot == village.lodging
}

test "going to bed keeps the pennies, the notebook and the witnesses" (number: CaseNumber) {
  var player = on_the_first_morning(number)
  player.buy_ale_for([:agnes])
  player.summon([:agnes])
  notebook = player.app.inquiry.notebook
  expect player.press("{esc}{sleep_until_morning}").contains("Day 2 of 3, 6:00   3 pennies")
  expect player.app.inquiry.notebook == notebook and player.app.inquiry.summoned == [:agnes]
}

test "no key but y, n and Esc does anything while bed is in question" {
  var player = on_the_first_morning()
  asked = player.press(choose_bed)
  before = player.app
  for key in every_key().filter(key => key != "y" and key != "n") {
    expect player.press(key) == asked and player.app == before and not player.session.has_quit()
  }
}

test "y does nothing in the list, even after saying no to bed" {
  var player = on_the_first_morning()
  list = player.press("g{end}")
  expect player.press(each("y", "{enter}ny", "{enter}{esc}y")) == list
}

test "only the third day's question says that the trial comes next" {
  var player = on_the_first_morning()
  player.session.resize(each((80, 24), (70, 20)))
  for warning in ["", "", " The trial comes next."] {
    expect player.read(choose_bed)
      == question("You would give up 12 hours of daylight today.{warning}")
    _ = player.press("y{enter}")
  }

  expect player.press("").contains("The morning of the trial")
}

test "the last minutes of a day can be given up too" {
  var player = on_the_first_morning()
  player.idle_until(2, 17, 58)
  expect player.read(choose_bed) == question("You would give up 2 minutes of daylight today.")
  expect player.press("y").contains("Night falls on day 2")
}

test "only Enter ends the night" {
  var player = on_the_first_morning()
  night = player.press("{choose_bed}y")
  expect player.read().contains("eats your second-best pen")
  for key in [" ", "a", "u", "g", esc] { expect player.press(key) == night }
  expect player.press(enter).contains("Day 2 of 3, 6:00")
}
