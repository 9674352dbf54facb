// The question that comes before the trial.
import ./cases { CaseNumber }
import ./keyboard { begin_trial, down, enter, esc, every_key, skip_to_verdict }
import ./people { Person }
import ./player { on_the_first_morning }

// Every word on the screen, so that a test also shows what the question leaves unsaid.
fn question(stakes: Str) -> Text {
  "Begin the trial? {stakes} y begin the trial n go back escape go back"
}

const nobody = "Nobody is summoned. All three places are empty."
const only_agnes = "You have summoned Agnes. Two places are empty."

test "t asks first, and says what would be given up" {
  var player = on_the_first_morning()
  expect player.read("ct") == question("{nobody} You would give up 36 hours of daylight.")
}

test "n and Esc go back to the list, and no further" {
  var player = on_the_first_morning()
  list = player.press("c" + down)
  expect player.press("tn") == list and player.app.witness == :cuthbert
  expect player.press("t{esc}") == list
  screen = player.press(esc)
  expect screen.contains("Day 1 of 3, 6:00") and screen.contains("4 pennies")
}

test "a stray key neither answers the question nor reaches the list" {
  var player = on_the_first_morning()
  asked = player.press("ct")
  for key in ["t", enter, " ", "c", "q", down] { expect player.press(key) == asked }
  expect player.press("n").contains("Summoned: nobody") and player.app.witness == :agnes
}

test "no key but y, n and Esc does anything while the question is up" {
  var player = on_the_first_morning()
  player.meet([:agnes])
  asked = player.press("ct")
  before = player.app
  for key in every_key().filter(key => key != "y" and key != "n") {
    expect player.press(key) == asked and player.app == before and not player.session.has_quit()
  }
}

test "keys that are typed ahead can't get past the question" {
  var player = on_the_first_morning()
  expect player.press("ctt{enter} cq" + down).contains("Begin the trial?")
  expect not player.app.is_confirming_quit and player.app.witness == :agnes
}

test "y does nothing in the list, even after a question that was declined" {
  var player = on_the_first_morning()
  list = player.press("c")
  expect player.press(each("y", "tny", "t{esc}y")) == list
}

test "the daylight is the rest of today, and 12 hours for each later day" (number: CaseNumber) {
  var player = on_the_first_morning(number)
  player.meet([:agnes])
  player.summon([:agnes])
  _ = player.press(esc)
  for (day, hour, minute, unused) in [
    (1, 17, 58, "24 hours and 2 minutes"),
    (2, 6, 2, "23 hours and 58 minutes"),
    (3, 6, 0, "12 hours"),
    (3, 16, 58, "1 hour and 2 minutes"),
    (3, 17, 0, "1 hour"),
    (3, 17, 2, "58 minutes"),
    (3, 17, 58, "2 minutes"),
  ] {
    player.idle_until(day, hour, minute)
    expect player.read("ct") == question("{only_agnes} You would give up {unused} of daylight.")
    _ = player.press("n{esc}")
  }
}

test "on the morning of the trial, t still asks, and says nothing of daylight" (
  number: CaseNumber,
) {
  var player = on_the_first_morning(number)
  player.meet([:agnes])
  player.idle_until(3, 18, 0)
  expect player.read("t") == question(nobody)
  expect player.press(each("n", esc)).contains("The morning of the trial")
  expect player.press(enter).contains("Summoned: Agnes")
  expect player.press("{esc}c").contains("The morning of the trial")
  expect player.read("t") == question(only_agnes)
}

test "ale that ran past the last dusk leaves no daylight to speak of" {
  var player = on_the_first_morning()
  player.idle_until(3, 15, 0)
  player.hurry_to(:agnes)
  _ = player.press("{enter}b".repeat(2) + "{esc}{enter}")
  expect player.app.is_day_of_trial and player.app.inquiry.daylight.minute > 18 * 60
  expect player.read("t") == question(nobody)
}

test "all of the question can be read, with any number of witnesses, even at 70 by 20" {
  (count, bench) = each(
    (0, nobody),
    (1, "You have summoned Thurstan. Two places are empty."),
    (2, "You have summoned Thurstan, then Cuthbert. One place is empty."),
    (3, "You have summoned Thurstan, then Cuthbert, then Gilbert."),
  )

  longest_names = [Person.thurstan, :cuthbert, :gilbert]
  var player = on_the_first_morning()
  player.meet(longest_names)
  player.idle_until(2, 6, 2)
  player.summon(longest_names[..count])
  player.session.resize(each((80, 24), (70, 20)))
  expect player.read("t")
    == question("{bench} You would give up 23 hours and 58 minutes of daylight.")
}

test "being asked and saying no changes nothing" (number: CaseNumber, person: Person) {
  var player = on_the_first_morning(number)
  player.buy_ale_for([person])
  player.summon(if person.is_monk { [] } else { [person] })
  list = player.press("")
  before = player.app
  expect player.press(each("tn", "t{esc}")) == list and player.app == before
}

test "after a retry, the list opens with no question up, and t asks again" {
  var player = on_the_first_morning()
  list = player.press("c")
  expect player.press(begin_trial + skip_to_verdict).contains("G U I L T Y")
  expect player.press("r{enter}c") == list
  expect player.press("t").contains("Begin the trial?")
}
