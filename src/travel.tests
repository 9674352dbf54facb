// Making a journey from "Where to?".
import ./cases { CaseNumber }
import ./keyboard { down, enter, esc, four_steps_west, go_to_cuthbert }
import ./people { Person }
import ./player { knowing_everyone, on_the_first_morning }

type Hour = Int where 6 <= it < 18
type Call { person: Person, asks: Bool }

test "Enter goes to someone at once, and opens the conversation" {
  var player = on_the_first_morning()
  screen = player.read("{four_steps_west}g{down}" + each(enter, " "))
  expect screen.contains("Day 1 of 3, 6:34 4 pennies")
  expect screen.contains("Cuthbert the smith is hitting something")
  expect player.press(esc).contains("C@")
}

test "a lead can be followed, and nobody is met on the way" {
  var player = on_the_first_morning()
  _ = player.press(go_to_cuthbert)
  player.ask_about_the_marrow()
  expect player.rows("{esc}g") == ["Ralph sheepfold 8:56 a lead", "Cuthbert forge now", "Go to bed"]
  screen = player.journey_to(:cuthbert)
  expect screen.contains("Day 1 of 3, 7:04") and screen.contains("all that Cuthbert knows")
  expect player.selection("{esc}g{enter}").contains("Ralph has something to say ◄ ask this")
  expect player.press("").contains("Day 1 of 3, 8:56")
  expect player.press("{esc}c").count("not met") == 8
  expect player.app.inquiry.met == Set.of([Person.cuthbert, :ralph])
}

test "someone who is waited for is found at their afternoon work" (number: CaseNumber) {
  var player = knowing_everyone(number, 10, 40)
  _ = player.press("g")
  screen = player.journey_to(:maud)
  expect screen.contains("Day 2 of 3, 12:00") and screen.contains("is delivering candles")
}

test "a journey that would end at dusk is refused, and one just before it leaves a question" (
  number: CaseNumber,
) {
  var player = knowing_everyone(number, 17, 40)
  rows = player.rows("g")
  before = player.app.inquiry
  expect player.journey_to(:joan).contains("You couldn't get there before dusk.")
  expect player.rows() == rows and player.app.inquiry == before
  screen = player.journey_to(:edith)
  expect screen.contains("Day 2 of 3, 17:58") and screen.contains("all that Edith knows")
  expect player.read(enter).contains("You ask about")
  expect player.press(enter).contains("Night falls on day 2")
}

// A question may run past noon, and leave the advocate beside a post that's now empty.
test "each journey ends when and where its row said, and changes nothing else" (
  hour: Hour,
  calls: List<Call>,
) {
  var player = knowing_everyone(9, hour, 40)
  for call in calls.first_items(8) {
    rows = player.rows("g")
    before = player.app.inquiry
    screen = player.journey_to(call.person)
    after = player.app.inquiry
    row = rows.first_where(words => words.starts_with(call.person.called)) else panic("all are met")
    if row.contains("not today") {
      expect after == before and player.app.screen is :destinations
    } else {
      post = after.post_of(call.person)
      time = if after.daylight == before.daylight { "now" } else { after.daylight.time_of_day() }
      expect row.trim_suffix(" a lead") == "{call.person.called} {post.place} {time}"
      expect after.spot.is_beside(post.spot) and screen.contains(post.work)
      expect after.notebook == before.notebook and after.pennies == before.pennies
      if call.asks { _ = player.press(enter) }
    }

    _ = player.press(esc)
    if player.app.screen is :night { return }
  }
}
