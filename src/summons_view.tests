// The list of witnesses. The question that t puts is in begin_trial.tests.
import ./keyboard { choose_bed, enter, esc, go_to_cuthbert, sleep_until_morning }
import ./player { on_the_first_morning }

test "a witness's row counts what they have told, and their claims are under the list" {
  var player = on_the_first_morning()
  expect player.selection("{go_to_cuthbert}b{esc}cj")
    == "[ ] Cuthbert the smith 3 for her 1 against has told you all"
  claims = player.press("").lines().map(line => line.trim()).filter(line => line.starts_with("On "))
  expect claims.size == 4 and claims[0] == "On the cabbages: Brother Bede is nearly blind"
  expect claims[3] == "On the pears: the pig shook down the abbot's pears"
}

test "there's no fifth jug of ale, and no fourth witness" {
  var player = on_the_first_morning()
  player.buy_ale_for([:cuthbert, :hawise, :thurstan, :agnes])

  // Edith is too far away to reach before this dusk.
  _ = player.press(sleep_until_morning)
  player.hurry_to(:edith)
  before = player.app.inquiry
  expect player.read("b")
    .ends_with("Your purse is empty, and your client has no assets but herself.")
  expect player.app.inquiry == before and not before.daylight.is_dark()
  _ = player.press(esc)
  player.summon([:cuthbert, :hawise, :thurstan, :agnes])
  screen = player.read()
  expect screen.ends_with("The court will hear only three witnesses. Dismiss one first.")
  expect screen.contains("Summoned: Cuthbert, Hawise, Thurstan If nobody")
}

test "a doubled Enter on the third night dismisses a witness, who can be summoned again" {
  var player = on_the_first_morning()
  _ = player.press("{go_to_cuthbert}{esc}")
  player.summon([:cuthbert])
  expect player.press("{esc}{sleep_until_morning.repeat(2)}{choose_bed}y")
    .contains("Night falls on day 3")
  expect player.selection(enter).starts_with("[x] Cuthbert")
  expect player.press("").contains("The morning of the trial")
  expect player.selection(enter).starts_with("[ ] Cuthbert")
  expect player.press("t").contains("Nobody is summoned.")
  expect player.press("n{enter}").contains("Summoned: Cuthbert")
}
