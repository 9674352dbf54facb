import ./cases
import ./court
import ./people
import ./player { Player }

// In case 9, Cuthbert and Maud answer the first charge, and Cuthbert has an accusation of his own.
fn with_cuthbert() -> Player {
  var player = Player(9)
  player.begin()
  player.visit(:cuthbert)
  player
}

test "walking into someone starts a conversation about the charges" {
  var player = Player(9)
  player.begin()
  screen = player.press("a".repeat(6) + "sss" + "a".repeat(3) + "s" + "a".repeat(6) + "w")
  expect screen.contains("Cuthbert the smith is hitting something")
  expect screen.count("worth asking") == 3
}

test "an answer is quoted, and then joins the list" {
  var player = with_cuthbert()
  reply = player.app.inquiry.case.statements[1].script
  expect player.press("\r").contains(reply.words.first_bytes(40))
  expect player.press("\r").contains("Cuthbert: {reply.gist}")
  expect player.press("\r").contains("You have asked that already.")
}

test "ale brings out a witness's own accusation" {
  var player = with_cuthbert()
  screen = player.press("b")
  expect screen.contains("An accusation about") and screen.contains("3 pennies")
  expect player.press("\rb").contains("with singing")
}

test "an answer that runs past dusk is still shown" {
  var player = Player(9)
  player.begin()
  expect player.press("da".repeat(150)).contains("16:00")
  player.visit(:cuthbert)
  expect player.press("b").contains("it all comes out")
  expect player.press("\r").contains("Night falls")
}

test "five statements, one for each tale in a case, fit on one screen" {
  for number in 1..=cases.case_count {
    statements = cases.deal(number).statements
    talker = people.villagers.first_where(person => court.said_by(statements, person).size == 5)
      else continue
    var player = Player(number)
    player.begin()
    player.visit(talker)
    expect player.press("b").count("”") == 5
    return
  }

  expect false
}
