import ./player { Player }

test "the title page introduces the client" {
  var player = Player(9)
  expect player.press("").contains("Petronilla, a sow of this parish")
}

test "quitting in the middle of a case has to be confirmed" {
  var player = Player(9)
  player.begin()
  expect player.press("q").contains("Abandon your client?")
  expect not player.press("n").contains("Abandon") and not player.session.has_quit()
  _ = player.press("qy")
  expect player.session.has_quit()
}

test "the charges are read before the first day, and all of the advice fits the screen" {
  var player = Player(9)
  screen = player.press("\r")
  expect screen.contains("on the cabbages:") and screen.contains("on the marrow:")
  expect player.press("?").contains("always clear her.")
  expect player.press("\r").contains("Day 1 of 3, 6:00")
}
