import ./player { Player }

test "the title page introduces the client" {
  var player = Player(1)
  expect player.press("").contains("Petronilla, a sow of this parish")
}

test "quitting in the middle of a case has to be confirmed" {
  var player = Player(1)
  expect player.press("\rq").contains("Abandon your client?")
  expect not player.press("n").contains("Abandon") and not player.session.has_quit()
  _ = player.press("qy")
  expect player.session.has_quit()
}
