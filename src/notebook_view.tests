import ./player { Player }

// In case 1, Joan and Cuthbert answer the first charge.
fn after_asking_cuthbert() -> Player {
  var player = Player(1)
  player.begin()
  player.visit(:cuthbert)
  _ = player.press("\r\x1b")
  player
}

test "summoning a witness changes the marks" {
  var player = after_asking_cuthbert()
  expect player.press("n").contains("✓ Brother Odo: she broke through")
  screen = player.press("jj\r")
  expect screen.contains("✗ Brother Odo: she broke through") and screen.contains("✓ └ Cuthbert")
  expect screen.contains("Summoned: Cuthbert") and screen.contains("she would be convicted")
  expect player.press("\r").contains("Summoned: nobody")
}

test "a lead says where to look, and keeps its words back" {
  var player = after_asking_cuthbert()
  screen = player.press("nj")
  expect screen.contains("Look for Joan the laundress at the ford")
  expect not screen.contains(player.app.inquiry.case.statements[1].script.gist)
  expect player.press("\r").contains("whom you haven't met")
}

test "reading takes no time" {
  var player = after_asking_cuthbert()
  before = player.app.inquiry.daylight
  expect player.press("njjk\rn").contains("pound") and player.app.inquiry.daylight == before
}
