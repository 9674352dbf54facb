import ./player { Player }

// In case 9, Cuthbert answers the first charge, and restores what Ralph says about the third.
fn after_asking_cuthbert() -> Player {
  var player = Player(9)
  player.begin()
  player.visit(:cuthbert)
  _ = player.press("\r\x1b")
  player
}

test "summoning a witness changes the marks" {
  var player = after_asking_cuthbert()
  expect player.press("n").contains("✓ Brother Bede: the pig was seen eating")
  screen = player.press("j\r")
  expect screen.contains("✗ Brother Bede: the pig was seen eating")
    and screen.contains("✓ └ Cuthbert")
  expect screen.contains("Summoned: Cuthbert") and screen.contains("she would be convicted")
  expect player.press("\r").contains("Summoned: nobody")
}

test "a lead says where to look, and keeps its words back" {
  var player = after_asking_cuthbert()
  screen = player.press("\rb\x1bnjjjjj")
  expect screen.contains("Look for Ralph the shepherd at the sheepfold")
  expect not screen.contains(player.app.inquiry.case.statements[player.app.topic].script.gist)
  expect player.press("\r").contains("whom you haven't met")
}

test "reading takes no time" {
  var player = after_asking_cuthbert()
  before = player.app.inquiry.daylight
  expect player.press("njjk\rn").contains("pound") and player.app.inquiry.daylight == before
}
