import ./player { Player }

fn outside(size: (Int, Int) = (80, 24)) -> Player {
  var player = Player(1, size)
  player.begin()
  player
}

test "arrows, WASD and HJKL all walk, and the clock follows" {
  var player = outside()
  expect player.press("\x1b[A\x1b[Dah").contains("Day 1 of 3, 6:08")
  expect player.app.inquiry.spot == Spot { x: 33, y: 8 }
}

test "people appear only when they're near" {
  var player = outside()
  expect not player.press("w").contains("A")
  screen = player.press("a".repeat(20))
  expect screen.contains("alehouse▐A") and screen.contains("Agnes the alewife")
}

test "the map scrolls on a small terminal" {
  var player = outside((40, 12))
  screen = player.press("w" + "d".repeat(40))
  expect screen.contains("@") and not screen.contains("pound")
  expect screen.contains("Day 1 of 3, 7:22   4 pennies")
}

test "dusk ends the day, however long a key is held" {
  var player = outside()
  expect player.press("ad".repeat(200)).contains("Night falls on day 1")
  expect player.press("\r").contains("Day 2 of 3, 6:00")
}
