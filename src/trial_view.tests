import ./cases
import ./player { Player }

// Meets these people, summons them without asking them anything, and begins the trial.
fn in_court(witnesses: [Person]) -> Player {
  var player = Player(9)
  player.begin()
  for person in witnesses {
    player.visit(person)
    _ = player.press("\x1b")
  }

  player.summon(witnesses)
  _ = player.press("t")
  player
}

test "with no witnesses, the judge convicts her" {
  var player = in_court([])
  expect player.press("").contains("Brother Odo the cellarer is sworn")
  expect player.press("\r\r").contains("The judge considers the cabbages")
  expect player.press("\r").contains("The accusation stands.")
  expect player.press("\x1b[D").contains("I come to the cabbages")
  expect player.press(" ".repeat(50)).contains("G U I L T Y")
}

test "a witness says what you never asked about" {
  var player = in_court([:cuthbert])
  expect player.press("\r\r").contains("An accusation about the pears: (news to you!)")
  expect player.press(" ".repeat(50)).contains("✓ Cuthbert: the pig shook down the abbot's pears")
}

test "the right witnesses clear her, in either order" {
  solution = cases.deal(9).solution
  var player = in_court(each(solution, solution.reversed()))
  expect player.press(" ".repeat(50)).contains("I N N O C E N T")
}

test "after the third night, there's no way back to the village" {
  var player = Player(9)
  player.begin()
  for _ in 0..3 { _ = player.press("ad".repeat(180) + "\r") }
  expect player.press("\x1b").contains("The morning of the trial")
  expect player.press("n").contains("Notebook")
  expect player.press("\x1b").contains("The morning of the trial")
}

test "after the verdict, a solution can be seen and the case tried again" {
  var player = in_court([:cuthbert])
  expect not player.press("vrn").contains("You might have called")
  screen = player.press(" ".repeat(50) + "v")
  expect screen.contains("You might have called") and screen.contains("✗ Brother Odo")
  expect player.press("r").contains("Case 9:") and player.app.inquiry.met.is_empty()
}

test "the case after the last is the first" {
  var player = Player(cases.case_count)
  player.begin()
  expect player.press("ct" + " ".repeat(50) + "n").contains("Case 1:")
}
