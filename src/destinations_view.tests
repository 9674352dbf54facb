// How "Where to?" opens and what it lists. Its choices are in travel.tests and bed.tests.
import ./cases { CaseNumber }
import ./keyboard {
  down, enter, esc, four_steps_west, go_to_cuthbert, home, left, sleep_until_morning, up,
}
import ./people { Person }
import ./player { Player, knowing_everyone, on_the_first_morning }

// From the map, opens the notebook and selects the row that has these words.
fn Player.look_up(edit self, words: Str) {
  _ = @press("n{home}")
  for _ in @app.inquiry.notebook.outline() {
    if @selection().contains(words) { return }
    _ = @press("j")
  }

  panic("that isn't in the notebook")
}

fn after_two_questions() -> Player {
  var player = on_the_first_morning()
  _ = player.press(go_to_cuthbert)
  player.ask_about_the_marrow()
  _ = player.ask(0)
  expect player.press(esc).contains("Day 1 of 3, 7:34")
  player
}

test "g opens the list, and Esc goes back to the map" {
  var player = on_the_first_morning()
  map = player.press("")
  list = player.press("g")
  expect map.contains("g go to") and list.contains("Where to?") and list.contains("Go to bed")
  expect player.press(esc) == map
}

test "strangers are listed only while they're in sight" {
  var player = on_the_first_morning()
  expect player.rows("g") == ["Go to bed"]
  expect player.rows("{esc}{left.repeat(4)}g")
    == ["Brother Bede garden 6:24", "Cuthbert forge 6:34", "Go to bed"]
  expect player.rows("{esc}ddddg") == ["Go to bed"]
}

test "the list opens at its first row, and the selection moves as in other lists" {
  var player = on_the_first_morning()
  (next, previous) = each((down, up), ("j", "k"), ("s", "w"))
  expect player.selection("{four_steps_west}g") == "Brother Bede garden 6:24"
  expect player.selection(previous) == "Brother Bede garden 6:24"
  expect player.selection(next) == "Cuthbert forge 6:34"
  expect player.selection(next.repeat(2)) == "Go to bed"
  expect player.selection(previous) == "Cuthbert forge 6:34"
  expect player.selection("{esc}g") == "Brother Bede garden 6:24"
}

test "a row gives the afternoon's place for someone who can't be caught before noon" (
  number: CaseNumber,
) {
  var player = knowing_everyone(number, 10, 40)
  rows = player.rows("g")
  expect rows.has("Ralph sheepfold 11:58") and rows.has("Maud church 12:00")
  expect player.rows("{esc}adg").has("Ralph ford 12:00")
}

test "the earliest arrival comes first, and then the alphabet" (number: CaseNumber) {
  var player = knowing_everyone(number, 11, 20)
  expect player.rows("g") == [
    "Brother Bede garden 11:44",
    "Edith pond 11:48",
    "Cuthbert forge 11:54",
    "Joan garden 12:00",
    "Maud church 12:00",
    "Brother Odo barn 12:00",
    "Thurstan forge 12:00",
    "Wat pond 12:00",
    "Gilbert bridge 12:04",
    "Agnes mill 12:18",
    "Ralph ford 12:18",
    "Hawise alehouse 12:24",
    "Go to bed",
  ]
}

test "those who can't be reached before dusk come last" (number: CaseNumber) {
  var player = knowing_everyone(number, 17, 40)
  too_far = [Person.agnes, :bede, :cuthbert, :gilbert, :hawise, :joan, :maud, :odo, :ralph, :wat]
  rows = player.rows("g")
  expect rows[..2] == ["Edith church 17:58", "Thurstan forge 17:58"]
  expect rows[2..] == too_far.map(person => "{person.called} not today") + ["Go to bed"]
}

test "a lead comes first in its group, but not before anyone who can be reached" {
  var player = knowing_everyone(9, 6, 0)
  player.hurry_to(:cuthbert)
  player.ask_about_the_marrow()
  expect player.rows("{esc}g")[..2] == ["Ralph sheepfold 8:56 a lead", "Cuthbert forge now"]
  _ = player.press("{esc}{sleep_until_morning}")
  player.idle_until(3, 17, 40)
  expect player.rows("g")[..4]
    == ["Edith church 17:58", "Thurstan forge 17:58", "Ralph not today a lead", "Agnes not today"]
}

test "g in the notebook is refused for a speaker who hasn't been found" {
  var player = after_two_questions()
  player.look_up("Brother Bede: the pig was seen eating")
  before = player.app.inquiry
  expect player.press("g").contains("You must find them first.")
  expect player.app.screen is :notebook and player.app.inquiry == before
  expect player.selection().contains("Brother Bede: the pig was seen eating")
}

test "g in the notebook opens the list with the speaker selected" {
  (words, row) = each(
    ("Cuthbert: Brother Bede is nearly blind", "Cuthbert forge now"),
    ("Ralph has something to say", "Ralph sheepfold 9:26 a lead"),
  )

  var player = after_two_questions()
  map = player.press("")
  player.look_up(words)
  expect player.press("").contains("g go to") and player.selection("g") == row
  expect player.rows() == ["Ralph sheepfold 9:26 a lead", "Cuthbert forge now", "Go to bed"]
  expect player.press(esc) == map
}

test "on the morning of the trial, g does nothing and isn't offered" (number: CaseNumber) {
  var player = on_the_first_morning(number)
  player.meet([:odo, :bede])
  expect player.press(sleep_until_morning.repeat(3)).contains("The morning of the trial")
  screen = player.press(each("", "n"))
  before = player.app
  expect not screen.contains(" g ") and player.press("g") == screen and player.app == before
}

test "the notebook's keys all fit beside the longest name" {
  var player = after_two_questions()
  player.session.resize(each((80, 24), (70, 20)))
  player.look_up("Cuthbert: Brother Bede is nearly blind")
  expect player.read(enter)
    .ends_with("enter dismiss Cuthbert g go to c choose witnesses escape close q quit")
}

test "every row can be reached and read, even at 70 by 20" {
  var player = knowing_everyone(9, 11, 20)
  rows = player.rows("g")
  player.session.resize(each((80, 24), (70, 20)))
  for row in rows {
    expect player.selection() == row
    _ = player.press("j")
  }
}
