import ./cases { CaseNumber }
import ./keyboard { down, enter, esc, go_to_bede, go_to_cuthbert, left, pace, right }
import ./people { Person }
import ./player { Player, on_the_first_morning }
import ./village { Spot }

test "the title page introduces the client" {
  var player = Player(9)
  expect player.press("").contains("Petronilla, a sow of this parish")
}

test "the opening in README.md runs as shown" {
  var player = Player(9)
  expect player.press(enter).contains("the Abbey against Petronilla")
  expect player.press(enter).contains("You are the @.")
  expect player.read(left.repeat(4))
    .contains("In sight: Brother Bede the gardener, Cuthbert the smith.")
  expect player.press("g{down}{enter}").contains("Day 1 of 3, 6:34")
  expect player.selection().contains("the cabbages")
  expect player.read(enter).contains("Brother Bede cannot tell a pig from a pew")
  expect player.press("{esc}n").lines()[2..6] == [
    " ✓ Brother Bede: the pig was seen eating the cabbages             worth asking",
    "   └ Cuthbert: Brother Bede is nearly blind                       worth asking",
    " ✓ Brother Bede: the pig's tracks were in the leek bed            worth asking",
    " ✓ Brother Odo: the pig confessed to eating the marrow            worth asking",
  ]
}

test "quitting in the middle of a case has to be confirmed" {
  var player = on_the_first_morning()
  expect player.press("q").contains("Abandon your client?")
  expect not player.press("n").contains("Abandon") and not player.session.has_quit()
  _ = player.press("qy")
  expect player.session.has_quit()
}

test "the map's keys do nothing while quitting is in question, and Esc gives the map back" {
  var player = on_the_first_morning()
  map = player.press("{go_to_cuthbert}{esc}")
  asked = player.press("q")
  before = player.app
  expect asked.contains("Abandon your client?")
  for key in [right, "u", "g", enter] { expect player.press(key) == asked and player.app == before }
  expect player.press(esc) == map and map.contains("Day 1 of 3, 6:34")
  screen = player.read("u")
  expect screen.contains("Day 1 of 3, 6:08")
    and screen.ends_with("You think better of going to Cuthbert.")
  expect player.app.inquiry.spot == Spot { ..village.lodging, x: village.lodging.x - 4 }
}

test "the charges are read before the first day, and all of the advice fits the screen" {
  var player = Player(9)
  screen = player.press(enter)
  expect screen.contains("on the cabbages:") and screen.contains("on the marrow:")
  expect player.press("?").contains("always clear her.")
  expect player.read().contains("Press g to go straight to anyone on the map, or to bed.")
  expect player.read().contains("Press u to take back your last journey")
  expect player.press(enter).contains("Day 1 of 3, 6:00")
}

type Columns = Int where 1 <= it <= 120
type Rows = Int where 1 <= it <= 40

// A visit gets random keys past the long walks, and into the conversations. A journey
// begins with four steps, which bring someone into sight from the pound.
type Move = key(u8) | visit(Person) | journey | undo | pace | resize(Columns, Rows)

test "no keys or sizes break the game's rules" (number: CaseNumber, moves: List<Move>) {
  var player = on_the_first_morning(number)
  for move in moves.first_items(40) {
    before = player.app.inquiry
    match move {
      :key(choice) => {
        events = player.session.active_events()
        player.session.send_event(events[choice % events.size])
      }
      :visit(person) => if not player.app.is_confirming_quit { player.visit(person) }
      :journey => if player.app.screen is :village { _ = player.press(go_to_bede) }
      :undo => _ = player.press("u")
      :pace => if player.app.screen is :village { _ = player.press(pace(4 * 60)) }
      :resize(columns, rows) => player.session.resize((columns, rows))
    }

    _ = player.press("")
    if player.session.has_quit() or player.app.screen is :charges { return }

    after = player.app.inquiry
    if (after.daylight.day, after.daylight.minute) < (before.daylight.day, before.daylight.minute) {
      journey =
        before.undoable_journey() else panic("the clock went back with no journey to take back")
      expect after.daylight == journey.set_out and after.spot == journey.start
      expect after.notebook == before.notebook
        and player.app.notice == :took_back_journey(journey.person)
    }

    expect after.spot.is_open() and after.notebook.heard.has_all(before.notebook.heard)
    expect after.notebook.noted.has(player.app.topic)
    if after.notebook.heard != before.notebook.heard { expect after.daylight != before.daylight }
  }
}
