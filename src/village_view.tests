import ./cases { CaseNumber }
import ./court
import ./keyboard {
  down, end, enter, esc, go_to_cuthbert, left, pace, right, sleep_until_morning, up,
}
import ./player { Player, on_the_first_morning }
import ./routes

// Types the keys, and returns the first line of the words under the map.
fn Player.caption(edit self, keys: Str = "") -> Text {
  lines = @press(keys).lines()
  lines[1 + village.height..].first_where(line => not line.is_blank())?.trim()
    else panic("it's missing")
}

test "arrows, WASD and HJKL all walk, and the clock follows" {
  var player = on_the_first_morning(1)
  expect player.press("{up}{left}ah").contains("Day 1 of 3, 6:08")
  expect player.app.inquiry.spot == Spot { x: 33, y: 8 }
}

test "each walking key goes its own way" {
  (keys, dx, dy) = each(
    ([up, "w", "k"], 0, -1),
    ([down, "s", "j"], 0, 1),
    ([left, "a", "h"], -1, 0),
    ([right, "d", "l"], 1, 0),
  )

  for key in keys {
    var player = on_the_first_morning(1)

    // This starts from the crossroads, where every way is open.
    _ = player.press("w" + "a".repeat(8) + key)
    expect player.app.inquiry.spot == Spot { x: 28 + dx, y: 8 + dy }
  }
}

fn has_lead(inquiry: Inquiry, person: Person) -> Bool {
  court.said_by(inquiry.case.statements, person)
    .any(id => inquiry.notebook.noted.has(id) and not inquiry.notebook.heard.has(id))
}

test "the map shows those who are near, have been met or have a lead" (
  number: CaseNumber,
  first: Person,
  second: Person,
) {
  var player = on_the_first_morning(number)
  player.buy_ale_for([first])
  player.hurry_to(second)
  rows = player.press(esc).lines()
  inquiry = player.app.inquiry
  for person in Person.all {
    there = inquiry.post_of(person).spot
    (dx, dy) = (there.x - inquiry.spot.x, there.y - inquiry.spot.y)
    if (dx, dy) == (0, 0) { continue }
    is_near = dx * dx + 4 * dy * dy <= 14 * 14
    is_shown = rows[1 + there.y].char_list().get(1 + there.x) == person.initial.char_list()[0]
    expect is_shown == (is_near or person == first or person == second or has_lead(inquiry, person))
  }
}

// Ale fills the notebook with leads. The caption is then read at each step of a long walk.
test "the caption names every lead, and where they are now" (
  number: CaseNumber,
  drinkers: [Person; 3],
  goal: Person,
) {
  set_time_limit(120s)
  var player = on_the_first_morning(number)
  player.buy_ale_for(drinkers)
  for direction in routes.steps_to(player.app.inquiry, goal).first_items(20) {
    player.app.walk(direction)
    inquiry = player.app.inquiry
    if player.app.screen is not :village { return }

    // In these places, the caption is about the neighbor or the pig.
    if inquiry.neighbor() is not none or inquiry.spot == village.lodging { continue }
    screen = player.read()
    for person in Person.all {
      entry = "{person.called} ({inquiry.post_of(person).place})"
      expect screen.contains(entry) == has_lead(inquiry, person)
    }
  }
}

test "no lead is cut off when there are many people in sight" {
  var player = on_the_first_morning()
  player.visit(:agnes)
  screen = player.read("b{esc}s")
  expect screen.contains("Cuthbert the smith, Hawise the baker. Leads: Brother Odo (abbey), ")
  expect screen.contains("Maud (orchard)")
}

test "the caption says who I am just where a day begins" {
  var player = on_the_first_morning()
  expect player.caption().starts_with("You are the @.")
  expect player.caption(left) == "In sight: Brother Bede the gardener."
  expect player.caption(right).starts_with("You are the @.")
  expect player.caption(sleep_until_morning).starts_with("You are the @.")
  expect player.press("").contains("Day 2 of 3, 6:00")
}

test "a wall is blank around its name" {
  var player = on_the_first_morning()
  map = player.press("")
  expect map.contains("▌    abbey     ▐") and not map.contains("▒")
}

test "people appear only when they're near" {
  var player = on_the_first_morning(1)
  expect not player.press("w").contains("A")
  screen = player.press("a".repeat(20))
  expect screen.contains("alehouse▐A") and screen.contains("Agnes the alewife")
}

test "the map scrolls on a small terminal" {
  var player = on_the_first_morning(1, (40, 12))
  screen = player.press("w" + "d".repeat(40))
  expect screen.contains("@") and not screen.contains("pound")
  expect screen.contains("Day 1 of 3, 7:22   4 pennies")
}

test "dusk ends the day, however long a key is held" {
  var player = on_the_first_morning(1)
  expect player.press(pace(14 * 60)).contains("Night falls on day 1")
  expect player.press(enter).contains("Day 2 of 3, 6:00")
}

// The squares that have this mark, on a screen with room for the whole map.
fn marked(screen: Str, mark: Char) -> Set<Spot> {
  var found = Set<Spot>()
  for y, row in screen.lines()[1..=village.height] {
    for x, glyph in row.char_list() {
      if glyph == mark { found.add(Spot { x: x - 1, y }) }
    }
  }

  found
}

fn after_a_journey_to_cuthbert() -> Player {
  var player = on_the_first_morning()
  _ = player.press("{go_to_cuthbert}{esc}")
  player
}

test "footprints lead back to where a journey set out" {
  var player = after_a_journey_to_cuthbert()
  screen = player.press("")
  var prints = marked(screen, '•'), here = Spot { x: 22, y: 12 }
  expect marked(screen, '@') == Set.of([here]) and prints.size == 13
  for _ in 0..13 {
    here = Direction.all.map(way => here.toward(way)).first_where(next => prints.has(next))
      else panic("the trail is broken")
    _ = prints.swap_remove(here)
  }

  expect here == Spot { x: 32, y: 9 }
}

test "a step or a night's sleep clears the footprints" {
  var player = after_a_journey_to_cuthbert()
  screen = player.press(each("s", sleep_until_morning))
  expect screen.contains("@") and not screen.contains("•")
}

// These walk into the forge's wall, walk into Cuthbert, go to him from beside him, and read.
test "footprints last until the advocate moves" {
  var player = after_a_journey_to_cuthbert()
  prints = marked(player.press(""), '•')
  expect marked(player.press(each("w", "a{enter}{esc}", "g{enter}{esc}", "n{esc}")), '•') == prints
}

// Cuthbert's answer to the last charge gives a lead to Ralph, who is then first in the list.
test "a second journey leaves only its own footprints" {
  var player = after_a_journey_to_cuthbert()
  prints = marked(player.press("a{end}{enter}{esc}g{enter}{esc}"), '•')
  expect player.app.inquiry.neighbor() == :ralph
  expect prints.has(Spot { x: 22, y: 12 }) and prints.size == 56
}

test "footprints don't cover someone who comes to work on them" {
  var player = on_the_first_morning()
  player.idle_until(1, 10, 0)
  _ = player.press("a".repeat(10) + "s")
  post = village.post(:thurstan, :afternoon).spot
  expect player.app.inquiry.spot == post
  screen = player.press("g{enter}b{esc}")
  expect player.app.inquiry.footprints.has(post) and marked(screen, 'T') == Set.of([post])
}
