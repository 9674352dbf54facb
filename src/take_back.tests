// Taking back a journey with u, from the map or a list of claims.
import ./cases { CaseNumber }
import ./inquiry { Inquiry }
import ./keyboard {
  choose_bed, choose_row, enter, esc, four_steps_west, go_to_bede, go_to_cuthbert, right,
  sleep_until_morning,
}
import ./people { Person }
import ./player { Player, knowing_everyone, on_the_first_morning }
import ./routes
import ./village { Spot }

const no_journey = "There is no journey that you can still take back."

fn Player.is_offered_undo(edit self) -> Bool { @press("").contains("u undo") }

// Presses u, and expects to be on the map at this time and square, with no footprints.
fn Player.take_back(edit self, person: Person, time: Str, spot: Spot) {
  expect @is_offered_undo()
  screen = @read("u")
  expect @app.screen is :village and @app.inquiry.spot == spot and not screen.contains("•")
  expect screen.starts_with("{time} 4 pennies")
  expect screen.ends_with("You think better of going to {person.called}.")
}

// Presses u, and expects nothing to change but the line of keys.
fn Player.be_refused(edit self, reason: Str) {
  // x does nothing, but for clearing the last key's message.
  lines = @press("x").lines()
  before = @app
  expect not @is_offered_undo() and @read("u").ends_with(reason)
  expect @press("").lines()[..23] == lines[..23]
  expect @press("x").lines() == lines and @app == before
}

type Hour = Int where 6 <= it < 18

// A row is counted from the top of the list, and a witness among those who have been met.
type Deed = go(row: u8) | undo | step | ask | ale | summon(witness: u8) | bed

// Does one thing by its keys, and goes back to the map unless the three days are over.
fn Player.perform(edit self, deed: Deed) {
  inquiry = @app.inquiry
  match deed {
    :go(row) => {
      rows = @rows("g")
      _ = @press(choose_row(row % rows.size))
    }
    :undo => _ = @press("u")
    :step => _ = @press("d")
    :ask => if inquiry.neighbor() is not none { _ = @press("{enter}{enter}") }
    :ale => if inquiry.neighbor() is not none { _ = @press("{enter}b") }
    :summon(witness) => {
      known = inquiry.met.keys().filter(person => not person.is_monk)
      if not known.is_empty() { @summon([known[witness % known.size]]) }
    }
    :bed => _ = @press("{choose_bed}y")
  }

  while @app.screen is not :village and not @app.is_day_of_trial {
    _ = @press(if @app.screen is :night { enter } else { esc })
  }
}

test "u is refused before there has been a journey" (number: CaseNumber) {
  var player = on_the_first_morning(number)
  player.be_refused(no_journey)
  expect player.press("").contains("Day 1 of 3, 6:00")
    and player.app.inquiry.spot == village.lodging
}

test "u takes a journey back from the list of claims" (number: CaseNumber) {
  var player = knowing_everyone(number, 6, 0)
  map = player.press("")
  expect player.rows("g").has("Ralph sheepfold 7:18")
  expect player.journey_to(:ralph).contains("Day 2 of 3, 7:18")
  player.take_back(:ralph, "Day 2 of 3, 6:00", village.lodging)
  expect player.rows("g").has("Ralph sheepfold 7:18") and player.press(esc) == map
}

test "only the last journey is taken back, and only once" (number: CaseNumber) {
  var player = knowing_everyone(number, 6, 0)
  expect player.rows("g").has("Cuthbert forge 6:34")
  _ = player.journey_to(:cuthbert)
  expect player.rows("{esc}g").has("Edith pond 7:24")
  _ = player.journey_to(:edith)
  _ = player.press("{esc}n{esc}?{esc}g{esc}")
  player.take_back(:edith, "Day 2 of 3, 6:34", Spot { x: 22, y: 12 })
  player.be_refused(no_journey)
  expect player.press("").contains("C@") and player.press("").contains("Day 2 of 3, 6:34")
}

test "choosing someone who is beside me leaves the journey before it as the last" (
  number: CaseNumber,
) {
  var player = knowing_everyone(number, 6, 0)
  _ = player.press("g")
  _ = player.journey_to(:cuthbert)
  expect player.rows("{esc}g").has("Cuthbert forge now")
  _ = player.journey_to(:cuthbert)
  player.take_back(:cuthbert, "Day 2 of 3, 6:00", village.lodging)
}

test "a step by hand ends the chance to take a journey back" (number: CaseNumber) {
  var player = knowing_everyone(number, 6, 0)
  _ = player.press("g")
  _ = player.journey_to(:cuthbert)
  _ = player.press("{esc}{right}")
  player.be_refused(no_journey)
  expect player.press("").contains("Day 2 of 3, 6:36")
  expect player.app.inquiry.spot == Spot { x: 23, y: 12 }
}

test "taking back a journey past noon puts everyone at their morning work" (number: CaseNumber) {
  var player = knowing_everyone(number, 11, 20)
  map = player.press("")
  expect player.rows("g").has("Agnes mill 12:18")
  _ = player.journey_to(:agnes)
  expect not player.press(esc).contains("alehouse▐A")
  player.take_back(:agnes, "Day 2 of 3, 11:20", village.lodging)
  expect player.press("").contains("alehouse▐A") and player.press("x") == map
}

test "a journey that was all waiting can be taken back" (number: CaseNumber) {
  var player = knowing_everyone(number, 6, 0)
  church = village.post(:maud, :afternoon).spot
  steps = routes.route(village.lodging, church, :morning) else panic("the church can be reached")
  for direction in steps { player.app.walk(direction) }
  player.idle_until(2, 11, 42)
  spot = church.toward(:south).toward(:west)
  expect player.rows("g").has("Maud church 12:00")
  expect player.journey_to(:maud).contains("Day 2 of 3, 12:00") and player.app.inquiry.spot == spot
  player.take_back(:maud, "Day 2 of 3, 11:42", spot)
}

test "after taking back a journey at the end of the day, I can make another" (number: CaseNumber) {
  var player = knowing_everyone(number, 17, 40)
  for (person, place) in [(Person.edith, "church"), (:thurstan, "forge")] {
    expect player.rows("g").has("{person.called} {place} 17:58")
    expect player.journey_to(person).contains("Day 2 of 3, 17:58")
    player.take_back(person, "Day 2 of 3, 17:40", village.lodging)
  }
}

test "with u among them, the keys fit on one row at 80 by 24, and can be read at 70 by 20" {
  (keys, line) = each(
    ("", "enter ask (30 min)  b buy ale (1 penny, 2 hours)  u undo  escape leave  q quit"),
    (esc, "enter talk  g go to  u undo  n notebook  c choose witnesses  ? help  q quit"),
  )

  var player = on_the_first_morning()
  expect player.press("{go_to_bede}{keys}").lines()[23].trim() == line
  player.session.resize((70, 20))
  expect player.read().ends_with(line.words().list().join(" "))
}

test "word of a journey that was taken back lasts until the next key" {
  var player = on_the_first_morning()
  expect player.read("{go_to_bede}u").ends_with("You think better of going to Brother Bede.")
  expect player.read(each("x", "a", "n", "g", "u")).count("think better") == 0
}

test "u isn't offered and does nothing on other screens" {
  var player = on_the_first_morning()
  screen = player.press("{go_to_bede}{esc}" + each("n", "c", "?", "g", choose_bed, "ct", "q"))
  before = player.app
  expect not player.is_offered_undo() and player.press("u") == screen and player.app == before
}

test "a slip that follows a lead can be taken back, and Ralph is then still to be met" {
  var player = on_the_first_morning()
  _ = player.press(go_to_cuthbert)
  player.ask_about_the_marrow()
  rows = player.rows("{esc}g")
  expect player.press(enter).contains("Day 1 of 3, 8:56")
  player.take_back(:ralph, "Day 1 of 3, 7:04", Spot { x: 22, y: 12 })
  expect player.rows("g") == rows and player.press("{esc}c").count("not met") == 9
}

// These ask and stay, ask and leave, buy ale and stay, buy ale and leave, and go to bed.
test "u is refused after a question, a jug of ale or a night" {
  var player = on_the_first_morning()
  _ = player.press(
    go_to_cuthbert
      + each("{enter}{enter}", "{enter}{esc}", "b{enter}", "b{esc}", "{esc}{sleep_until_morning}")
  )
  player.be_refused(no_journey)
}

test "a question that a doubled Enter asked ends the chance too" {
  var player = on_the_first_morning()
  screen = player.read("{go_to_bede}{enter}")
  expect screen.contains(
    "You ask Brother Bede who disputes the claim that the pig was seen eating the cabbages."
  )
  expect screen.contains("Day 1 of 3, 6:54")
  _ = player.press(esc)
  player.be_refused(no_journey)
  expect player.press("").contains("Day 1 of 3, 6:54")
}

test "u is refused while the stranger whom the journey found is summoned" {
  var player = on_the_first_morning()
  _ = player.press("{go_to_cuthbert}{esc}")
  player.summon([:cuthbert])
  _ = player.press(esc)
  player.be_refused("That journey found you a witness. Dismiss them first.")
  player.summon([:cuthbert])
  _ = player.press(esc)
  player.take_back(:cuthbert, "Day 1 of 3, 6:08", Spot { x: 32, y: 9 })
}

// The model is a saved game, which a journey makes and any other use of the clock throws away.
test "u goes back to the game as it was before the last journey" (hour: Hour, deeds: List<Deed>) {
  var player = on_the_first_morning(), saved: Inquiry? = none
  player.idle_until(1, hour, 40)
  _ = player.press(four_steps_west)
  for deed in deeds.first_items(16) {
    before = player.app.inquiry
    is_open = saved is some(game) and before.summoned.all(person => game.met.has(person))
    expect player.press("x").contains("u undo") == is_open
    player.perform(deed)
    after = player.app.inquiry
    if deed is :undo and is_open {
      game = saved.take() else panic("it's open")
      expect (after.spot, after.daylight, after.met) == (game.spot, game.daylight, game.met)
      expect after.notebook == game.notebook and after.pennies == game.pennies
      expect after.summoned == before.summoned and after.footprints.is_empty()
    } else if deed is :undo {
      expect after == before and player.app.notice is some(:refused(_))
    } else if after.daylight != before.daylight {
      saved = if deed is :go(_) { before } else { none }
    }

    if player.app.is_day_of_trial { return }
  }
}
