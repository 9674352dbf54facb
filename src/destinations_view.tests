import ./cases { CaseNumber }
import ./inquiry { Inquiry }
import ./keyboard {
  choose_bed, choose_row, down, end, enter, esc, every_key, four_steps_west, go_to_bede,
  go_to_cuthbert, home, left, right, sleep_until_morning, up,
}
import ./people { Person }
import ./player { Player, on_the_first_morning }
import ./routes
import ./village { Spot }

// Every word on the screen, so that a test also shows what the question leaves unsaid.
fn question(stakes: Str) -> Text { "Go to bed? {stakes} y go to bed n go back escape go back" }

// Types the keys, and returns the words in each row of the list.
fn Player.rows(edit self, keys: Str = "") -> List<Text> {
  lines = @press(keys).lines().map(line => line.words().list().join(" "))
  heading = lines.find("Where to?") else panic("the list isn't up")
  last = lines.find("Go to bed") else panic("bed is always listed")
  copy lines[heading + 2..=last]
}

// On the second day, at the start, with all twelve met and no leads.
fn knowing_everyone(number: CaseNumber, hour: Int, minute: Int) -> Player {
  var player = on_the_first_morning(number)
  player.meet([:bede, :odo, :agnes, :hawise, :thurstan, :cuthbert])
  player.meet([:edith, :joan, :maud, :ralph, :gilbert, :wat])
  _ = player.press(sleep_until_morning)
  player.idle_until(2, hour, minute)
  expect player.app.inquiry.met.size == 12 and player.app.inquiry.spot == village.lodging
  player
}

test "strangers are listed only while they're in sight" {
  var player = on_the_first_morning()
  expect player.rows("g") == ["Go to bed"]
  expect player.rows("{esc}{left.repeat(4)}g")
    == ["Brother Bede garden 6:24", "Cuthbert forge 6:34", "Go to bed"]
  expect player.rows("{esc}ddddg") == ["Go to bed"]
}

test "the list opens at its first row, and the selection moves as in other lists" {
  var player = on_the_first_morning()
  (next, previous) = each((down, up), ("j", "k"), ("s", "w"))
  expect player.selection("{four_steps_west}g") == "Brother Bede garden 6:24"
  expect player.selection(previous) == "Brother Bede garden 6:24"
  expect player.selection(next) == "Cuthbert forge 6:34"
  expect player.selection(next.repeat(2)) == "Go to bed"
  expect player.selection(previous) == "Cuthbert forge 6:34"
  expect player.selection("{esc}g") == "Brother Bede garden 6:24"
}

test "a row gives the afternoon's place for someone who can't be caught before noon" (
  number: CaseNumber,
) {
  var player = knowing_everyone(number, 10, 40)
  rows = player.rows("g")
  expect rows.has("Ralph sheepfold 11:58") and rows.has("Maud church 12:00")
  expect player.rows("{esc}adg").has("Ralph ford 12:00")
}

test "the earliest arrival comes first, and then the alphabet" (number: CaseNumber) {
  var player = knowing_everyone(number, 11, 20)
  expect player.rows("g") == [
    "Brother Bede garden 11:44",
    "Edith pond 11:48",
    "Cuthbert forge 11:54",
    "Joan garden 12:00",
    "Maud church 12:00",
    "Brother Odo barn 12:00",
    "Thurstan forge 12:00",
    "Wat pond 12:00",
    "Gilbert bridge 12:04",
    "Agnes mill 12:18",
    "Ralph ford 12:18",
    "Hawise alehouse 12:24",
    "Go to bed",
  ]
}

test "those who can't be reached before dusk come last" (number: CaseNumber) {
  var player = knowing_everyone(number, 17, 40)
  too_far = [Person.agnes, :bede, :cuthbert, :gilbert, :hawise, :joan, :maud, :odo, :ralph, :wat]
  rows = player.rows("g")
  expect rows[..2] == ["Edith church 17:58", "Thurstan forge 17:58"]
  expect rows[2..] == too_far.map(person => "{person.called} not today") + ["Go to bed"]
}

// In case 9, Cuthbert's answer about the marrow gives a lead to Ralph.
fn Player.ask_about_the_marrow(edit self) {
  statements = @app.inquiry.case.statements
  charge = statements.find_where(each => each.is_accusation and each.script.subject == "the marrow")
  _ = @ask(charge else panic("that's one of the charges"))
  _ = @press(enter)
}

test "a lead comes first in its group, but not before anyone who can be reached" {
  var player = knowing_everyone(9, 6, 0)
  player.hurry_to(:cuthbert)
  player.ask_about_the_marrow()
  expect player.rows("{esc}g")[..2] == ["Ralph sheepfold 8:56 a lead", "Cuthbert forge now"]
  _ = player.press("{esc}{sleep_until_morning}")
  player.idle_until(3, 17, 40)
  expect player.rows("g")[..4]
    == ["Edith church 17:58", "Thurstan forge 17:58", "Ralph not today a lead", "Agnes not today"]
}

// From the list, selects this person's row and presses Enter.
fn Player.journey_to(edit self, person: Person) -> Text {
  row = @rows().find_where(words => words.starts_with(person.called)) else panic("not listed")
  @read(choose_row(row))
}

test "Enter goes to someone at once, and opens the conversation" {
  var player = on_the_first_morning()
  screen = player.read("{four_steps_west}g{down}" + each(enter, " "))
  expect screen.contains("Day 1 of 3, 6:34 4 pennies")
  expect screen.contains("Cuthbert the smith is hitting something")
  expect player.press(esc).contains("C@")
}

test "a lead can be followed, and nobody is met on the way" {
  var player = on_the_first_morning()
  _ = player.press(go_to_cuthbert)
  player.ask_about_the_marrow()
  expect player.rows("{esc}g") == ["Ralph sheepfold 8:56 a lead", "Cuthbert forge now", "Go to bed"]
  screen = player.journey_to(:cuthbert)
  expect screen.contains("Day 1 of 3, 7:04") and screen.contains("all that Cuthbert knows")
  expect player.selection("{esc}g{enter}").contains("Ralph has something to say ◄ ask this")
  expect player.press("").contains("Day 1 of 3, 8:56")
  expect player.press("{esc}c").count("not met") == 8
  expect player.app.inquiry.met == Set.of([Person.cuthbert, :ralph])
}

test "someone who is waited for is found at their afternoon work" (number: CaseNumber) {
  var player = knowing_everyone(number, 10, 40)
  _ = player.press("g")
  screen = player.journey_to(:maud)
  expect screen.contains("Day 2 of 3, 12:00") and screen.contains("is delivering candles")
}

test "a journey that would end at dusk is refused, and one just before it leaves a question" (
  number: CaseNumber,
) {
  var player = knowing_everyone(number, 17, 40)
  rows = player.rows("g")
  before = player.app.inquiry
  expect player.journey_to(:joan).contains("You couldn't get there before dusk.")
  expect player.rows() == rows and player.app.inquiry == before
  screen = player.journey_to(:edith)
  expect screen.contains("Day 2 of 3, 17:58") and screen.contains("all that Edith knows")
  expect player.read(enter).contains("You ask about")
  expect player.press(enter).contains("Night falls on day 2")
}

// From the map, opens the notebook and selects the row that has these words.
fn Player.look_up(edit self, words: Str) {
  _ = @press("n{home}")
  for _ in @app.inquiry.notebook.outline() {
    if @selection().contains(words) { return }
    _ = @press("j")
  }

  panic("that isn't in the notebook")
}

fn after_two_questions() -> Player {
  var player = on_the_first_morning()
  _ = player.press(go_to_cuthbert)
  player.ask_about_the_marrow()
  _ = player.ask(0)
  expect player.press(esc).contains("Day 1 of 3, 7:34")
  player
}

test "g in the notebook is refused for a speaker who hasn't been found" {
  var player = after_two_questions()
  player.look_up("Brother Bede: the pig was seen eating")
  before = player.app.inquiry
  expect player.press("g").contains("You must find them first.")
  expect player.app.screen is :notebook and player.app.inquiry == before
  expect player.selection().contains("Brother Bede: the pig was seen eating")
}

test "g in the notebook opens the list with the speaker selected" {
  (words, row) = each(
    ("Cuthbert: Brother Bede is nearly blind", "Cuthbert forge now"),
    ("Ralph has something to say", "Ralph sheepfold 9:26 a lead"),
  )

  var player = after_two_questions()
  map = player.press("")
  player.look_up(words)
  expect player.press("").contains("g go to") and player.selection("g") == row
  expect player.rows() == ["Ralph sheepfold 9:26 a lead", "Cuthbert forge now", "Go to bed"]
  expect player.press(esc) == map
}

test "on the morning of the trial, g does nothing and isn't offered" (number: CaseNumber) {
  var player = on_the_first_morning(number)
  player.meet([:odo, :bede])
  expect player.press(sleep_until_morning.repeat(3)).contains("The morning of the trial")
  screen = player.press(each("", "n"))
  before = player.app
  expect not screen.contains(" g ") and player.press("g") == screen and player.app == before
}

test "the notebook's keys all fit beside the longest name" {
  var player = after_two_questions()
  player.session.resize(each((80, 24), (70, 20)))
  player.look_up("Cuthbert: Brother Bede is nearly blind")
  expect player.read(enter)
    .ends_with("enter dismiss Cuthbert g go to c choose witnesses escape close q quit")
}

type Hour = Int where 6 <= it < 18
type Call { person: Person, asks: Bool }

// A question may run past noon, and leave the advocate beside a post that's now empty.
test "each journey ends when and where its row said, and changes nothing else" (
  hour: Hour,
  calls: List<Call>,
) {
  var player = knowing_everyone(9, hour, 40)
  for call in calls.first_items(8) {
    rows = player.rows("g")
    before = player.app.inquiry
    screen = player.journey_to(call.person)
    after = player.app.inquiry
    row = rows.first_where(words => words.starts_with(call.person.called)) else panic("all are met")
    if row.contains("not today") {
      expect after == before and player.app.screen is :destinations
    } else {
      post = after.post_of(call.person)
      time = if after.daylight == before.daylight { "now" } else { after.daylight.time_of_day() }
      expect row.trim_suffix(" a lead") == "{call.person.called} {post.place} {time}"
      expect after.spot.is_beside(post.spot) and screen.contains(post.work)
      expect after.notebook == before.notebook and after.pennies == before.pennies
      if call.asks { _ = player.press(enter) }
    }

    _ = player.press(esc)
    if player.app.screen is :night { return }
  }
}

test "every row can be reached and read, even at 70 by 20" {
  var player = knowing_everyone(9, 11, 20)
  rows = player.rows("g")
  player.session.resize(each((80, 24), (70, 20)))
  for row in rows {
    expect player.selection() == row
    _ = player.press("j")
  }
}

test "g opens the list, and Esc goes back to the map" {
  var player = on_the_first_morning()
  map = player.press("")
  list = player.press("g")
  expect map.contains("g go to") and list.contains("Where to?") and list.contains("Go to bed")
  expect player.press(esc) == map
}

test "bed asks first, and y ends the day with nothing else lost" (number: CaseNumber) {
  var player = on_the_first_morning(number)
  _ = player.press("a")
  before = player.app.inquiry
  list = player.press("g{end}")
  asked = player.read(enter)
  expect asked == question("You would give up 11 hours and 58 minutes of daylight today.")
  expect player.read("{enter} gq") == asked
  expect player.press(each("n", esc)) == list and player.app.inquiry == before
  expect player.press("{enter}y").contains("Night falls on day 1")
  expect player.app.inquiry.daylight.time_of_day() == "18:00"
  expect player.press(enter).contains("Day 2 of 3, 6:00   4 pennies")
  expect player.app.inquiry.spot == village.lodging
}

test "going to bed keeps the pennies, the notebook and the witnesses" (number: CaseNumber) {
  var player = on_the_first_morning(number)
  player.buy_ale_for([:agnes])
  player.summon([:agnes])
  notebook = player.app.inquiry.notebook
  expect player.press("{esc}{sleep_until_morning}").contains("Day 2 of 3, 6:00   3 pennies")
  expect player.app.inquiry.notebook == notebook and player.app.inquiry.summoned == [:agnes]
}

test "no key but y, n and Esc does anything while bed is in question" {
  var player = on_the_first_morning()
  asked = player.press(choose_bed)
  before = player.app
  for key in every_key().filter(key => key != "y" and key != "n") {
    expect player.press(key) == asked and player.app == before and not player.session.has_quit()
  }
}

test "y does nothing in the list, even after saying no to bed" {
  var player = on_the_first_morning()
  list = player.press("g{end}")
  expect player.press(each("y", "{enter}ny", "{enter}{esc}y")) == list
}

test "only the third day's question says that the trial comes next" {
  var player = on_the_first_morning()
  player.session.resize(each((80, 24), (70, 20)))
  for warning in ["", "", " The trial comes next."] {
    expect player.read(choose_bed)
      == question("You would give up 12 hours of daylight today.{warning}")
    _ = player.press("y{enter}")
  }

  expect player.press("").contains("The morning of the trial")
}

test "the last minutes of a day can be given up too" {
  var player = on_the_first_morning()
  player.idle_until(2, 17, 58)
  expect player.read(choose_bed) == question("You would give up 2 minutes of daylight today.")
  expect player.press("y").contains("Night falls on day 2")
}

const no_journey = "There is no journey that you can still take back."

fn Player.is_offered_undo(edit self) -> Bool { @press("").contains("u undo") }

// Presses u, and expects to be on the map at this time and square, with no footprints.
fn Player.take_back(edit self, person: Person, time: Str, spot: Spot) {
  expect @is_offered_undo()
  screen = @read("u")
  expect @app.screen is :village and @app.inquiry.spot == spot and not screen.contains("•")
  expect screen.starts_with("{time} 4 pennies")
  expect screen.ends_with("You think better of going to {person.called}.")
}

// Presses u, and expects nothing to change but the line of keys.
fn Player.be_refused(edit self, reason: Str) {
  // x does nothing, but for clearing the last key's message.
  lines = @press("x").lines()
  before = @app
  expect not @is_offered_undo() and @read("u").ends_with(reason)
  expect @press("").lines()[..23] == lines[..23]
  expect @press("x").lines() == lines and @app == before
}

test "u is refused before there has been a journey" (number: CaseNumber) {
  var player = on_the_first_morning(number)
  player.be_refused(no_journey)
  expect player.press("").contains("Day 1 of 3, 6:00")
    and player.app.inquiry.spot == village.lodging
}

test "u takes a journey back from the list of claims" (number: CaseNumber) {
  var player = knowing_everyone(number, 6, 0)
  map = player.press("")
  expect player.rows("g").has("Ralph sheepfold 7:18")
  expect player.journey_to(:ralph).contains("Day 2 of 3, 7:18")
  player.take_back(:ralph, "Day 2 of 3, 6:00", village.lodging)
  expect player.rows("g").has("Ralph sheepfold 7:18") and player.press(esc) == map
}

test "only the last journey is taken back, and only once" (number: CaseNumber) {
  var player = knowing_everyone(number, 6, 0)
  expect player.rows("g").has("Cuthbert forge 6:34")
  _ = player.journey_to(:cuthbert)
  expect player.rows("{esc}g").has("Edith pond 7:24")
  _ = player.journey_to(:edith)
  _ = player.press("{esc}n{esc}?{esc}g{esc}")
  player.take_back(:edith, "Day 2 of 3, 6:34", Spot { x: 22, y: 12 })
  player.be_refused(no_journey)
  expect player.press("").contains("C@") and player.press("").contains("Day 2 of 3, 6:34")
}

test "choosing someone who is beside me leaves the journey before it as the last" (
  number: CaseNumber,
) {
  var player = knowing_everyone(number, 6, 0)
  _ = player.press("g")
  _ = player.journey_to(:cuthbert)
  expect player.rows("{esc}g").has("Cuthbert forge now")
  _ = player.journey_to(:cuthbert)
  player.take_back(:cuthbert, "Day 2 of 3, 6:00", village.lodging)
}

test "a step by hand ends the chance to take a journey back" (number: CaseNumber) {
  var player = knowing_everyone(number, 6, 0)
  _ = player.press("g")
  _ = player.journey_to(:cuthbert)
  _ = player.press("{esc}{right}")
  player.be_refused(no_journey)
  expect player.press("").contains("Day 2 of 3, 6:36")
  expect player.app.inquiry.spot == Spot { x: 23, y: 12 }
}

test "taking back a journey past noon puts everyone at their morning work" (number: CaseNumber) {
  var player = knowing_everyone(number, 11, 20)
  map = player.press("")
  expect player.rows("g").has("Agnes mill 12:18")
  _ = player.journey_to(:agnes)
  expect not player.press(esc).contains("alehouse▐A")
  player.take_back(:agnes, "Day 2 of 3, 11:20", village.lodging)
  expect player.press("").contains("alehouse▐A") and player.press("x") == map
}

test "a journey that was all waiting can be taken back" (number: CaseNumber) {
  var player = knowing_everyone(number, 6, 0)
  church = village.post(:maud, :afternoon).spot
  steps = routes.route(village.lodging, church, :morning) else panic("the church can be reached")
  for direction in steps { player.app.walk(direction) }
  player.idle_until(2, 11, 42)
  spot = church.toward(:south).toward(:west)
  expect player.rows("g").has("Maud church 12:00")
  expect player.journey_to(:maud).contains("Day 2 of 3, 12:00") and player.app.inquiry.spot == spot
  player.take_back(:maud, "Day 2 of 3, 11:42", spot)
}

test "after taking back a journey at the end of the day, I can make another" (number: CaseNumber) {
  var player = knowing_everyone(number, 17, 40)
  for (person, place) in [(Person.edith, "church"), (:thurstan, "forge")] {
    expect player.rows("g").has("{person.called} {place} 17:58")
    expect player.journey_to(person).contains("Day 2 of 3, 17:58")
    player.take_back(person, "Day 2 of 3, 17:40", village.lodging)
  }
}

test "with u among them, the keys fit on one row at 80 by 24, and can be read at 70 by 20" {
  (keys, line) = each(
    ("", "enter ask (30 min)  b buy ale (1 penny, 2 hours)  u undo  escape leave  q quit"),
    (esc, "enter talk  g go to  u undo  n notebook  c choose witnesses  ? help  q quit"),
  )

  var player = on_the_first_morning()
  expect player.press("{go_to_bede}{keys}").lines()[23].trim() == line
  player.session.resize((70, 20))
  expect player.read().ends_with(line.words().list().join(" "))
}

test "word of a journey that was taken back lasts until the next key" {
  var player = on_the_first_morning()
  expect player.read("{go_to_bede}u").ends_with("You think better of going to Brother Bede.")
  expect player.read(each("x", "a", "n", "g", "u")).count("think better") == 0
}

test "u isn't offered and does nothing on other screens" {
  var player = on_the_first_morning()
  screen = player.press("{go_to_bede}{esc}" + each("n", "c", "?", "g", choose_bed, "ct", "q"))
  before = player.app
  expect not player.is_offered_undo() and player.press("u") == screen and player.app == before
}

test "a slip that follows a lead can be taken back, and Ralph is then still to be met" {
  var player = on_the_first_morning()
  _ = player.press(go_to_cuthbert)
  player.ask_about_the_marrow()
  rows = player.rows("{esc}g")
  expect player.press(enter).contains("Day 1 of 3, 8:56")
  player.take_back(:ralph, "Day 1 of 3, 7:04", Spot { x: 22, y: 12 })
  expect player.rows("g") == rows and player.press("{esc}c").count("not met") == 9
}

// These ask and stay, ask and leave, buy ale and stay, buy ale and leave, and go to bed.
test "u is refused after a question, a jug of ale or a night" {
  var player = on_the_first_morning()
  _ = player.press(
    go_to_cuthbert
      + each("{enter}{enter}", "{enter}{esc}", "b{enter}", "b{esc}", "{esc}{sleep_until_morning}")
  )
  player.be_refused(no_journey)
}

test "u is refused while the stranger whom the journey found is summoned" {
  var player = on_the_first_morning()
  _ = player.press("{go_to_cuthbert}{esc}")
  player.summon([:cuthbert])
  _ = player.press(esc)
  player.be_refused("That journey found you a witness. Dismiss them first.")
  player.summon([:cuthbert])
  _ = player.press(esc)
  player.take_back(:cuthbert, "Day 1 of 3, 6:08", Spot { x: 32, y: 9 })
}

// A row is counted from the top of the list, and a witness among those who have been met.
type Deed = go(row: u8) | undo | step | ask | ale | summon(witness: u8) | bed

// Does one thing by its keys, and goes back to the map unless the three days are over.
fn Player.perform(edit self, deed: Deed) {
  inquiry = @app.inquiry
  match deed {
    :go(row) => {
      rows = @rows("g")
      _ = @press(choose_row(row % rows.size))
    }
    :undo => _ = @press("u")
    :step => _ = @press("d")
    :ask => if inquiry.neighbor() is not none { _ = @press("{enter}{enter}") }
    :ale => if inquiry.neighbor() is not none { _ = @press("{enter}b") }
    :summon(witness) => {
      known = inquiry.met.keys().filter(person => not person.is_monk)
      if not known.is_empty() { @summon([known[witness % known.size]]) }
    }
    :bed => _ = @press("{choose_bed}y")
  }

  while @app.screen is not :village and not @app.is_day_of_trial {
    _ = @press(if @app.screen is :night { enter } else { esc })
  }
}

// The model is a saved game, which a journey makes and any other use of the clock throws away.
test "u goes back to the game as it was before the last journey" (hour: Hour, deeds: List<Deed>) {
  var player = on_the_first_morning(), saved: Inquiry? = none
  player.idle_until(1, hour, 40)
  _ = player.press(four_steps_west)
  for deed in deeds.first_items(16) {
    before = player.app.inquiry
    is_open = saved is some(game) and before.summoned.all(person => game.met.has(person))
    expect player.press("x").contains("u undo") == is_open
    player.perform(deed)
    after = player.app.inquiry
    if deed is :undo and is_open {
      game = saved.take() else panic("it's open")
      expect (after.spot, after.daylight, after.met) == (game.spot, game.daylight, game.met)
      expect after.notebook == game.notebook and after.pennies == game.pennies
      expect after.summoned == before.summoned and after.footprints.is_empty()
    } else if deed is :undo {
      expect after == before and player.app.refusal is not none
    } else if after.daylight != before.daylight {
      saved = if deed is :go(_) { before } else { none }
    }

    if player.app.is_day_of_trial { return }
  }
}
