// Plays the game with no terminal, for the tests of the screens.
import extra/term_ui as ui
import extra/tui
import ./app { App }
import ./cases { CaseNumber }
import ./keyboard { choose_row, enter, esc, key_for, sleep_until_morning, take_the_case }
import ./people { Person }
import ./routes
import ./view
import ./village

pub data Player { app: App, session: ui.Session }

pub fn Player.new(number: CaseNumber, size: (Int, Int) = (80, 24)) -> Player {
  Player { app: App.new(number), session: ui.Session.new(size) }
}

fn Player.render(edit self) -> tui.Frame {
  @session.render((edit provider) => with ui.View = edit provider { view.show(edit @app) })
}

// Types the keys, and returns the text on the screen afterward.
pub fn Player.press(edit self, keys: Str) -> Text {
  @session.send_keys(keys, uses_alt: false)
  frame = @render()
  screen = frame.text()

  // An ellipsis marks text that had no room, and 80 by 24 has to be enough for every screen.
  if frame.columns >= 80 and frame.rows >= 24 { expect not screen.contains("…") }
  screen
}

// A game that has gone past the title page and the charges.
pub fn on_the_first_morning(number: CaseNumber = 9, size: (Int, Int) = (80, 24)) -> Player {
  var player = Player(number, size)
  _ = player.press(take_the_case)
  player
}

// On the second day, at the start, with all twelve met and no leads.
pub fn knowing_everyone(number: CaseNumber, hour: Int, minute: Int) -> Player {
  var player = on_the_first_morning(number)
  player.meet([:bede, :odo, :agnes, :hawise, :thurstan, :cuthbert])
  player.meet([:edith, :joan, :maud, :ralph, :gilbert, :wat])
  _ = player.press(sleep_until_morning)
  player.idle_until(2, hour, minute)
  expect player.app.inquiry.met.size == 12 and player.app.inquiry.spot == village.lodging
  player
}

// From the map, walks to someone by the keys and starts to talk, unless night falls first.
pub fn Player.visit(edit self, person: Person) {
  if @app.screen is not :village { return }
  for direction in routes.steps_to(@app.inquiry, person) { _ = @press(key_for(direction)) }
  if @app.screen is :village { _ = @press(enter) }
}

// The same, but with no keys and nothing drawn on the way, which is many times quicker.
pub fn Player.hurry_to(edit self, person: Person) {
  if @app.screen is not :village { return }
  for direction in routes.steps_to(@app.inquiry, person) { @app.walk(direction) }
  if @app.screen is :village { @app.greet(person) }
}

// Hurries to each of these people in turn, and leaves without asking them anything.
pub fn Player.meet(edit self, villagers: [Person]) {
  for person in villagers {
    @hurry_to(person)
    _ = @press(esc)
  }
}

// Hurries to each of these people in turn, buys them ale and leaves. It may take more than a day.
pub fn Player.buy_ale_for(edit self, drinkers: [Person]) {
  for person in drinkers {
    @hurry_to(person)
    _ = @press("b{esc}")
    @sleep_if_night()
  }
}

// Goes on to the next morning, if night has fallen.
pub fn Player.sleep_if_night(edit self) {
  if @app.screen is :night { _ = @press(enter) }
}

// Walks back and forth, and sleeps at night, until this time or the morning of the trial.
pub fn Player.idle_until(edit self, day: Int, hour: Int, minute: Int) {
  while (@app.inquiry.daylight.day, @app.inquiry.daylight.minute) < (day, hour * 60 + minute) {
    @app.walk(if @app.inquiry.spot.x % 2 == 0 { :west } else { :east })
    if @app.screen is :night { @app.end_night() }
  }
}

// Types the keys, and returns the text on the screen with its lines unwrapped.
pub fn Player.read(edit self, keys: Str = "") -> Text { @press(keys).words().list().join(" ") }

// Types the keys, and returns the words in the row that's then highlighted.
pub fn Player.selection(edit self, keys: Str = "") -> Text {
  _ = @press(keys)
  ui.highlighted_text(@render()).words().list().join(" ")
}

// From the list of claims, asks about this one. Returns the answer, with its lines unwrapped.
pub fn Player.ask(edit self, topic: Size) -> Text {
  row = @app.inquiry.notebook.outline().find(topic) else panic("a topic is in the notebook")
  @read(choose_row(row))
}

// Opens the list of witnesses, and summons these, or dismisses any who are summoned already.
pub fn Player.summon(edit self, witnesses: [Person]) {
  _ = @press("c")
  for person in witnesses {
    row = people.villagers.find(person) else panic("a witness is a villager")
    _ = @press(choose_row(row))
  }
}

// Types the keys, and returns the words in each row of "Where to?".
pub fn Player.rows(edit self, keys: Str = "") -> List<Text> {
  lines = @press(keys).lines().map(line => line.words().list().join(" "))
  heading = lines.find("Where to?") else panic("the list isn't up")
  last = lines.find("Go to bed") else panic("bed is always listed")
  copy lines[heading + 2..=last]
}

// From "Where to?", selects this person's row and presses Enter.
pub fn Player.journey_to(edit self, person: Person) -> Text {
  row = @rows().find_where(words => words.starts_with(person.called)) else panic("not listed")
  @read(choose_row(row))
}

// In case 9, Cuthbert's answer about the marrow gives a lead to Ralph.
pub fn Player.ask_about_the_marrow(edit self) {
  statements = @app.inquiry.case.statements
  charge = statements.find_where(each => each.is_accusation and each.script.subject == "the marrow")
  _ = @ask(charge else panic("that's one of the charges"))
  _ = @press(enter)
}
