import random
import ./cases { CaseNumber }
import ./court { Hearing }
import ./inquiry { Inquiry }
import ./judge { Finding }
import ./keyboard { begin_trial, enter, esc, left, pace, right, skip_to_verdict }
import ./people
import ./player { Player, on_the_first_morning }
import ./statements { Statement }

// Meets these people, summons them without asking them anything, and begins the trial.
fn in_court(witnesses: [Person], number: CaseNumber = 9) -> Player {
  var player = on_the_first_morning(number)
  for person in witnesses {
    player.visit(person)
    _ = player.press(esc)
  }

  player.summon(witnesses)
  _ = player.press(begin_trial)
  player
}

test "with no witnesses, the judge convicts her" {
  var player = in_court([])
  expect player.press("").contains("Brother Odo the cellarer is sworn")
  expect player.press("{enter}{enter}").contains("The judge considers the cabbages")
  expect player.press(enter).contains("The accusation stands.")
  expect player.press(left).contains("I come to the cabbages")
  expect player.press(skip_to_verdict).contains("G U I L T Y")
}

test "a witness says what you never asked about" {
  var player = in_court([:cuthbert])
  expect player.press("{enter}{enter}").contains("An accusation about the pears: (news to you!)")
  expect player.press(skip_to_verdict).contains("✓ Cuthbert: the pig shook down the abbot's pears")
}

test "the right witnesses clear her, in either order" {
  solution = cases.deal(9).solution
  var player = in_court(each(solution, solution.reversed()))
  expect player.press(skip_to_verdict).contains("I N N O C E N T")
}

test "the witnesses are sworn in the order that the question gave" {
  witnesses = [Person.ralph, :agnes, :cuthbert]
  var player = on_the_first_morning()
  player.meet([:agnes, :cuthbert, :ralph])
  player.summon(witnesses)
  screen = player.read("t")
  expect screen.contains("Ralph, then Agnes, then Cuthbert.") and not screen.contains("empty")
  _ = player.press("y")
  player.expect_trial_of(witnesses)
  expect player.press("").contains("I N N O C E N T")
}

test "saying yes with nobody summoned has the monks alone sworn, and she's guilty" {
  var player = in_court([])
  player.expect_trial_of([])
  expect player.press("").contains("G U I L T Y")
}

test "an accusation that hangs on a circle doesn't stand, and she goes free as not proven" {
  witnesses = [Person.agnes, :gilbert, :thurstan]
  var player = in_court(witnesses, number: 3)
  player.expect_trial_of(witnesses)
  screen = player.press("")
  expect screen.contains("N O T   P R O V E N") and screen.contains("? Brother")
  expect not screen.contains("✓")
}

test "after the third night, there's no way back to the village" {
  var player = on_the_first_morning()
  for _ in 0..3 { _ = player.press(pace(12 * 60) + enter) }
  expect player.press(esc).contains("The morning of the trial")
  expect player.press("n").contains("Notebook")
  expect player.press(esc).contains("The morning of the trial")
}

test "on the morning of the trial, the witnesses can still be changed" {
  var player = on_the_first_morning()
  player.meet([:agnes, :cuthbert])
  player.summon([:agnes])
  _ = player.press(esc)
  player.idle_until(3, 18, 0)
  expect player.press("").contains("The morning of the trial")
  player.summon([:agnes, :cuthbert])
  _ = player.press(begin_trial)
  player.expect_trial_of([:cuthbert])
}

test "a retry has the same case, and none of what was learned or spent" (number: CaseNumber) {
  var player = on_the_first_morning(number)
  fresh = Inquiry.new(cases.deal(number))
  player.hurry_to(:cuthbert)
  _ = player.press("{enter}{enter}b{esc}")
  player.summon([:cuthbert])
  expect player.press("{begin_trial}{skip_to_verdict}r").contains("Case {number}:")
  expect player.app.inquiry == fresh
}

test "q asks first until the verdict, and the verdict's keys work only there" {
  var player = in_court([], number: 196)
  expect player.read(right).contains("Brother Bede has nothing to add, and adds it in Latin.")
  expect player.press("q").contains("Abandon your client?")
  last_page = player.press("n{skip_to_verdict}")
  expect last_page.contains("G U I L T Y")
  for key in [enter, right] { expect player.press(key) == last_page }
  last_ruling = player.press(left)
  expect last_ruling.contains("The judge considers the marrow") and last_ruling.contains("►")
  for key in ["v", "r", "n"] { expect player.press(key) == last_ruling }
  expect player.press(right) == last_page and not player.session.has_quit()
  _ = player.press("q")
  expect player.session.has_quit()
}

test "after the verdict, a solution can be seen and the case tried again" {
  var player = in_court([:cuthbert])
  expect not player.press("vrn").contains("You might have called")
  screen = player.press("{skip_to_verdict}v")
  expect screen.contains("You might have called") and screen.contains("✗ Brother Odo")
  expect player.press("r").contains("Case 9:") and player.app.inquiry.met.is_empty()
}

test "the solution that's shown has three names, and every accusation defeated" (
  number: CaseNumber,
) {
  var player = on_the_first_morning(number)
  screen = player.read("c{begin_trial}{skip_to_verdict}v")
  statements = player.app.inquiry.case.statements
  heading = screen.cut_text("✗").0
  named = people.villagers.filter(person => heading.contains(person.called))
  expect named.size == 3 and court.hold_trial(statements, named).verdict == :innocent
  for statement in statements.filter(each => each.is_accusation) {
    is_heard = statement.speaker.is_monk or named.has(statement.speaker)
    expect screen.contains("✗ {statement.speaker.called}: {statement.script.gist}") == is_heard
  }
}

test "the case after the last is the first" {
  var player = on_the_first_morning(cases.case_count)
  expect player.press("c{begin_trial}{skip_to_verdict}n").contains("Case 1:")
}

table expected_heading(verdict: Verdict) -> Str {
  :guilty     => "G U I L T Y"
  :not_proven => "N O T P R O V E N"
  :innocent   => "I N N O C E N T"
}

// The mark, and the judge's last words on an ordinary statement and on an accusation.
table expected_ruling(finding: Finding) -> (Str, Str, Str) {
  :accepted(_)    => ("✓", "I accept it.”", "The accusation stands.”")
  :defeated(_, _) => ("✗", "It is defeated.”", "The accusation falls.”")
  :unresolved     => ("?", "I can make nothing of it.”", "The accusation is not proven.”")
}

fn Player.expect_testimony(edit self, statements: [Statement], person: Person) {
  screen = @read()
  expect screen.starts_with("{person.full_name()} is sworn")
  for statement in statements {
    expect screen.contains(statement.script.words) == (statement.speaker == person)
  }

  news = court.said_by(statements, person).count(id => not @app.inquiry.notebook.heard.has(id))
  expect screen.count("(news to you!)") == news
  _ = @press(enter)
}

// Pages through the deliberation, and returns the statements that the judge ruled on aloud.
fn Player.expect_rulings(edit self, statements: [Statement], hearing: Hearing) -> List<Size> {
  var ruled = List<Size>(), screen = @read()
  while screen.starts_with("The judge considers") {
    for id, statement in statements {
      (name, gist) = (statement.speaker.called, statement.script.gist)
      if screen.contains("{name}: {gist}") { expect hearing.heard.has(id) }
      if not screen.contains("“{name} says that {gist}.") { continue }
      (mark, on_a_claim, on_an_accusation) = expected_ruling(hearing.findings[id])
      expect screen.contains("► {mark} ")
      expect screen.contains(if statement.is_accusation { on_an_accusation } else { on_a_claim })
      ruled.push(id)
    }

    screen = @read(enter)
  }

  ruled
}

// Reads every page of the trial, and compares it with the court's hearing of these witnesses.
fn Player.expect_trial_of(edit self, witnesses: [Person]) {
  statements = @app.inquiry.case.statements
  hearing = court.hold_trial(statements, witnesses)
  for person in [Person.odo, :bede] + witnesses { @expect_testimony(statements, person) }

  // He rules once on each accusation that was heard, and on each challenge to what he rules on.
  ruled = @expect_rulings(statements, hearing)
  expect Set.of(ruled).size == ruled.size
  for id, statement in statements {
    matters = statement.is_accusation or statement.challenges.any(target => ruled.has(target))
    expect ruled.has(id) == (hearing.heard.has(id) and matters)
  }

  screen = @read()
  expect screen.starts_with(expected_heading(hearing.verdict))
  for id, statement in statements {
    row = "{expected_ruling(hearing.findings[id]).0} {statement.speaker.called}: {statement.script.gist}"
    expect screen.contains(row) == (statement.is_accusation and hearing.heard.has(id))
  }
}

type BenchSize = Size where it <= 3

// Few sets of witnesses free her, so this draws until it has the verdict that's wanted, if it can.
test "the trial hears those who were summoned, and shows the court's rulings" (
  number: CaseNumber,
  wanted: Verdict,
  size: BenchSize,
  seed: Int,
) {
  set_time_limit(120s)
  var player = on_the_first_morning(number)
  var rng = random.new(seed), villagers = copy people.villagers
  count = if wanted is :guilty { size } else { 3 }
  for _ in 0..300 {
    rng.shuffle(edit villagers)
    verdict = court.hold_trial(player.app.inquiry.case.statements, villagers[..count]).verdict
    if verdict == wanted { break }
  }

  // One more villager is met and summoned, and then dismissed.
  (witnesses, dismissed) = (villagers[..count], villagers[count])
  for person in villagers[..count + 1] {
    player.hurry_to(person)

    // If night fell on the way, this goes on in the morning.
    player.sleep_if_night()
    player.hurry_to(person)
    _ = player.press(esc)
  }

  player.sleep_if_night()
  player.summon([dismissed] + witnesses.first_items(2) + [dismissed] + witnesses[min(count, 2)..])
  _ = player.press(begin_trial)
  player.expect_trial_of(witnesses)
}
