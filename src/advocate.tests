// A player who goes by the notebook alone, to check that three days are enough and not too many.
import ./cases { CaseNumber }
import ./court { Verdict }
import ./inquiry { Inquiry }
import ./people { Person }
import ./routes

// Walks to someone by hand and greets them. Returns false if night falls on the way.
fn Inquiry.visit(edit self, person: Person) -> Bool {
  for direction in routes.steps_to(self, person) { _ = @walk(direction) }
  if @daylight.is_dark() { return false }
  @greet(person)
  true
}

fn Inquiry.nearest(self, choices: [Person]) -> Person? {
  choices.min_by(person => {
    post = @post_of(person).spot
    (post.x - @spot.x).abs() + (post.y - @spot.y).abs()
  })
}

fn Inquiry.next_question(self, person: Person) -> Size? {
  @notebook.outline().first_where(id => {
    @notebook.is_topic(@case.statements, person, id)
      and not @notebook.has_asked(person, id)
      and not @notebook.is_closed(id)
  })
}

// Three people who have been met and would free her, going by the notebook.
fn Inquiry.promising_witnesses(self) -> List<Person>? {
  met = people.villagers.filter(person => @met.has(person))
  var found = List<List<Person>>()
  for i in 0..met.size {
    for j in 0..i {
      for k in 0..j {
        trio = [met[i], met[j], met[k]]
        heard = @notebook.heard.keys().filter(id => {
          speaker = @case.statements[id].speaker
          speaker.is_monk or trio.has(speaker)
        })

        if court.decide(@case.statements, heard).verdict is not :guilty { found.push(copy trio) }
      }
    }
  }

  found.max_by(trio => trio.count(person => @notebook.had_ale.has(person)))
}

// Follows the leads and asks around, and then buys ale for those who look like good witnesses.
// Returns false when there's nothing left to do.
fn Inquiry.act(edit self, buys_ale: Bool) -> Bool {
  curious = Person.all.filter(person => @next_question(person) is not none)
  if (@nearest(@people_to_find()) else @nearest(curious)) is some(person) {
    if not @visit(person) { return true }
    while not @daylight.is_dark() and @next_question(person) is some(topic) { _ = @ask(topic) }
    return true
  }

  if not buys_ale or @pennies == 0 { return false }
  trio = @promising_witnesses() else return false
  person = @nearest(trio.filter(each => not @notebook.had_ale.has(each))) else return false
  if @visit(person) { _ = @buy_ale() }
  true
}

fn play(number: CaseNumber, days: Int, buys_ale: Bool) -> Verdict {
  var inquiry = Inquiry.new(cases.deal(number))
  while inquiry.act(buys_ale) {
    if inquiry.daylight.is_dark() and (inquiry.daylight.day == days or not inquiry.sleep()) {
      break
    }
  }

  for person in inquiry.promising_witnesses() else [] { inquiry.summon(person) }
  court.hold_trial(inquiry.case.statements, inquiry.summoned).verdict
}

fn wins_in_100(days: Int, buys_ale: Bool) -> Int {
  List.filled_by(100, i => i + 1).count(number => play(number, days, buys_ale) is not :guilty)
}

test "a careful advocate nearly always wins in three days" {
  set_time_limit(120s)
  expect wins_in_100(days: 3, buys_ale: true) >= 90
}

test "one day is seldom enough" {
  set_time_limit(120s)
  expect wins_in_100(days: 1, buys_ale: true) <= 35
}

test "an advocate who never buys ale is often undone by a witness" {
  set_time_limit(120s)
  expect wins_in_100(days: 3, buys_ale: false) <= 60
}

test "an advocate who knows whom to look for can summon them in time" (number: CaseNumber) {
  var inquiry = Inquiry.new(cases.deal(number))
  for person in copy inquiry.case.solution {
    expect inquiry.visit(person)
    inquiry.summon(person)
  }

  expect court.hold_trial(inquiry.case.statements, inquiry.summoned).verdict == :innocent
}

// So this holds for the solution of every case, and not just for those that are drawn above.
test "any three villagers can be reached and summoned on the first day" {
  start = Inquiry.new(cases.deal(1))
  for i in 0..people.villagers.size {
    for j in 0..i {
      for k in 0..j {
        var inquiry = copy start
        for person in [people.villagers[i], people.villagers[j], people.villagers[k]] {
          expect inquiry.visit(person)
          inquiry.summon(person)
        }

        expect inquiry.summoned.size == 3 and inquiry.daylight.day == 1
      }
    }
  }
}
