// Turns a hearing into scenes, and gives the judge his words. The findings were all made
// beforehand, so nothing here can change the verdict.
import ./court { Hearing }
import ./judge { Finding }
import ./people { Person }
import ./statements { Statement }

pub type Scene =
  | testimony(Person)
  | matter(accusation: Size)
  | ruling(accusation: Size, id: Size)
  | verdict

pub type Trial {
  pub readonly statements: List<Statement>,
  pub readonly witnesses: List<Person>,
  pub readonly hearing: Hearing,
  scenes: List<Scene>,
  at: Size = 0,
}
  claim @hearing == court.hold_trial(@statements, @witnesses)
  claim @at < @scenes.size and is_order_of_business(@scenes, @witnesses)
  claim every method {
    @statements == old @statements and @witnesses == old @witnesses and @scenes == old @scenes
  }

// The monks and then the witnesses are sworn, and nobody else is. The verdict comes once, at the
// end.
spec fn is_order_of_business(scenes: [Scene], witnesses: [Person]) -> Bool {
  sworn = people.monks + witnesses
  sworn.size < scenes.size and every at, scene in scenes {
    if at < sworn.size {
      scene == :testimony(sworn[at])
    } else if at < scenes.size - 1 {
      scene is :matter(_) | :ruling(_, _)
    } else {
      scene is :verdict
    }
  }
}

pub fn Trial.new(statements: [Statement], witnesses: [Person]) -> Trial {
  claim result.statements == statements and result.witnesses == witnesses and result.at == 0

  testimony = (people.monks + witnesses).map(person => Scene.testimony(person))
  var trial = Trial {
    statements: copy statements,
    witnesses: copy witnesses,
    hearing: court.hold_trial(statements, witnesses),
    scenes: testimony + [:verdict],
  }

  trial.scenes = testimony + trial.deliberation() + [:verdict]
  trial
}

fn Trial.deliberation(self) -> List<Scene> {
  claim every scene in result { scene is :matter(_) | :ruling(_, _) }

  var scenes = List<Scene>()
  for accusation in @accusations() {
    scenes.push(:matter(accusation))
    for id in @order_of_rulings(accusation) { scenes.push(:ruling(accusation, id)) }
  }

  scenes
}

pub fn Trial.scene(self) -> Scene {
  claim (result is :verdict) == (@at == @scenes.size - 1)
  claim if result is :testimony(person) { person.is_monk or @witnesses.has(person) }

  @scenes[@at]
}

pub fn Trial.go_on(edit self) {
  claim @at == min(old @at + 1, @scenes.size - 1)

  if @at + 1 < @scenes.size { @at += 1 }
}

pub fn Trial.go_back(edit self) {
  if @at > 0 { @at -= 1 }
}

pub fn Trial.accusations(self) -> List<Size> {
  claim every id, statement in @statements {
    result.has(id) == (statement.is_accusation and @hearing.heard.has(id))
  }

  @hearing.heard.filter(id => @statements[id].is_accusation).sorted()
}

// The accusation and the testimony that bears on it, as an outline. A reply to someone who didn't
// testify bears on nothing.
pub fn Trial.quarrel(self, accusation: Size) -> List<Size> {
  var ids: List<Size> = [accusation]
  for id in @hearing.heard.sorted() {
    if @statements[id].script.answers is some(target) and ids.has(target) { ids.push(id) }
  }

  ids
}

// The rulings in the order that they were made, and then what's unresolved, from the circles up.
fn Trial.order_of_rulings(self, accusation: Size) -> List<Size> {
  @quarrel(accusation).sorted_by(id => match @hearing.findings[id] {
    :accepted(turn) | :defeated(turn, _) => (0, Int(turn))
    :unresolved => (1, -Int(id))
  })
}

// The finding on a statement, once the judge has come to it.
pub fn Trial.finding_so_far(self, id: Size) -> Finding? {
  claim if result is some(finding) { finding == @hearing.findings[id] }

  is_ruled = @scenes[..@at + 1].any(scene => scene is :ruling(_, ruled) and ruled == id)
  if is_ruled { @hearing.findings[id] } else { none }
}

pub fn Trial.opening(self, accusation: Size) -> Text {
  subject = @statements[accusation].script.subject
  relevant = @quarrel(accusation)
  stray =
    @hearing.heard.filter(id => @statements[id].script.subject == subject and not relevant.has(id))
  if stray.is_empty() { return "I come to {subject}. This is what I have heard." }
  "I come to {subject}. I set aside some remarks by {@names(stray)}, which lead back to "
    + "someone who has not testified. This is what remains."
}

pub fn Trial.speech(self, id: Size) -> Text {
  statement = @statements[id]
  finding = @hearing.findings[id]
  reason = match finding {
    :accepted(_) => @reason_to_accept(id)
    :defeated(_, by) => "But I have accepted what {@statements[by].speaker.called} says against it."
    :unresolved => @reason_to_doubt(id)
  }

  "{statement.speaker.called} says that {statement.script.gist}. {reason} "
    + conclusion(statement.is_accusation, finding)
}

table conclusion(is_accusation: Bool, finding: Finding) -> Str {
  false | :accepted(_)    => "I accept it."
  false | :defeated(_, _) => "It is defeated."
  false | :unresolved     => "I can make nothing of it."
  true  | :accepted(_)    => "The accusation stands."
  true  | :defeated(_, _) => "The accusation falls."
  true  | :unresolved     => "The accusation is not proven."
}

fn Trial.reason_to_accept(self, id: Size) -> Text {
  challengers = @challengers(id)
  if challengers.is_empty() { return "Nobody has challenged that." }
  "That was challenged by {@names(challengers)}, but every challenge is defeated."
}

fn Trial.reason_to_doubt(self, id: Size) -> Text {
  doubts = @challengers(id).filter(other => @hearing.findings[other] is :unresolved)
  if @statements[id].script.answers is some(target) and doubts.has(target) {
    return "That contradicts {@names([target])}, who contradicts it in turn, and nothing "
      + "settles which is right. A circle proves nothing."
  }

  "The challenge from {@names(doubts)} is neither accepted nor defeated."
}

fn Trial.challengers(self, id: Size) -> List<Size> {
  @hearing.heard.filter(other => @statements[other].challenges.has(id))
}

fn Trial.names(self, ids: [Size]) -> Text {
  Set.of(ids.map(id => @statements[id].speaker)).keys().map(person => person.called).join(" and ")
}
