// The things that people say in a case. A statement is known by its position in the case's list.
import ./people { Person }

pub data Statement {
  speaker: Person,
  is_accusation: Bool = false,
  // The statements that this one discredits.
  challenges: List<Size> = [],
  // The judge's reasoning doesn't depend on the rest, which is for telling the story.
  script: Script = Script {},
}

// A case lists its statements as an outline, with each accusation followed by all that bears on it.
pub data Script {
  subject: Text = "",
  gist: Text = "",
  words: Text = "",
  // The statement that this one is a reply to, and how many replies it is from the accusation.
  answers: Size? = none,
  depth: Size = 0,
  // Whether that statement challenges this one in return.
  is_denial: Bool = false,
  // Those who have heard that the speaker has this to say.
  gossips: List<Person> = [],
}

pub fn Statement.helps_the_pig(self) -> Bool { @script.depth % 2 == 1 }
