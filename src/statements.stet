// The things that people say in a case. A statement is known by its position in the case's list.
import ./people { Person }

pub data Statement {
  speaker: Person,
  is_accusation: Bool = false,
  // The statements that this one discredits.
  challenges: List<Size> = [],
}
