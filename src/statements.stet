// The things that people say in a case. A statement is known by its position in the case's list.

pub data Statement {
  // The statements that this one discredits.
  challenges: List<Size> = [],
}
