// Choosing the witnesses.
part of inquiry

// A summons costs nothing, and can be withdrawn until the trial.
pub fn Inquiry.summon(edit self, person: Person) {
  require not @summoned.has(person)

  claim succeeds == (@met.has(person) and not person.is_monk and (old @summoned).size < 3)
  claim @summoned == if succeeds { old @summoned + [person] } else { old @summoned }
  claim @daylight == old @daylight

  if person.is_monk { fail Refusal.monk }
  if not @met.has(person) { fail Refusal.not_met }
  if @summoned.size == cases.max_witnesses { fail Refusal.bench_is_full }
  @summoned.push(person)
}

pub fn Inquiry.dismiss(edit self, person: Person) {
  claim @summoned == (old @summoned).filter(other => other != person)
  claim @daylight == old @daylight

  @summoned.retain(other => other != person)
}
