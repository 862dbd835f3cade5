// Facts about spells that several proofs use.
part of spells

// Two spells with no present mark between them are the same.
pub proof fn one_spell_there(marks: Marks, a: Finding, b: Finding) {
  require is_spell(marks, a), is_spell(marks, b), a.since < b.end(), b.since < a.end()
  claim a == b
}

pub proof fn apart_are_distinct(found: [Finding]) {
  require are_apart(found)
  claim every i in 0..found.size {
    every j in 0..found.size { i == j or found[i].spell != found[j].spell }
  }
}
