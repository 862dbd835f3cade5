import ./fixtures
import ./model { PlainSpell, Slot }

const any_absence = Threshold { name: "any", minimum: 1, measure: :absent }

fn all_spells(slots: [Slot]) -> List<Spell> { fixtures.spells_in(slots, [any_absence]) }

// In these pictures, # is a closure that the register wrongly has as an absence.
fn drawn(picture: Str) -> List<Slot> {
  picture.bytes.map(code => Slot {
    code: if code == '#' { 'N' } else { code },
    is_open: code != '#',
  })
}

test "a spell continues across a closure, and neither starts nor ends in one" {
  expect all_spells(drawn("/##NN####IN##/"))
    == [Spell { first: 3, last: 10, excused: 1, unexplained: 3, returned: 13 }]
}

test "missing registers are counted apart, and only inside a spell" {
  expect all_spells(drawn("--N--N--"))
    == [Spell { first: 2, last: 5, unexplained: 2, unrecorded: 2 }]
  expect all_spells(drawn(each("", "/-- --/", "####"))).is_empty()
}

test "one present mark breaks a spell" {
  expect all_spells(drawn("NN/N")).map(spell => (spell.first, spell.last)) == [(0, 1), (3, 3)]
}

test "a spell can last the whole of the longest year" {
  expect all_spells(drawn("N".repeat(742))) == [Spell { first: 0, last: 741, unexplained: 742 }]
}

test "a threshold is met at exactly its number of sessions" {
  slots = drawn("NN-#/NNN/III/NIN/II")
  (measure, firsts) = each((Measure.unexplained, "5"), (:excused, "9"), (:absent, "5 9 13"))
  found = fixtures.spells_in(slots, [Threshold { name: "three", minimum: 3, measure }])
  expect found.map(spell => "{spell.first}").join(" ") == firsts
}

test "the spells are the model's" (seed: u64, size: SessionCount) {
  slots = model.made_up_year(seed, each(size, max_sessions))
  found = all_spells(slots).map(spell => {
    Spell { first, last, excused, unexplained, unrecorded, returned } = spell
    PlainSpell { first, last, excused, unexplained, unrecorded, returned }
  })

  expect found == model.plain_spells(slots)
}

fn lengths(slots: [Slot]) -> List<(Int, Int)> {
  all_spells(slots).map(spell => (spell.excused, spell.unexplained))
}

test "cutting out the closures or the missing registers changes no spell's length" (seed: u64) {
  slots = model.made_up_year(seed, max_sessions)
  cut = each("closed", "unrecorded")
  expect lengths(slots.filter(slot => model.meaning(slot) != cut)) == lengths(slots)
}
