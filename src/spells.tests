import ./fixtures
import ./model { PlainSpell, Slot }

const any_absence = Threshold { name: "any", minimum: 1, measure: :absent }

fn found_in(slots: [Slot]) -> List<Spell> { fixtures.spells_in(slots, [any_absence]) }

// In these pictures, # is a closure that the register wrongly has as an absence.
fn drawn(picture: Str) -> List<Slot> {
  picture.bytes.map(code => Slot {
    code: if code == '#' { 'N' } else { code },
    is_open: code != '#',
  })
}

test "a spell continues across a closure, and neither starts nor ends in one" {
  expect found_in(drawn("/##NN####IN##/"))
    == [Spell { first: 3, last: 10, excused: 1, unexplained: 3, returned: 13 }]
}

test "missing registers are counted apart, and only inside a spell" {
  expect found_in(drawn("--N--N--")) == [Spell { first: 2, last: 5, unexplained: 2, unrecorded: 2 }]
  expect found_in(drawn(each("", "/-- --/", "####"))).is_empty()
}

test "one present mark breaks a spell" {
  expect found_in(drawn("NN/N")).map(spell => (spell.first, spell.last)) == [(0, 1), (3, 3)]
}

test "a spell can last the whole of the longest year" {
  expect found_in(drawn("N".repeat(742))) == [Spell { first: 0, last: 741, unexplained: 742 }]
}

test "a threshold is met at exactly its number of sessions" {
  slots = drawn("NN-#/NNN/III/NIN/II")
  (measure, firsts) = each((Measure.unexplained, "5"), (:excused, "9"), (:absent, "5 9 13"))
  found = fixtures.spells_in(slots, [Threshold { name: "three", minimum: 3, measure }])
  expect found.map(spell => "{spell.first}").join(" ") == firsts
}

test "the spells are the model's" (seed: u64, size: SessionCount) {
  slots = model.made_up_year(seed, each(size, max_sessions))
  found = found_in(slots).map(spell => {
    Spell { first, last, excused, unexplained, unrecorded, returned } = spell
    PlainSpell { first, last, excused, unexplained, unrecorded, returned }
  })

  expect found == model.plain_spells(slots)
}

test "a spell is found across any boundary between words" {
  (start, length) = (each(0, 1, 62, 63, 64, 65), each(1, 2, 62, 63, 64, 65, 126, 128))
  picture = "/".repeat(start) + "N".repeat(length) + each("", "/", "#".repeat(64) + "/")
  threshold = Threshold { name: "all", minimum: length, measure: :absent }
  expect fixtures.spells_in(drawn(picture), [threshold]) == [
    Spell {
      first: start,
      last: start + length - 1,
      unexplained: length,
      returned: if picture.ends_with("/") { picture.size - 1 } else { none },
    },
  ]
}

fn lengths(slots: [Slot]) -> List<(Int, Int)> {
  found_in(slots).map(spell => (spell.excused, spell.unexplained))
}

test "cutting out the closures or the missing registers changes no spell's length" (seed: u64) {
  slots = model.made_up_year(seed, max_sessions)
  cut = each("closed", "unrecorded")
  expect lengths(slots.filter(slot => model.meaning(slot) != cut)) == lengths(slots)
}
