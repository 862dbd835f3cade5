import codec
import time { Date }

fn students_in(stored: [u8], set_count: Size) -> List<(List<u8>, List<Case>)> {
  day = Date { year: 2024, month: 9, day: 2 }
  threshold_sets = List.filled(set_count, List<spells.Threshold>())
  cover = Cover { first_day: day, as_of: day, case_count: 1 << 32, threshold_sets }
  var found = List<(List<u8>, List<Case>)>()
  Page { stored, patch: [] }.for_each_student((student, _) => {
    found.push((copy student.name, student.case_list(cover)))
  })

  found
}

test "a page reads back as it was written" (
  given: List<(List<u8>, List<(u32, Spell, u8, (u32, u32?)?, Session?, Past?)>)>,
) {
  students = given.map(((name, cases)) => {
    (
      name,
      cases.map(((number, spell, threshold_set, ending, owns_from, past)) => Case {
        number,
        spell,
        threshold_set,
        ending: ending.map(((order, into)) => Ending {
          order,
          merged_into: into.map(n => Size(n)),
        }),
        owns_from,
        past,
      }),
    )
  })

  var page = Buffer.new()
  for (name, cases) in students { put_student(edit page, name, cases) }
  expect students_in(page.written(), 256) == students
}

test "any bytes are either read or refused" (bytes: List<u8>) {
  _ = students_in(bytes, 1) catch _ { [] }
}

test "a case is refused if it's cut short or out of range" {
  var page = Buffer.new()
  spell = Spell { first: 0, last: 3, excused: 4 }
  put_student(edit page, "ada", [Case { number: 1, spell, threshold_set: 1 }])
  var bytes = copy page.written()
  expect students_in(bytes, 2).size == 1
  expect students_in(bytes, 1) fails Damaged {}
  expect students_in(bytes[..each(1..bytes.size)], 2) fails Damaged {}
  bytes.store_le16(5, 1000)
  expect students_in(bytes, 2) fails Damaged {}
}

// Each student has as many cases as the digit after their name.
fn page_of(students: Str) -> List<u8> {
  var page = Buffer.new()
  case = Case { number: 1, spell: Spell { first: 0, last: 0 }, threshold_set: 0 }
  for word in students.words() {
    put_student(edit page, word[..1], List.filled(word[1] - '0', case))
  }

  copy page.written()
}

test "a patch replaces some students, and adds others at the end" {
  (stored, patch, merged) = each(
    ("a1 b1 c1", "", "a1 b1 c1"),
    ("a1 b1 c1", "a2 c3", "a2 b1 c3"),
    ("a1 b1 c1", "b2 d1 e1", "a1 b2 c1 d1 e1"),
    ("", "a1 b2", "a1 b2"),
  )

  expect Page { stored: page_of(stored), patch: page_of(patch) }.merged().written()
    == page_of(merged)
}

test "a case with every field is saved in just these bytes" {
  case = Case {
    number: 300,
    spell: Spell { first: 1, last: 2, excused: 2 },
    threshold_set: 1,
    ending: Ending { order: 3, merged_into: 200 },
    owns_from: 130,
    past: Past { first: 0, thresholds: ["call"] },
  }

  var page = Buffer.new()
  put_student(edit page, "ada", [case, Case { number: 7, spell: case.spell, threshold_set: 2 }])
  expect codec.hex(page.written())
    == [
      "0361646127",                        // the name, and the size of the cases
      "0108f0bf000000e0ac020203c9018201",  // the first case
      "0c82c090ebb200614463616c6c",        // its past
      "0108f0bf000000000705",              // the second case
    ].join("")
}
