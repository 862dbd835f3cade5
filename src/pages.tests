fn students_in(page: [u8], set_count: Size) -> List<(List<u8>, List<Case>)> {
  var found = List<(List<u8>, List<Case>)>()
  for_each_student(page, student => found.push((copy student.name, student.case_list(set_count))))
  found
}

test "a page reads back as it was written" (
  given: List<(List<u8>, List<(u32, Spell, u16, Bool)>)>,
) {
  students = given.map(((name, cases)) => {
    (
      name,
      cases.map(((number, spell, threshold_set, is_standing)) => Case {
        number,
        spell,
        threshold_set,
        is_standing,
      }),
    )
  })

  var page = Buffer.new()
  for (name, cases) in students { put_student(edit page, name, cases) }
  expect students_in(page.written(), 1 << 16) == students
}

test "any bytes are either read or refused" (bytes: List<u8>) {
  _ = students_in(bytes, 1) catch _ { [] }
}

test "a case is refused if it's cut short or out of range" {
  var page = Buffer.new()
  spell = Spell { first: 0, last: 3, excused: 4 }
  put_student(edit page, "ada", [Case { number: 1, spell, threshold_set: 1, is_standing: true }])
  var bytes = copy page.written()
  expect students_in(bytes, 2).size == 1
  expect students_in(bytes, 1) fails Damaged {}
  expect students_in(bytes[..each(1..bytes.size)], 2) fails Damaged {}
  bytes.store_le16(5, 1000)
  expect students_in(bytes, 2) fails Damaged {}
}
