// Each student's summary is their name backwards.
fn roll_of(students: [Text], batch_size: Size, seed: u64) -> Roll {
  var all_parts = List<Part>()
  for batch in students.chunks(batch_size) {
    var writer = Writer.new(seed)
    for name in batch { writer.add(name, name.size, name.bytes.reversed()) }
    expect writer.count() == batch.size
    all_parts.append(writer.finish())
  }

  Roll.new(all_parts, seed, keeps_index: true)
}

fn made_up_names(count: Size) -> List<Text> {
  List.filled_by(count, n => "x".repeat(n * n % 150) + "{n}")
}

fn expect_students(roll: Roll, students: [Text]) {
  var seen = List<Text>(), finder = Finder.new()
  for part in 0..roll.part_count() {
    roll.for_each_in_part(part, (row, record) => {
      expect first_row(part) <= row < first_row(part + 1)
        and record.summary == record.name.reversed()[..]
      expect finder.find(roll, record.name) is some((place, found))
        and place.row == row
        and found == record
      seen.push(record.name.utf8_lossy())
    })
  }

  expect seen == students
}

test "a roll keeps its students in order, and finds them by name" (count: u8, size: u8, seed: u64) {
  students = made_up_names(count % 64)
  roll = roll_of(students, 1 + size % 20, seed)
  expect_students(roll, students)
  for name in students {
    expect roll.find(name) is some(place) and roll.record(place).name == name.bytes
    expect roll.find("{name}x") is none
  }
}

test "a batch can fill a part, or more than one" {
  students = List.filled_by(max_part_size + each(0, 1), n => "s{n}")
  expect_students(roll_of(students, 2 * max_part_size, 0x1234_5678_9abc_def1), students)
}

// A seed of 0 makes many hashes the same.
test "the first name that's repeated is refused, in the same batch or another" {
  students = made_up_names(40)
  again = students[each(0, 7, 8, 31, 39)]
  expect roll_of(students + [again] + students, 16, each(0, 0x1234_5678_9abc_def1)) fails Repeated {
    students_before: 40,
  }
}

test "a summary can be empty, or as long as the limit" {
  size = each(0, max_summary_size)
  var writer = Writer.new(1)
  writer.add("x".repeat(max_short_name), size, List.filled(size + 1, u8(7)))
  roll = Roll.new(writer.finish(), 1, keeps_index: false)
  expect roll.record(Place { row: 0, start: 0 }).summary == List.filled(size, u8(7))[..]
}

test "a finder agrees with the index, whatever order it's asked in" (steps: List<i8>) {
  students = made_up_names(40)
  roll = roll_of(students, 16, 1)
  var finder = Finder.new(), row = 0
  for step in steps {
    row = (row + (if step > 0 { step % 4 } else { step })).floor_mod(42)
    name = students.get(row) else "nobody"
    expect finder.find(roll, name).map(((place, _)) => place) == roll.find(name)
  }
}

test "another school's students are found with no summary, wherever they come in a part" {
  step = each(1, 3, 65)
  var writer = Writer.new(0x1234_5678_9abc_def1)
  for n in 0..max_part_size + 70 {
    if n % step == 0 { writer.add_from_other_school("s{n}") } else { writer.add("s{n}", 1, [7]) }
  }

  roll = Roll.new(writer.finish(), 0x1234_5678_9abc_def1, keeps_index: true)
  for n in 0..max_part_size + 70 {
    place = roll.find("s{n}") else panic("they were added")
    summary = roll.record(place).summary
    expect if n % step == 0 { summary is none } else { summary is some([7]) }
  }
}
