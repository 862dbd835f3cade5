// Each student's summary is their name backwards. A seed of 0 makes many hashes the same.
fn roll_of(students: [Text], batch_size: Size, seed: u64) -> Roll {
  var roll = Roll.new(seed)
  likely_total = each(0, 1 << 40)
  for some_students in students.chunks(batch_size) {
    var batch = Batch.new(seed, 0)
    for name in some_students { batch.add(name, name.size, name.bytes.reversed()) }

    roll.add(batch, likely_total)
  }

  roll
}

fn made_up_names(count: Size) -> List<Text> {
  List.filled_by(count, n => "x".repeat(n * n % 150) + "{n}")
}

test "a roll keeps its students in order, and finds them by name" (count: u8, size: u8, seed: u64) {
  students = made_up_names(count % 64)
  roll = roll_of(students, 1 + size % 20, seed)
  var seen = List<Text>()
  for (first, end) in [(0, roll.count() / 3), (roll.count() / 3, roll.count())] {
    roll.for_each(first, end, (row, record) => {
      expect row == seen.size and record.summary == record.name.reversed()
      seen.push(record.name.utf8_lossy())
    })
  }

  expect seen == students
  for row, name in students {
    expect roll.find(name) is some(place)
      and place.row == row
      and roll.record(place).name == name.bytes
    expect roll.find("{name}x") is none
  }
}

test "a name can't be added twice, in the same batch or another" {
  students = made_up_names(40)
  again = students[each(0, 7, 8, 31, 39)]
  expect roll_of(students + [again], 16, each(0, 0x1234_5678_9abc_def1)) fails Repeated {
    position: 8,
  }
}

test "a summary can be empty, or as long as the limit" {
  size = each(0, max_summary_size)
  var batch = Batch.new(1, 0), roll = Roll.new(1)
  batch.add("x".repeat(max_short_name), size, List.filled(size + 1, u8(7)))
  roll.add(batch, 1)
  expect roll.record(Place { row: 0, start: 0 }).summary == List.filled(size, u8(7))
}

test "a finder agrees with the index, whatever order it's asked in" (steps: List<i8>) {
  students = made_up_names(40)
  roll = roll_of(students, 16, 1)
  var finder = Finder.new(), row = 0
  for step in steps {
    row = (row + (if step > 0 { step % 4 } else { step })).floor_mod(42)
    name = students.get(row) else "nobody"
    expect finder.find(roll, name) == roll.find(name)
  }
}
