import ./fixtures
import ./model

test "every session gets the mark that the model gives it" (seed: u64, size: SessionCount) {
  slots = model.made_up_year(seed, each(size, max_sessions))
  marks = fixtures.marks_of(slots)
  for session in 0..max_sessions {
    meaning = if session < slots.size { model.meaning(slots[session]) } else { "closed" }
    expect marks.present().has(session) == (meaning == "present")
    expect marks.excused().has(session) == (meaning == "excused")
    expect marks.unexplained().has(session) == (meaning == "unexplained")
    expect marks.unrecorded().has(session) == (meaning == "unrecorded")
  }
}

test "open sessions past the end of the codes are unrecorded, whatever was there before" {
  slots = List.filled(100, model.Slot { code: '/', is_open: true })
  var marks = fixtures.marks_of(slots)
  expect fixtures.code_table().classify("NNN", fixtures.open_sessions(slots), edit marks)
  expect marks.unexplained().count_in(0, max_sessions) == 3
  expect marks.unrecorded().count_in(0, max_sessions) == 97
}

test "defining a code lets in that byte and no other" {
  for code in u8('!')..=u8('~') {
    var codes = CodeTable.new(), marks = Marks.new()
    expect codes.define(code, Mark.all[code % 4])
    for byte in u8(0)..=u8(255) {
      expect codes.classify([byte], Mask {}, edit marks) == (byte == code or byte == ' ')
      expect marks.present().union(marks.excused()).union(marks.unexplained()) == Mask {}
    }
  }
}

test "a code has one meaning" {
  var codes = fixtures.code_table()
  expect not codes.define(each('N', ' '), each(Mark.all))
}

test "an unknown code is noticed wherever it is" {
  var codes = List.filled(each(1, 63, 64, 65, 128, 742), u8('/')), marks = Marks.new()
  for at in 0..codes.size {
    codes[at] = '?'
    expect not fixtures.code_table().classify(codes, Mask {}, edit marks)
    codes[at] = '/'
  }
}
