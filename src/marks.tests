import ./fixtures
import ./model
import ./year { SessionCount }

test "every session gets the mark that the model gives it" (seed: u64, size: SessionCount) {
  slots = model.made_up_year(seed, each(size, max_sessions))
  marks = fixtures.marks_of(slots)
  for session in 0..max_sessions {
    meaning = if session < slots.size { model.meaning(slots[session]) } else { "closed" }
    expect marks.present.has(session) == (meaning == "present")
    expect marks.excused.has(session) == (meaning == "excused")
    expect marks.unexplained.has(session) == (meaning == "unexplained")
    expect marks.unrecorded.has(session) == (meaning == "unrecorded")
  }
}

test "open sessions past the end of the codes are unrecorded" {
  open = fixtures.open_sessions(List.filled(100, model.Slot { code: '/', is_open: true }))
  marks = fixtures.code_table().classify("NNN", open)
  expect marks.unexplained.count() == 3 and marks.unrecorded.count() == 97
}

test "defining a code lets in that byte and no other" {
  for code in u8('!')..=u8('~') {
    var codes = CodeTable.new()
    expect codes.define(code, Mark.all[code % 4])
    for byte in u8(0)..=u8(255) {
      if byte == code or byte == ' ' {
        expect codes.classify([byte], Mask {}) == Marks {}
      } else {
        expect codes.classify([byte], Mask {}) fails UnknownCode { session: 0 }
      }
    }
  }
}

test "a code has one meaning" {
  var codes = fixtures.code_table()
  expect not codes.define(each('N', ' '), each(Mark.all))
}

test "the first unknown code is the one reported" {
  codes = "/".repeat(700) + "??"
  expect fixtures.code_table().classify(codes, Mask {}) fails UnknownCode { session: 700 }
}
