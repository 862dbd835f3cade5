import ./fixtures
import ./model
import ./year { SessionCount, max_sessions }

test "every session gets the mark that the model gives it" (seed: u64, size: SessionCount) {
  slots = model.made_up_year(seed, each(size, max_sessions))
  marks = fixtures.marks_of(slots)
  for session in 0..max_sessions {
    meaning = if session < slots.size { model.meaning(slots[session]) } else { "closed" }
    expect marks.present.has(session) == (meaning == "present")
    expect marks.excused.has(session) == (meaning == "excused")
    expect marks.unexplained.has(session) == (meaning == "unexplained")
    expect marks.unrecorded.has(session) == (meaning == "unrecorded")
  }
}

test "open sessions past the end of the codes are unrecorded, whatever was there before" {
  slots = List.filled(100, model.Slot { code: 'N', is_open: true })
  var marks = fixtures.marks_of(slots)
  line = each("NNN", "NNN\n" + "/IN".repeat(50))
  expect fixtures.code_table().classify(line, fixtures.open_sessions(slots), edit marks) == 3
  expect marks.totals() == Totals { present: 0, excused: 0, unexplained: 3, unrecorded: 97 }
}

test "defining a code lets in that byte and no other" {
  for code in u8('!')..=u8('~') {
    var codes = CodeTable.new(), marks = Marks {}
    expect codes.define(code, Mark.all[code % 4])
    for byte in u8(0)..=u8(255) {
      expect codes.classify([byte], Mask.new(), edit marks) == Int(byte == code or byte == ' ')
      expect marks == Marks {}
    }
  }
}

test "a code has one meaning" {
  var codes = fixtures.code_table()
  expect not codes.define(each('N', ' '), each(Mark.all))
}

test "the codes end at the first unknown byte" {
  var marks = Marks {}
  expect fixtures.code_table().classify("/".repeat(700) + "??/", Mask.new(), edit marks) == 700
}
