const rang = Entry {
  date: Date { year: 2024, month: 9, day: 4 },
  student: "ada",
  case: 1,
  threshold: "call",
  outcome: :done,
  note: "",
}

test "the header alone is enough, but a file needs it" {
  expect parse(each(header, "\n\"date\",student,case,threshold,outcome,\"note\"\n")) == CallFile {}
  expect parse(each("", "\n\r\n", row(rang), "date,student\n")).invalid
    == Invalid { line: 1, problem: :no_header }
}

test "any field may be quoted" {
  quoted = `"2024-09-04","ada","01","call","done","Rang, ""back soon"""`
  expect parse("{header}{quoted}\n").entries == [Entry { ..rang, note: `Rang, "back soon"` }]
}

test "any line may be blank, start with a byte-order mark or end with CR LF" {
  (mark, ending) = (each("", "\u{feff}"), each("\n", "\r\n"))
  file = "\n{header}\n{row(rang)}\n".lines().map(line => "{mark}{line}{ending}").join("")
  expect parse(file) == CallFile { entries: [rang], lines: [4] }
}

fn problem_after_one_entry(rest: [u8]) -> Problem? {
  file = parse(concat([header, row(rang), rest]))
  expect file.entries == [rang] and file.invalid?.line == 3
  file.invalid?.problem
}

test problem_after_one_entry {
  "2024-09-04,ada,1,call,done,no"       => :cut_short
  "\r"                                  => :cut_short
  [0x92, '\n']                          => :not_utf8
  "2024-09-04,ada,1,call,done,a\tb\n"   => :has_control
  "2024-09-04,ada,1,call,done,\u{7f}\n" => :has_control
  "2024-09-04,ada,1,call,done,\u{85}\n" => :has_control
  "2024-09-04,ada,1,call,done,\r\r\n"   => :has_control
  "2024-09-04,ada,1,call,done,\"\n\"\n" => :bad_quotes
  "2024-09-04,ada,1,call,done,a\"b\n"   => :bad_quotes
  "2024-09-04,ada,1,call,done,\"a\"b\n" => :bad_quotes
  "2024-09-04,ada,1,call,done\n"        => :not_six_fields
  "2024-09-04,ada,1,call,done,a,b\n"    => :not_six_fields
  " \n"                                 => :not_six_fields
  "\"\"\n"                              => :not_six_fields
  "2024-09-31,ada,1,call,done,\n"       => :bad_date
  header                                => :bad_date
  "2024-09-04,ada,+1,call,done,\n"      => :bad_case
  "2024-09-04,ada,1,call,Done,\n,\n"    => :bad_outcome
}

fn written_note(note: Str) -> Text {
  row(Entry { ..rang, note }).trim_prefix("2024-09-04,ada,1,call,done,").trim_suffix("\n")
}

test written_note {
  ""            => ""
  " =it's é; "  => " =it's é; "
  "out, or ill" => `"out, or ill"`
  `"ill"`       => `"""ill"""`
}

test "a row reads back as it was written, unless its note has a control character" (
  note: Text,
  outcome: Outcome,
  case: Size,
) {
  entry = Entry { ..rang, case, outcome, note: "{note}." }
  has_control = note.char_list().any(char => Int(char) < 32 or 127 <= Int(char) < 160)
  file = parse(header + row(entry))
  expect (file.invalid is not none) == has_control
  if not has_control { expect file.entries == [entry] }
}

test "any bytes are either read or refused" (bytes: List<u8>) {
  file = parse(concat([header, each("", "2024-09-04,ada,1,call,done,"), bytes, "\n"]))
  expect file.lines.size == file.entries.size
}
