// These tests run the real main on a simulated machine, whose date is 2027-03-01.
import file_details
import random
import server/scenarios { CommandResult, read_file_bytes, run_command, write_file }
import ./plain

pub const sample_district: Str = embed "../sample/district.txt"
pub const sample_registers: Str = embed "../sample/registers.csv"

// Ada's absence on the Friday turns out to have been an illness.
pub const corrected_registers = sample_registers.replace("NN########NN", "II########NN")

pub fn with_sample(scene: fn()) {
  scenarios.run(
    main,
    autostart: false,
    files: [("district", sample_district), ("registers", sample_registers)],
    scene,
  )
}

pub const update = "update district registers --casebook book"
pub const list_cases = "cases --casebook book"
pub const record = "record calls --casebook book"
pub const history = "history --casebook book"
pub const list_due = "due --casebook book"

pub fn printed(lines: Str) -> CommandResult { CommandResult { stdout: "{lines}\n" } }

pub fn failed(exit_code: u8, message: Str) -> CommandResult {
  CommandResult { exit_code, stderr: "spells: {message}\n" }
}

pub fn warnings(missing: [Text]) -> Text {
  missing
    .map(name => "spells: {name} isn't in the registers, so their cases stay as they were\n")
    .join("")
}

// Runs a command that has to succeed, and returns its report without the header.
pub fn rows(command: Str) -> List<Text> {
  outcome = run_command(command)
  expect outcome.exit_code == 0 and outcome.stderr == ""
  outcome.stdout.lines()[1..].map(line => copy line)
}

pub const open_every_day = """
  year 2024-09-02 2025-07-18
  present / L
  excused I
  unexplained N
  unrecorded -
  threshold call 4 unexplained
  threshold welfare 10 absent
  school oak
  """

const students: List<Text> = ["ada", "ben", "cleo", "dev", "eli", "fay", "gus"]

// Updates the casebook with the codes of the first few of those students, on a day in September.
pub fn night(day: Int, codes: Str, district: Str = open_every_day) -> List<Text> {
  var lines = ""
  for index, marks in codes.words().list() { lines.add("{students[index]},oak,{marks}\n") }

  write_file("district", district)
  write_file("registers", lines)
  rows("{update} --as-of 2024-09-{day}")
}

// Ada's codes, and four spells for each of the others, so that a change to hers is saved as a
// patch.
pub fn night_for_ada(codes: Str) -> List<Text> {
  night(12, codes + " NNNN/NNNN/NNNN/NNNN".repeat(4))
}

// Case 1 is merged into 2, is reopened when the dates of case 2 are gone, and is merged into 3.
pub const twice_merged = "NNNN/NNNN/NNNN NNNNNNNNN/NNNN NNNN//////NNNN NNNNNNNNNNNNNN"

// Gives each waiting case of Ada's as its number and the last three columns.
pub fn due_for_ada() -> List<Text> {
  rows(list_due).filter(row => row.contains(",ada,")).map(row => {
    columns = row.split(',').list()
    "{columns[0]}: {columns[9..].join(",")}"
  })
}

pub const three_schools = "{open_every_day}\nschool elm\nclosed 2024-09-03\nschool ash\n"
const first_night = "ada,oak,NNNN//\nben,elm,NN//NN//\ncleo,oak,//II--\ndev,elm,//////\n"

pub fn with_three_schools(scene: fn()) {
  with_sample(() => {
    write_file("district", three_schools)
    write_file("registers", first_night)
    scene()
  })
}

pub fn write_calls(lines: Str) { write_file("calls", "{call_file.header}{lines}\n") }

pub fn record_lines(lines: Str) {
  write_calls(lines)
  expect run_command(record) == CommandResult {}
}

pub const cleo_rung = "2024-09-20,cleo,2,call,done,"
pub const cleo_tried = "2024-09-20,cleo,2,welfare,tried,"

// The casebook has one entry, and the file has another.
pub fn with_entries(scene: fn()) {
  with_sample(() => {
    expect rows(update).size == 3
    record_lines(cleo_rung)
    write_calls(cleo_tried)
    scene()
  })
}

pub fn saved_file(name: Str) -> List<u8> {
  read_file_bytes("book/{name}") else panic("the file wasn't saved")
}

pub fn set_mode(name: Str, mode: Int) {
  scenarios.main_host().run_function(() => file_details.chmod("book/{name}", mode))
}

pub fn mode_of(name: Str) -> Int? {
  scenarios.main_host().run_function(() => file_details.metadata("book/{name}", true)?.mode)
}

const unpaired_advice = "it needs both `cases` and `patches`, from the same update"

pub fn expect_unpaired() {
  for command in [list_cases, update, list_cases] {
    expect run_command(command) == failed(1, "book: the casebook is damaged: {unpaired_advice}")
  }
}

// With this many more cases in the casebook, a correction to the sample's is saved as a patch.
pub const many_absent = List.filled_by(40, n => "s{n},oakfield,NNNN/\n").join("")

// Gives each of those students a second case, so that the pages are saved again.
pub const many_absent_again = many_absent.replace("NNNN/", "NNNN/NNNNN")

pub fn with_patched_book(scene: fn()) {
  with_sample(() => {
    write_file("registers", many_absent + sample_registers)
    expect rows("{update} --as-of 2024-09-13").size == 42
    pages = saved_file("cases")
    expect rows("{update} --as-of 2024-09-20").size == 2
    expect saved_file("cases") == pages
    scene()
  })
}

test "totals follow each school's calendar" with scenarios {
  with_sample(() => {
    expect run_command("totals district registers --as-of 2024-09-20") == printed("""
      student,possible,present,excused,unexplained,unrecorded
      ada,26,22,0,4,0
      ben,28,23,0,5,0
      cleo,26,12,0,12,2
      dev,28,21,0,1,6
      eli,28,21,2,5,0
      """)
  })
}

test "spells are listed with their dates and the thresholds that they meet" with scenarios {
  with_sample(() => {
    expect run_command("find district registers") == printed("""
      student,first,last,excused,unexplained,unrecorded,returned,thresholds
      ada,2024-09-06 am,2024-09-11 pm,0,4,0,2024-09-12 am,call
      cleo,2024-09-12 am,2024-09-20 pm,0,12,2,,call welfare
      eli,2024-09-14 am,2024-09-17 pm,0,5,0,2024-09-18 am,call
      """)
    expect rows("find district registers --as-of 2024-09-10").is_empty()
  })
}

test "absences that were entered in advance don't count yet" with scenarios {
  with_sample(() => {
    write_file(
      "district",
      "year 2027-02-28 2027-03-05\nexcused I\nthreshold call 5 absent\nschool oak",
    )
    write_file("registers", "ada,oak,IIIIIIII\n")
    expect rows("totals district registers") == ["ada,4,0,4,0,0"]
    expect run_command("totals district registers --as-of 2027-03-02")
      == failed(1, "--as-of 2027-03-02 is in the future")
  })
}

test "a file that's wrong or missing is named, and nothing is printed" with scenarios {
  with_sample(() => {
    write_file("typo", "ada,oakfield,//\nben,oakfield,//?\n")
    expect run_command("totals district typo")
      == failed(1, "typo: line 2: the code for 2024-09-03 am isn't in the district file")
    expect run_command("totals registers district")
      == failed(1, "registers: line 1: the file has to start with: year FIRST-DAY LAST-DAY")
    expect run_command(each("totals district gone", "totals gone registers"))
      == failed(2, "gone: no such file or folder")
  })
}

test "a district file that isn't UTF-8 is refused" with scenarios {
  with_sample(() => {
    in_utf16 = concat([[0xff, 0xfe], sample_district.bytes.flat_map(byte => [byte, 0])])
    write_file("district", each(concat(["# St Mary", [0x92], "s\n", sample_district]), in_utf16))
    expect run_command(each(update, "find district registers", "totals district registers"))
      == failed(1, "district: it isn't UTF-8 text")
  })
}

test "a district file gives exit code 2 only if it can't be read, whatever is in it" (
  bytes: List<u8>,
) with scenarios {
  with_sample(() => {
    write_file("district", concat([bytes, "\nnonsense\n"]))
    outcome = run_command("totals district registers")
    expect outcome.exit_code == 1 and outcome.stdout == ""
    expect outcome.stderr.starts_with("spells: district: ")

    scenarios.main_host().run_function(() => file_details.chmod("district", 0))
    expect run_command("totals district registers").exit_code == 2
  })
}

test "a case is listed when it opens, escalates, is withdrawn or reopens" with scenarios {
  with_sample(() => {
    expect run_command("{update} --as-of 2024-09-13") == printed("""
      change,case,student,first,last,excused,unexplained,unrecorded,returned,thresholds
      new,1,ada,2024-09-06 am,2024-09-11 pm,0,4,0,2024-09-12 am,call
      new,2,cleo,2024-09-12 am,2024-09-13 pm,0,4,0,,call
      """)
    expect rows("{update} --as-of 2024-09-16").is_empty()

    write_file("registers", corrected_registers)
    expect rows("{update} --as-of 2024-09-20") == [
      "withdrawn,1,ada,2024-09-06 am,2024-09-11 pm,0,4,0,2024-09-12 am,call",
      "escalated,2,cleo,2024-09-12 am,2024-09-20 pm,0,12,2,,call welfare",
      "new,3,eli,2024-09-14 am,2024-09-17 pm,0,5,0,2024-09-18 am,call",
    ]

    write_file("registers", sample_registers)
    expect rows(update) == ["reopened,1,ada,2024-09-06 am,2024-09-11 pm,0,4,0,2024-09-12 am,call"]
  })
}

test "a case carries on when its first days are cleared or declared closed" with scenarios {
  with_sample(() => {
    write_file("registers", "ada,oakfield,NNNN\n")
    expect rows(update).size == 1
    (closure, codes) = each(("", "----NNNN"), ("closed 2024-09-02..2024-09-03\n", "NNNNNNNN"))
    write_file("district", sample_district.replace("closed sat\n", "closed sat\n{closure}"))
    write_file("registers", "ada,oakfield,{codes}\n")
    expect rows(update).is_empty()
    expect rows(list_cases) == ["1,ada,2024-09-04 am,2024-09-05 pm,0,4,0,,call"]
  })
}

test "a case stays with its own absences, and a later spell is listed as new" with scenarios {
  with_sample(() => {
    write_file("registers", "ada,oakfield,NNNNNN\n")
    expect rows(update) == ["new,1,ada,2024-09-02 am,2024-09-04 pm,0,6,0,,call"]

    // She was in on Wednesday morning after all, and that afternoon's mark is cleared.
    write_file("registers", "ada,oakfield,NNNN/-NNNN\n")
    expect rows(update) == ["new,2,ada,2024-09-05 am,2024-09-06 pm,0,4,0,,call"]
    expect rows(list_cases)[0] == "1,ada,2024-09-02 am,2024-09-03 pm,0,4,0,2024-09-04 am,call"
  })
}

test "a student who is left out of the registers keeps their case" with scenarios {
  with_sample(() => {
    expect rows(update).size == 3
    write_file("fewer", sample_registers.cut('\n').1 else "")
    outcome = run_command("update district fewer --casebook book")
    expect outcome.exit_code == 0 and outcome.stdout.lines().size == 1
    expect outcome.stderr
      == "spells: ada isn't in the registers, so their cases stay as they were\n"
    expect rows(update).is_empty()
  })
}

test "a case from after the end of a shortened year is withdrawn with its dates" with scenarios {
  with_sample(() => {
    write_file("registers", "ada,oakfield,//NNNN\n")
    expect rows(update).size == 1
    write_file("district", "year 2024-09-02 2024-09-02\nthreshold call 4 absent\nschool oakfield")
    write_file("registers", "ada,oakfield,\n")
    expect rows(update) == ["withdrawn,1,ada,2024-09-03 am,2024-09-04 pm,0,4,0,,call"]
  })
}

test "an update that's refused leaves the casebook alone" with scenarios {
  with_sample(() => {
    expect rows(update).size == 3
    saved = read_file_bytes("book/cases") else panic("the update saved nothing")
    expect run_command("{update} --as-of 2024-09-05")
      == failed(1, "book: the casebook already runs to 2027-03-01, and can't go back")

    write_file("next", "year 2025-09-01 2026-07-17\nthreshold call 4 absent")
    expect run_command("update next registers --casebook book")
      == failed(1, "book: the casebook is for the year that began on 2024-09-02")

    write_file("registers", corrected_registers + "fay\n")
    expect run_command(update) == failed(1, "registers: line 6: expected STUDENT,SCHOOL,CODES")
    expect read_file_bytes("book/cases") == saved

    write_file("book/cases", saved[..each(0, saved.size / 2, saved.size - 1)])
    expect run_command(update) == failed(1, "book: the casebook is damaged")
  })
}

test "an empty register file is refused, and doesn't move the casebook's date on" with scenarios {
  with_sample(() => {
    expect rows("{update} --as-of 2024-09-12").size == 1
    write_file("empty", "")
    expect run_command("update district empty --casebook book --as-of 2024-09-20")
      == failed(1, "empty: there are no students in the file")
    expect rows("{update} --as-of 2024-09-13").size == 1
  })
}

test "whatever blank lines they have, registers are accepted just if they have a student" (
  seed: u64,
) with scenarios {
  with_sample(() => {
    expect rows("{update} --as-of 2024-09-13").size == 2
    saved = (saved_file("cases"), saved_file("patches"))
    var rng = random.new(seed)
    blanks = List
      .filled_by(rng.below(4), _ => {
        ["", "\u{feff}"][rng.below(2)] + ["\n", "\r\n"][rng.below(2)]
      })
      .join("")

    for ending in ["", "\u{feff}", "\r"] {
      write_file("registers", blanks + ending)
      for command in [update, "find district registers", "totals district registers"] {
        expect run_command(command) == failed(1, "registers: there are no students in the file")
      }
    }

    expect (saved_file("cases"), saved_file("patches")) == saved
    write_file("registers", "{blanks}ada,oakfield,\n{blanks}")
    expect rows("totals district registers --as-of 2024-09-03") == ["ada,4,0,0,0,4"]
    expect rows("find district registers").is_empty()
    expect run_command(update).exit_code == 0
  })
}

test "the standing cases are listed as the last update left them" with scenarios {
  with_sample(() => {
    expect run_command(list_cases) == failed(2, "book: there's no casebook here")
    expect rows("{update} --as-of 2024-09-13").size == 2
    write_file("registers", corrected_registers)
    expect rows("{update} --as-of 2024-09-16").size == 1
    expect run_command(list_cases) == printed("""
      case,student,first,last,excused,unexplained,unrecorded,returned,thresholds
      2,cleo,2024-09-12 am,2024-09-16 pm,0,6,0,,call
      """)
  })
}

test "night after night, the reports are the plain version's" (seed: u64) with scenarios {
  with_sample(() => {
    var rng = random.new(seed), book = plain.Casebook.new()
    var made_up = plain.made_up_district(edit rng, student_count: 6, days: 1 + rng.below(40))
    for _ in 0..4 {
      var tonight = made_up.next_night(edit rng)
      if rng.below(16) == 0 { tonight.students.clear() }
      write_file("district", tonight.file())
      write_file("registers", tonight.registers())
      if tonight.students.is_empty() {
        expect run_command(update) == failed(1, "registers: there are no students in the file")
        continue
      }

      stdout = book.update(tonight)
      stderr = warnings(book.unchecked(tonight))
      expect run_command(update) == CommandResult { stdout, stderr }
      expect run_command(list_cases) == CommandResult { stdout: book.cases() }
      expect run_command("find district registers") == CommandResult { stdout: tonight.find() }
      expect run_command("totals district registers") == CommandResult { stdout: tonight.totals() }

      expect run_command(list_due) == CommandResult { stdout: book.due() }
      calls = book.made_up_calls(edit rng)
      write_file("calls", plain.calls_file(calls))
      outcome = run_command(record)
      if book.record(calls) is some(index) {
        expect outcome.exit_code == 1
          and outcome.stderr.starts_with("spells: calls: line {index + 2}: ")
      } else {
        expect outcome == CommandResult {}
      }

      expect run_command(history) == CommandResult { stdout: book.history() }
    }
  })
}

// This doesn't use the plain version's cases, so it can't share a mistake with them.
test "a call about any row that has ever stood can be recorded after every later update" (seed: u64)
    with scenarios {
  with_sample(() => {
    var rng = random.new(seed), calls = Set<Text>()
    var made_up = plain.made_up_district(edit rng, student_count: 6, days: 3 + rng.below(10))
    for night in 0..4 {
      _ = made_up.next_night(edit rng)
      write_file("district", made_up.file())
      write_file("registers", made_up.registers())
      _ = rows(update)
      for row in rows(list_cases) {
        [case, student, first, _, _, _, _, _, met] =
          row.split(',').list() else panic("the row has other columns")
        for threshold in met.words() { calls.add("{first[..10]},{student},{case},{threshold}") }
      }

      // With a new note, none is skipped as a repeat.
      record_lines(calls.map(call => "{call},tried,{night}").join("\n"))
    }
  })
}

test "an option that's given twice is refused by name, and nothing is printed or saved"
    with scenarios {
  with_three_schools(() => {
    for (command, option) in [
      ("find district registers --school oak --school elm", "--school"),
      ("totals district registers --school oak --school=oak", "--school"),
      ("update --school oak district registers --casebook book --school elm", "--school"),
      ("{update} --as-of 2024-09-05 --as-of 2024-09-06", "--as-of"),
      ("{update} --casebook book", "--casebook"),
      ("{list_cases} --casebook other", "--casebook"),
      ("{record} --casebook other", "--casebook"),
      ("{list_due} --casebook other", "--casebook"),
      ("{history} --student ada --student ben", "--student"),
    ] {
      outcome = run_command(command)
      expect outcome.exit_code == 2 and outcome.stdout == ""
      expect outcome.stderr.contains("{option} was given twice")
    }

    expect not scenarios.main_host().run_function(() => io.exists("book"))
  })
}

test "night after night, one school's reports are the plain version's" (seed: u64) with scenarios {
  with_sample(() => {
    var rng = random.new(seed), book = plain.Casebook.new()
    var made_up = plain.made_up_district(edit rng, student_count: 6, days: 1 + rng.below(40))
    for _ in 0..4 {
      made_up.move_a_student(edit rng)
      (tonight, school) = (made_up.next_night(edit rng), rng.below(3))
      if tonight.students.is_empty() { continue }
      write_file("district", tonight.file())
      write_file("registers", tonight.registers())

      (own, inputs) = (tonight.only(school), "district registers --school s{school}")
      expect run_command("totals {inputs}") == CommandResult { stdout: own.totals() }
      expect run_command("find {inputs}") == CommandResult { stdout: own.find() }
      expect run_command("update {inputs} --casebook book")
        == CommandResult { stdout: book.update(own), stderr: warnings(book.unchecked(tonight)) }
      expect run_command(list_cases) == CommandResult { stdout: book.cases() }
    }
  })
}

// This doesn't use the plain version's cases, so it can't share a mistake with them.
test "once every school has been updated, each spell has a case that its own officer was told of" (
  seed: u64,
) with scenarios {
  with_sample(() => {
    var rng = random.new(seed), told = Map<Text, Text>()  // each standing case's student
    var made_up = plain.made_up_district(edit rng, student_count: 6, days: 3 + rng.below(10))
    for _ in 0..2 {
      _ = made_up.next_night(edit rng)
      made_up.move_a_student(edit rng)
      write_file("district", made_up.file())
      write_file("registers", made_up.registers())
      for school in 0..3 {
        for row in rows("{update} --school s{school}") {
          [change, number, name, ..] = row.split(',').list() else panic("the row is too short")
          expect made_up.students.any(student => student.name == name and student.school == school)
          match change {
            "new" | "reopened" => {
              expect not told.has(number)
              told[number] = name
            }
            "escalated" => expect told[number] == name
            else => expect told.swap_remove(number) == name
          }
        }
      }

      standing = rows(list_cases)
      expect standing.size == told.size
      expect told.all((number, name) => standing.any(row => row.starts_with("{number},{name},")))
      expect standing.map(row => "{row.cut(',').1 else ""}").sorted()
        == rows("find district registers").sorted()
    }
  })
}
