// Made-up districts whose registers are corrected at random, night after night.
import random
import server/scenarios { CommandResult, run_command, write_file }
import ../main {
  failed, history, list_cases, list_due, record, record_lines, rows, update, warnings, with_sample,
}
import ../plain

fn write_inputs(district: plain.District) {
  write_file("district", district.file())
  write_file("registers", district.registers())
}

// Runs the night's update and reports, for one school or else for the whole district.
fn check_reports(edit book: plain.Casebook, tonight: plain.District, school: Size?) {
  covered = school.map(number => tonight.only(number)) else tonight
  inputs = "district registers" + (school.map(number => " --school s{number}") else "")
  expect run_command("update {inputs} --casebook book")
    == CommandResult { stdout: book.update(covered), stderr: warnings(book.unchecked(tonight)) }
  expect run_command("find {inputs}") == CommandResult { stdout: covered.find() }
  expect run_command("totals {inputs}") == CommandResult { stdout: covered.totals() }
  expect run_command(list_cases) == CommandResult { stdout: book.cases() }
  expect run_command(list_due) == CommandResult { stdout: book.due() }
}

fn check_recording(edit book: plain.Casebook, calls: [plain.Call]) {
  write_file("calls", plain.calls_file(calls))
  outcome = run_command(record)
  if book.record(calls) is some(index) {
    expect outcome.exit_code == 1
      and outcome.stderr.starts_with("spells: calls: line {index + 2}: ")
  } else {
    expect outcome == CommandResult {}
  }

  expect run_command(history) == CommandResult { stdout: book.history() }
}

fn check_drawn_nights(seed: u64, draw_school: fn(edit random.Rng) -> Size?) {
  var rng = random.new(seed), book = plain.Casebook.new()
  var made_up = plain.made_up_district(edit rng, student_count: 6, days: 1 + rng.below(40))
  for _ in 0..4 {
    made_up.move_a_student(edit rng)
    var tonight = made_up.next_night(edit rng)
    if rng.below(16) == 0 { tonight.students.clear() }
    write_inputs(tonight)
    if tonight.students.is_empty() {
      expect run_command(update) == failed(1, "registers: there are no students in the file")
      continue
    }

    check_reports(edit book, tonight, draw_school(edit rng))
    check_recording(edit book, book.made_up_calls(edit rng))
  }
}

test "night after night, the reports are the plain version's" (seed: u64) with scenarios {
  with_sample(() => check_drawn_nights(seed, (edit _) => none))
}

test "night after night, one school's reports are the plain version's" (seed: u64) with scenarios {
  with_sample(() => check_drawn_nights(seed, (edit rng) => rng.below(3)))
}

// This doesn't use the plain version's cases, so it can't share a mistake with them.
test "a call about any row that has ever stood can be recorded after every later update" (seed: u64)
    with scenarios {
  with_sample(() => {
    var rng = random.new(seed), calls = Set<Text>()
    var made_up = plain.made_up_district(edit rng, student_count: 6, days: 3 + rng.below(10))
    for night in 0..4 {
      _ = made_up.next_night(edit rng)
      write_inputs(made_up)
      _ = rows(update)
      for row in rows(list_cases) {
        [case, student, first, _, _, _, _, _, met] =
          row.split(',').list() else panic("the row has other columns")
        for threshold in met.words() { calls.add("{first[..10]},{student},{case},{threshold}") }
      }

      // With a new note, none is skipped as a repeat.
      record_lines(calls.map(call => "{call},tried,{night}").join("\n"))
    }
  })
}

// This doesn't use the plain version's cases, so it can't share a mistake with them.
test "once every school has been updated, each spell has a case that its own officer was told of" (
  seed: u64,
) with scenarios {
  with_sample(() => {
    var rng = random.new(seed), told = Map<Text, Text>()  // each standing case's student
    var made_up = plain.made_up_district(edit rng, student_count: 6, days: 3 + rng.below(10))
    for _ in 0..2 {
      _ = made_up.next_night(edit rng)
      made_up.move_a_student(edit rng)
      write_inputs(made_up)
      for school in 0..3 {
        for row in rows("{update} --school s{school}") {
          [change, number, name, ..] = row.split(',').list() else panic("the row is too short")
          expect made_up.students.any(student => student.name == name and student.school == school)
          match change {
            "new" | "reopened" => {
              expect not told.has(number)
              told[number] = name
            }
            "escalated" => expect told[number] == name
            else => expect told.swap_remove(number) == name
          }
        }
      }

      standing = rows(list_cases)
      expect standing.size == told.size
      expect told.all((number, name) => standing.any(row => row.starts_with("{number},{name},")))
      expect standing.map(row => "{row.cut(',').1 else ""}").sorted()
        == rows("find district registers").sorted()
    }
  })
}
