import io
import random
import system { FakeDisk }
import ./batches
import ./call_file
import ./district
import ./due
import ./entries
import ./plain
import ./registers
import ./reports
import ./sifting

with Fs, Disk, FileInfo, FileControl = FakeDisk.new()

fn report(
  header: Str,
  count: Size,
  write: fn(Size) -> Buffer fails io.Error | pages.Damaged,
) -> Text {
  header + List.filled_by(count, part => write(part).written().utf8_lossy()).join("")
}

fn run_update(
  tonight: plain.District,
  batch_size: Size,
  page_size: Size,
  school: Size? = none,
) -> (Text, List<Text>) {
  var settings = district.parse(tonight.file())
  settings.chosen_school = school.map(number => "s{number}")
  lowest = spells.Lowest.of(settings.thresholds)
  Fs.files["registers"] = copy tonight.registers().bytes
  found = registers.scan(
    io.open("registers"),
    settings,
    (students, edit out) => sifting.put_found(students, lowest, edit out),
    keeps_index: true,
    sizes: batches.Sizes { batch: batch_size, run: 100 },
  )

  day = settings.year.first_day
  book = casebook.open("book") else Casebook.new(Cover { first_day: day, as_of: day })
  revision = Revision.new(book, found, settings.thresholds)
  style = reports.Style.new(revision.cover)
  changes = report(
    reports.changes_header,
    revision.part_count(),
    part => reports.change_list(revision, part, style),
  )
  revision.save(book, "book", page_size)
  (changes, revision.unchecked)
}

fn standing_cases() -> Text {
  book = casebook.open("book") else panic("nothing was saved")
  style = reports.Style.new(book.cover)
  report(
    reports.cases_header,
    book.page_count(),
    page => reports.standing_cases(book.read_page(page), book.cover, style),
  )
}

// Each night has an update for each school that's drawn, where none means the whole district.
fn check_drawn_nights(
  seed: u64,
  night_count: Size,
  draw_schools: fn(edit random.Rng) -> List<Size?>,
) {
  var rng = random.new(seed), expected = plain.Casebook.new()
  var made_up = plain.made_up_district(edit rng, student_count: 20, days: 3 + rng.below(10))
  io.make_folders("book")
  for _ in 0..night_count {
    made_up.move_a_student(edit rng)
    tonight = made_up.next_night(edit rng)
    for school in draw_schools(edit rng) {
      (changes, unchecked) =
        run_update(tonight, batch_size: 100 + rng.below(600), page_size: 1 + rng.below(200), school)
      expect changes == expected.update(school.map(number => tonight.only(number)) else tonight)
      expect unchecked == expected.unchecked(tonight)
      expect standing_cases() == expected.cases()
    }
  }
}

test "small parts and pages give the plain version's reports, night after night" (seed: u64) {
  check_drawn_nights(seed, night_count: 6, (edit _) => [none])
}

test "updates for one school or all, in any order, give the plain version's reports" (seed: u64) {
  check_drawn_nights(seed, night_count: 4, (edit rng) => {
    List.filled_by(1 + rng.below(3), _ => if rng.below(4) == 0 { none } else { rng.below(3) })
  })
}

test "small changes are saved as patches, until they add up" (seed: u64) {
  var rng = random.new(seed), expected = plain.Casebook.new(), saves = ""
  var tonight = plain.made_up_district(edit rng, student_count: 0, days: 4)
  tonight.calendars[0].fill(true)
  tonight.thresholds = [plain.Threshold { name: "call", minimum: 2, measure: "absent" }]
  io.make_folders("book")
  for night in 0..12 {
    for n in 0..if night == 0 { 30 } else { 1 } {
      student = plain.Student { name: "s{night}-{n}", school: 0, codes: copy "NN/NN///".bytes }
      tonight.students.insert(rng.below(tonight.students.size + 1), student)
    }

    edit corrected = tonight.students[rng.below(tonight.students.size)]
    for edit code in corrected.codes { code = "//N"[rng.below(3)] }

    pages_before = Fs.files.get("book/cases").map(file => copy file)
    (changes, _) = run_update(tonight, batch_size: 100, page_size: 1 + rng.below(100))
    expect changes == expected.update(tonight)
    expect standing_cases() == expected.cases()
    saves.add(if pages_before == Fs.files["book/cases"] { "p" } else { "W" })
  }

  expect saves.starts_with("Wpp") and saves.contains("pW")
}

test "registers that are redrawn every night give the plain version's cases" (seed: u64) {
  var rng = random.new(seed), expected = plain.Casebook.new()
  var tonight = plain.made_up_district(edit rng, student_count: 10, days: 6)
  tonight.thresholds = [plain.Threshold { name: "call", minimum: 1, measure: "absent" }]
  io.make_folders("book")
  for _ in 0..4 {
    for edit student in tonight.students {
      for edit code in student.codes { code = "/N-"[rng.below(3)] }
    }

    (changes, _) = run_update(tonight, batch_size: 1000, page_size: 1000)
    expect changes == expected.update(tonight)
  }
}

// Returns the position of the first wrong call, if there's one.
fn run_record(calls: [plain.Call]) -> Int? {
  var book = casebook.open("book") else panic("nothing was saved")
  var all = book.read_entries()
  given = call_file.parse(plain.calls_file(calls)).entries
  today = book.cover.first_day.plus_days(100) else panic("that's a date")
  entries.record(
    edit all,
    given,
    book.cases_by_student(),
    book.cover,
    today,
  ) catch entries.Refused(e) {
    return e.index
  }

  book.save_entries("book", all)
  none
}

fn due_cases() -> Text {
  book = casebook.open("book") else panic("nothing was saved")
  (calls, style) = (due.Calls.new(book.read_entries()), reports.Style.new(book.cover))
  groups = [false, true].map(has_returned => report("", book.page_count(), page => {
    reports.due_cases(book.read_page(page), has_returned, calls, book.cover, style)
  }))

  reports.due_header + groups.join("")
}

test "as spells are joined and split, the same cases are due as in the plain version" (seed: u64) {
  var rng = random.new(seed), expected = plain.Casebook.new()
  var tonight = plain.made_up_district(edit rng, student_count: 4, days: 6)
  tonight.thresholds[0] = plain.Threshold { name: "call", minimum: 1, measure: "absent" }
  for edit student in tonight.students { student.codes = copy "N/N/N/N/N/N/".bytes }
  io.make_folders("book")
  for _ in 0..8 {
    (changes, _) = run_update(tonight, batch_size: 1000, page_size: 1 + rng.below(200))
    expect changes == expected.update(tonight)
    expect due_cases() == expected.due()

    calls = expected.made_up_calls(edit rng)
    expect run_record(calls) == expected.record(calls)
    expect standing_cases() == expected.cases()
    for edit student in tonight.students {
      for _ in 0..rng.below(5) { student.codes[rng.below(12)] = "/NI-"[rng.below(4)] }
    }
  }
}
