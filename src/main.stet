// The command line. README.md describes the commands and their files.
import cli
import file_changes
import io
import system
import time { Date }
import zone
import ./buffer { Buffer }
import ./call_file
import ./casebook { Casebook, Unpaired }
import ./cells { Dates, Labels }
import ./cover { Cover }
import ./district { District }
import ./due
import ./entries
import ./marks { Marks }
import ./pages { Damaged }
import ./printer
import ./registers
import ./reports
import ./revision { Revision }
import ./roll { Roll }
import ./sifting
import ./spells
import ./summaries { Summaries }

// Finds unbroken spells of absence in a district's attendance registers.
type Command =
  | totals(Inputs)     // count each student's sessions
  | find(Inputs)       // list the spells that meet a threshold
  | update(Update)     // list the cases that are new or withdrawn, and save them
  | cases(Listing)     // list the cases that stood after the last update
  | record(Recording)  // save a file of calls
  | history(History)   // list the calls that have been recorded
  | due(Listing)       // list the cases that still need a call

data Inputs {
  district: cli.File,   // the year, codes, thresholds and calendars
  registers: cli.File,  // a line of STUDENT,SCHOOL,CODES for each student
  as_of: Date?,         // the last day to count, if not today
  school: Text?,        // list only this school's students
}

data Update {
  district: cli.File,   // the year, codes, thresholds and calendars
  registers: cli.File,  // a line of STUDENT,SCHOOL,CODES for each student
  casebook: cli.File,   // the folder that keeps the year's cases
  as_of: Date?,         // the last day to count, if not today
  school: Text?,        // list and save only this school's changes
}

data Listing {
  casebook: cli.File,  // the folder that keeps the year's cases
}

data Recording {
  calls: cli.File,     // CSV with the header date,student,case,threshold,outcome,note
  casebook: cli.File,  // the folder that keeps the year's cases
}

data History {
  casebook: cli.File,  // the folder that keeps the year's cases
  student: Text?,      // list only this student's
}

Command is cli.Cli

Inputs is cli.Cli {
  district as "DISTRICT",
  registers as "REGISTERS",
  as_of as "--as-of DATE",
  school as "--school NAME"
}

Update is cli.Cli {
  district as "DISTRICT",
  registers as "REGISTERS",
  casebook as "--casebook FOLDER",
  as_of as "--as-of DATE",
  school as "--school NAME"
}

Listing is cli.Cli { casebook as "--casebook FOLDER" }
Recording is cli.Cli { calls as "CALLS", casebook as "--casebook FOLDER" }
History is cli.Cli { casebook as "--casebook FOLDER", student as "--student NAME" }

data Failure { exit_code: u8, message: Text }

fn refusal(message: Str) -> Failure { Failure { exit_code: 1, message } }
fn read_failure(message: Str) -> Failure { Failure { exit_code: 2, message } }
fn write_failure(message: Str) -> Failure { Failure { exit_code: 3, message } }

fn local_date() -> Date {
  local = zone.local(system.time_zone()) catch e { fail read_failure("{e}") }
  local.to_local(Clock.now()).date
}

// Schools enter some absences in advance, and those mustn't count until they've happened.
fn last_day_to_count(as_of: Date?) -> Date {
  today = local_date()
  day = as_of else today
  if day > today { fail refusal("--as-of {day} is in the future") }
  day
}

fn load_district(file: cli.File, as_of: Date, school: Text?) -> District {
  text = io.read_text(file.path()) catch e {
    fail if e.reason is :not_utf8 { refusal(e.unquoted()) } else { read_failure(e.unquoted()) }
  }

  var loaded = district.parse(text) catch e { fail refusal("{file.text()}: {e}") }
  if school is some(name) and not loaded.calendars.has(name) {
    fail refusal("{file.text()}: there's no school called {name}")
  }

  loaded.chosen_school = school
  loaded.stop_after(as_of)
  loaded
}

inline fn scan_registers(
  file: cli.File,
  district: District,
  summarize: concurrent fn([Marks], edit Summaries),
  keeps_index: Bool = false,
) -> Roll {
  registers.scan(io.open(file.path()), district, summarize, keeps_index) catch e {
    fail match e {
      registers.Invalid(invalid) => refusal("{file.text()}: {invalid}")
      io.Error(error) => read_failure(error.unquoted())
    }
  }
}

inline fn print_parts(
  header: Str,
  count: Size,
  write: concurrent fn(Size) -> Buffer fails Failure,
) {
  printer.print(header, count, part => write(part)) catch printer.Unprinted(e) {
    fail incomplete(e)
  }
}

fn incomplete(e: printer.Unprinted) -> Failure {
  write_failure("the report is incomplete: {e.reason}")
}

fn print_totals(inputs: Inputs) {
  district = load_district(inputs.district, last_day_to_count(inputs.as_of), inputs.school)
  students = scan_registers(inputs.registers, district, marks.put_totals)
  print_parts(reports.totals_header, students.part_count(), part => reports.totals(students, part))
}

fn find_spells(file: cli.File, district: District, keeps_index: Bool = false) -> Roll {
  lowest = spells.Lowest.of(district.thresholds)
  scan_registers(
    file,
    district,
    (students, edit out) => sifting.put_found(students, lowest, edit out),
    keeps_index,
  )
}

fn print_spells(inputs: Inputs) {
  district = load_district(inputs.district, last_day_to_count(inputs.as_of), inputs.school)
  students = find_spells(inputs.registers, district)
  (dates, labels) = (Dates.new(district.year.first_day), Labels.new(district.thresholds))
  print_parts(reports.spells_header, students.part_count(), part => {
    reports.spell_list(students, part, dates, labels)
  })
}

// Puts a failure to read the casebook in the user's terms.
inline fn reading<T: Owned>(
  folder: cli.File,
  read: fn() -> T fails io.Error | Damaged | Unpaired,
) -> T {
  read() catch e {
    fail match e {
      Unpaired(file) => refusal("{folder.text()}: the casebook is damaged: {file.partner.advice}")
      Damaged(_) => damage(folder)
      io.Error(error) => read_failure(error.unquoted())
    }
  }
}

// Does the same for a failure to save it.
inline fn saving(folder: cli.File, save: fn() fails io.Error | Damaged) {
  save() catch e {
    fail match e {
      Damaged(_) => damage(folder)
      io.Error(error) => write_failure(error.unquoted())
    }
  }
}

fn damage(folder: cli.File) -> Failure { refusal("{folder.text()}: the casebook is damaged") }

fn no_casebook(folder: cli.File) -> Failure {
  read_failure("{folder.text()}: there's no casebook here")
}

// Waits until no other run is changing the casebook.
fn lock_casebook(folder: cli.File) -> io.Lock {
  io.make_folders(folder.path()) catch e { fail write_failure(e.unquoted()) }
  io.lock("{folder.path()}/") catch e { fail write_failure(e.unquoted()) }
}

fn update_cases(options: Update) {
  // If it's interrupted, the next run may list a case again, but none goes unlisted.
  claim before file_changes.save_by_writer(_, _, _) { io.write_stdout returned _ }
  claim before file_changes.save_by_writer(_, _, _) { printer.print returned _ }
  claim before file_changes.save_by_writer(_, _, _) { io.write_stdout never failed }
  claim before io.rename(_, _, _) { printer.print returned _ }
  claim never uses files except [
    files.read,
    io.make_folders,
    io.lock,
    io.sync,
    io.remove,
    io.stage,
    io.rename,
    file_changes.save_by_writer,
    file_changes.Writer.add,
  ]

  // Nor can a power cut keep the cases and lose their report, if that's a file that may be opened.
  claim before file_changes.save_by_writer(_, _, _) {
    after printer.print returned _ {
      io.sync(printer.destination()) returned _
        or (any io.stat(path) returned found {
          path == printer.destination() and found?.kind != :file
        })
        or io.stat(printer.destination()) failed io.Error { reason: :denied, .. }
        or io.sync(printer.destination()) failed io.Error { reason: :denied, .. }
    }
  }

  // Nothing is read until it has the lock, so a run that has waited can't undo a later correction.
  claim before io.open(_) { io.lock returned _ }
  claim before io.read_text(_, _) { io.lock returned _ }
  claim before Clock.now() { io.lock returned _ }

  folder = options.casebook
  _lock = lock_casebook(folder)
  as_of = last_day_to_count(options.as_of)
  district = load_district(options.district, as_of, options.school)
  var book = reading(folder, () => casebook.open(folder.path()))
    else Casebook.new(Cover { first_day: district.year.first_day, as_of })
  book.cover.advance(district.year, as_of) catch e { fail refusal("{folder.text()}: {e}") }
  found = find_spells(options.registers, district, keeps_index: true)
  revised = Revision.new(book, found, district.thresholds) catch e {
    fail match e {
      Damaged(_) => damage(folder)
      io.Error(error) => read_failure(error.unquoted())
    }
  }

  style = reports.Style.new(revised.cover)
  print_parts(
    reports.changes_header,
    revised.part_count(),
    part => reports.change_list(revised, part, style),
  )
  printer.sync() catch e { fail incomplete(e) }
  for student in revised.unchecked {
    io.print_error("spells: {student} isn't in the registers, so their cases stay as they were")
  }

  save_revision(revised, book, folder)
}

fn save_revision(revised: Revision, book: Casebook, folder: cli.File) {
  saving(folder, () => revised.save(book, folder.path())) catch failure {
    if not book.may_be_replaced(folder.path()) { fail failure }
    fail write_failure("{failure.message}, but the changes may be saved, so keep the report")
  }
}

fn load_calls(file: cli.File) -> call_file.CallFile {
  call_file.parse(io.read(file.path())) catch e { fail read_failure(e.unquoted()) }
}

// Like `lock_casebook`, but it doesn't make the folder.
fn lock_existing(folder: cli.File) -> io.Lock {
  io.lock("{folder.path()}/") catch e {
    fail if e.reason is :missing { no_casebook(folder) } else { read_failure(e.unquoted()) }
  }
}

fn wrong_line(file: cli.File, line: Size, message: Str) -> Failure {
  refusal("{file.text()}: line {line}: {message}")
}

fn record_calls(options: Recording) {
  // It saves the cases and entries that it has read, so nobody else may have saved since.
  claim before casebook.open(_) { io.lock returned _ }
  claim before Clock.now() { io.lock returned _ }

  // The file is read first, since it may be a pipe that's slow, or whose writer needs the lock.
  calls = load_calls(options.calls)

  folder = options.casebook
  _lock = lock_existing(folder)
  today = local_date()
  var book = reading(folder, () => casebook.open(folder.path())) else fail no_casebook(folder)
  known = reading(folder, () => book.cases_by_student())
  var all = reading(folder, () => book.read_entries())
  saved_count = all.size
  entries.record(edit all, calls.entries, known, book.cover, today) catch e {
    fail wrong_line(options.calls, calls.lines[e.index], e.problem.message)
  }

  if calls.invalid is some(e) { fail wrong_line(options.calls, e.line, e.problem.message) }
  saving(folder, () => {
    if all.size == saved_count { return book.finish_last_save(folder.path()) }
    book.save_entries(folder.path(), all)
  })
}

// Waits for another run only if that may be why the casebook's files don't agree.
fn open_without_waiting(folder: Path) -> Casebook? {
  casebook.open(folder) catch e {
    if e is io.Error(error) { fail error }
    _lock = io.lock("{folder}/", shared: true)
    casebook.open(folder)
  }
}

fn open_to_print(folder: cli.File) -> Casebook {
  book = reading(folder, () => open_without_waiting(folder.path())) else fail no_casebook(folder)

  // Nothing is printed from a casebook that's damaged further on.
  reading(folder, () => book.check())
  book
}

fn print_cases(folder: cli.File) {
  book = open_to_print(folder)
  style = reports.Style.new(book.cover)
  print_parts(reports.cases_header, book.page_count(), page => {
    reading(folder, () => reports.standing_cases(book.read_page(page), book.cover, style))
  })
}

fn print_history(options: History) {
  book = open_to_print(options.casebook)
  var listed = reading(options.casebook, () => book.read_entries())
  if options.student is some(name) { listed.retain(entry => entry.student == name) }
  print_parts(call_file.header, listed.size.ceil_div(reports.history_part_size), part => {
    reports.history(listed, part)
  })
}

fn print_due(folder: cli.File) {
  book = open_to_print(folder)
  calls = due.Calls.new(reading(folder, () => book.read_entries()))
  (style, count) = (reports.Style.new(book.cover), book.page_count())

  // The pages are gone through twice, first for the students who are still away.
  print_parts(reports.due_header, 2 * count, part => reading(folder, () => {
    page = book.read_page(part % count)
    reports.due_cases(page, has_returned: part >= count, calls, book.cover, style)
  }))
}

fn run(command: Command) {
  match command {
    :totals(inputs) => print_totals(inputs)
    :find(inputs) => print_spells(inputs)
    :update(options) => update_cases(options)
    :cases(listing) => print_cases(listing.casebook)
    :record(options) => record_calls(options)
    :history(options) => print_history(options)
    :due(listing) => print_due(listing.casebook)
  }
}

fn main() -> u8 {
  command = cli.read<Command>("spells", reject_repeats: true) catch e { return cli.report(e) }
  run(command) catch failure {
    return io.report(failure.exit_code, "spells: {system.unquoted_line(failure.message)}")
  }

  0
}
