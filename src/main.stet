// The command line. README.md describes the commands and their files.
import cli
import io
import system
import time { Date }
import zone
import ./district { District }
import ./marks { Marks }
import ./registers
import ./reports
import ./spells

// Finds unbroken spells of absence in a district's attendance registers.
type Command =
  | totals(Inputs)  // count each student's sessions
  | find(Inputs)    // list the spells that meet a threshold

data Inputs {
  district: cli.File,   // the year, codes, thresholds and calendars
  registers: cli.File,  // a line of STUDENT,SCHOOL,CODES for each student
  as_of: Date?,         // the last day to count, if not today
}

Command is cli.Cli

Inputs is cli.Cli {
  district as "DISTRICT", registers as "REGISTERS", as_of as "--as-of DATE"
}

data Failure { exit_code: u8, message: Text }

fn refusal(message: Str) -> Failure { Failure { exit_code: 1, message } }
fn read_failure(message: Str) -> Failure { Failure { exit_code: 2, message } }
fn write_failure(message: Str) -> Failure { Failure { exit_code: 3, message } }

// Schools enter some absences in advance, and those mustn't count until they've happened.
fn last_day_to_count(as_of: Date?) -> Date {
  local = zone.local(system.time_zone()) catch e { fail read_failure("{e}") }
  today = local.to_local(Clock.now()).date
  day = as_of else today
  if day > today { fail refusal("--as-of {day} is in the future") }
  day
}

fn load_district(file: cli.File, as_of: Date) -> District {
  text = io.read_text(file.path()) catch e { fail read_failure(e.unquoted()) }
  var loaded = district.parse(text) catch e { fail refusal("{file.text()}: {e}") }
  loaded.stop_after(as_of)
  loaded
}

inline fn scan_registers<R: Copy + Owned>(
  file: cli.File,
  district: District,
  summarize: concurrent fn(Marks) -> R,
) -> Map<Text, R> {
  registers.scan(io.reader(file.path()), district, summarize) catch e {
    fail match e {
      registers.Invalid(invalid) => refusal("{file.text()}: {invalid}")
      io.Error(error) => read_failure(error.unquoted())
    }
  }
}

fn print(report: Str) {
  io.write_stdout(report) catch e { fail write_failure("the report is incomplete: {e}") }
}

fn print_totals(inputs: Inputs) {
  district = load_district(inputs.district, last_day_to_count(inputs.as_of))
  print(reports.totals(scan_registers(inputs.registers, district, marks => marks.totals())))
}

fn find_spells(file: cli.File, district: District) -> Map<Text, List<spells.Spell>> {
  scan_registers(file, district, marks => spells.find(marks, district.thresholds))
}

fn print_spells(inputs: Inputs) {
  district = load_district(inputs.district, last_day_to_count(inputs.as_of))
  students = find_spells(inputs.registers, district)
  print(reports.spell_list(students, district.year, district.thresholds))
}

fn run(command: Command) {
  match command {
    :totals(inputs) => print_totals(inputs)
    :find(inputs) => print_spells(inputs)
  }
}

fn main() -> u8 {
  command = cli.read<Command>("spells") catch e { return cli.report(e) }
  run(command) catch failure {
    return io.report(failure.exit_code, "spells: {system.unquoted_line(failure.message)}")
  }

  0
}
