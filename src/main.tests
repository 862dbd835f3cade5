// What the tests in end_to_end/ share. They run the real main on a simulated machine, whose date is
// 2027-03-01.
import file_details
import server/scenarios { CommandResult, read_file_bytes, run_command, write_file }

pub const sample_district: Str = embed "../sample/district.txt"
pub const sample_registers: Str = embed "../sample/registers.csv"

// Ada's absence on the Friday turns out to have been an illness.
pub const corrected_registers = sample_registers.replace("NN########NN", "II########NN")

pub fn with_sample(scene: fn()) {
  scenarios.run(
    main,
    autostart: false,
    files: [("district", sample_district), ("registers", sample_registers)],
    scene,
  )
}

pub const update = "update district registers --casebook book"
pub const list_cases = "cases --casebook book"
pub const record = "record calls --casebook book"
pub const history = "history --casebook book"
pub const list_due = "due --casebook book"

pub fn printed(lines: Str) -> CommandResult { CommandResult { stdout: "{lines}\n" } }

pub fn failed(exit_code: u8, message: Str) -> CommandResult {
  CommandResult { exit_code, stderr: "spells: {message}\n" }
}

pub fn warnings(missing: [Text]) -> Text {
  missing
    .map(name => "spells: {name} isn't in the registers, so their cases stay as they were\n")
    .join("")
}

// Runs a command that has to succeed, and returns its report without the header.
pub fn rows(command: Str) -> List<Text> {
  outcome = run_command(command)
  expect outcome.exit_code == 0 and outcome.stderr == ""
  outcome.stdout.lines()[1..].map(line => copy line)
}

pub const open_every_day = """
  year 2024-09-02 2025-07-18
  present / L
  excused I
  unexplained N
  unrecorded -
  threshold call 4 unexplained
  threshold welfare 10 absent
  school oak
  """

const students: List<Text> = ["ada", "ben", "cleo", "dev", "eli", "fay", "gus"]

// Updates the casebook with the codes of the first few of those students, on a day in September.
pub fn night(day: Int, codes: Str, district: Str = open_every_day) -> List<Text> {
  var lines = ""
  for index, marks in codes.words().list() { lines.add("{students[index]},oak,{marks}\n") }

  write_file("district", district)
  write_file("registers", lines)
  rows("{update} --as-of 2024-09-{day}")
}

// Ada's codes, and four spells for each of the others, so that a change to hers is saved as a
// patch.
pub fn night_for_ada(codes: Str) -> List<Text> {
  night(12, codes + " NNNN/NNNN/NNNN/NNNN".repeat(4))
}

// Case 1 is merged into 2, is reopened when the dates of case 2 are gone, and is merged into 3.
pub const twice_merged = "NNNN/NNNN/NNNN NNNNNNNNN/NNNN NNNN//////NNNN NNNNNNNNNNNNNN"

// Gives each waiting case of Ada's as its number and the last three columns.
pub fn due_for_ada() -> List<Text> {
  rows(list_due).filter(row => row.contains(",ada,")).map(row => {
    columns = row.split(',').list()
    "{columns[0]}: {columns[9..].join(",")}"
  })
}

pub const three_schools = "{open_every_day}\nschool elm\nclosed 2024-09-03\nschool ash\n"
const first_night = "ada,oak,NNNN//\nben,elm,NN//NN//\ncleo,oak,//II--\ndev,elm,//////\n"

pub fn with_three_schools(scene: fn()) {
  with_sample(() => {
    write_file("district", three_schools)
    write_file("registers", first_night)
    scene()
  })
}

pub fn write_calls(lines: Str) { write_file("calls", "{call_file.header}{lines}\n") }

pub fn record_lines(lines: Str) {
  write_calls(lines)
  expect run_command(record) == CommandResult {}
}

pub const cleo_rung = "2024-09-20,cleo,2,call,done,"
pub const cleo_tried = "2024-09-20,cleo,2,welfare,tried,"

// The casebook has one entry, and the file has another.
pub fn with_entries(scene: fn()) {
  with_sample(() => {
    expect rows(update).size == 3
    record_lines(cleo_rung)
    write_calls(cleo_tried)
    scene()
  })
}

pub fn saved_file(name: Str) -> List<u8> {
  read_file_bytes("book/{name}") else panic("the file wasn't saved")
}

pub fn set_mode(name: Str, mode: Int) {
  scenarios.main_host().run_function(() => file_details.chmod("book/{name}", mode))
}

pub fn mode_of(name: Str) -> Int? {
  scenarios.main_host().run_function(() => file_details.metadata("book/{name}", true)?.mode)
}

const unpaired_advice = "it needs both `cases` and `patches`, from the same update"

pub fn expect_unpaired() {
  for command in [list_cases, update, list_cases] {
    expect run_command(command) == failed(1, "book: the casebook is damaged: {unpaired_advice}")
  }
}

// With this many more cases in the casebook, a correction to the sample's is saved as a patch.
pub const many_absent = List.filled_by(40, n => "s{n},oakfield,NNNN/\n").join("")

// Gives each of those students a second case, so that the pages are saved again.
pub const many_absent_again = many_absent.replace("NNNN/", "NNNN/NNNNN")

pub fn with_patched_book(scene: fn()) {
  with_sample(() => {
    write_file("registers", many_absent + sample_registers)
    expect rows("{update} --as-of 2024-09-13").size == 42
    pages = saved_file("cases")
    expect rows("{update} --as-of 2024-09-20").size == 2
    expect saved_file("cases") == pages
    scene()
  })
}
