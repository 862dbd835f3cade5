// Reads the district file: its year, codes and thresholds, and each school's calendar. README.md
// describes the format.
import time { Date }
import ./marks { Code, CodeTable, Mark }
import ./mask { Mask }
import ./names
import ./spells { Measure, Minimum, Threshold }
import ./year { Half, Year }

pub data District {
  year: Year,
  codes: CodeTable,
  thresholds: List<Threshold> = [],
  calendars: Map<Text, Mask> = Map(),  // the sessions when each school is open
}

pub table Problem | message: Str {
  no_year         | "the file has to start with: year FIRST-DAY LAST-DAY"
  bad_year        | "a year lasts from one day to 53 weeks"
  bad_date        | "expected a date such as 2024-09-02"
  outside_year    | "the date is outside the year"
  reversed_dates  | "the range ends before it starts"
  bad_code        | "a code is one printable ASCII character"
  repeated_code   | "a code is defined twice"
  bad_threshold   | "expected: threshold NAME SESSIONS absent|excused|unexplained"
  bad_sessions    | "expected a weekday, a date or DATE..DATE, and then am, pm or nothing"
  bad_name        | "a name {names.rule}"
  repeated_name   | "that name is already used"
  after_school    | "codes and thresholds are the whole district's, so they go before any school"
  unknown_line    | "expected a kind of mark, threshold, school, open or closed"
  no_threshold    | "the district needs at least one threshold"
}

// `line` is none if the problem is with the file as a whole.
pub data Invalid { line: Int?, problem: Problem }

pub Invalid is Shown {
  fn text(self) -> Text {
    if @line is some(line) { "line {line}: {@problem.message}" } else { @problem.message }
  }
}

pub fn parse(text: Str) -> District {
  var draft: Draft? = none
  for index, line in text.trim_prefix("\u{feff}").lines() {
    // Only a whole line can be a comment, since # is a common attendance code.
    if line.is_blank() or line.trim().starts_with("#") { continue }
    words = line.words().list()
    {
      if edit draft is some(started) { started.add(words) } else { draft = Draft.new(words) }
    } catch problem {
      fail Invalid { line: index + 1, problem }
    }
  }

  finished = draft else fail Invalid { line: none, problem: :no_year }
  if finished.district.thresholds.is_empty() { fail Invalid { line: none, problem: :no_threshold } }
  finished.district
}

// Leaves the sessions after a day out of every calendar, so that they count for nothing.
pub fn District.stop_after(edit self, day: Date) {
  end = @year.sessions_through(day)
  for _, edit calendar in @calendars { calendar.truncate(end) }
}

// A district whose file has been read up to some line.
type Draft {
  district: District,
  common_calendar: Mask,  // what each school's calendar starts as
  school: Text? = none,   // the school that `open` and `closed` lines now apply to
}

fn Draft.new(words: [Str]) -> Draft {
  ["year", first, last] = words else fail Problem.no_year
  year = Year.between(parse_date(first), parse_date(last)) else fail Problem.bad_year
  var common_calendar = Mask {}
  for session in 0..year.session_count() { common_calendar.set(session, true) }
  Draft { district: District { year, codes: CodeTable.new() }, common_calendar }
}

fn Draft.add(edit self, words: [Str]) {
  match words[0] {
    "threshold" => @add_threshold(words[1..])
    "school" => @add_school(words[1..])
    "open" => @set_sessions(words[1..], is_open: true)
    "closed" => @set_sessions(words[1..], is_open: false)
    else => @add_codes(Mark.from_name(words[0]) else fail Problem.unknown_line, words[1..])
  }
}

fn Draft.add_codes(edit self, mark: Mark, words: [Str]) {
  if @school is not none { fail Problem.after_school }
  for word in words {
    [byte] = word.bytes else fail Problem.bad_code
    code = Code.of(byte) else fail Problem.bad_code
    if not @district.codes.define(code, mark) { fail Problem.repeated_code }
  }
}

fn Draft.add_threshold(edit self, words: [Str]) {
  if @school is not none { fail Problem.after_school }
  [name, digits, measure_name] = words else fail Problem.bad_threshold
  if names.parse(name) is none { fail Problem.bad_name }
  if @district.thresholds.any(other => other.name == name) { fail Problem.repeated_name }

  number = digits.parse_digits(10) else fail Problem.bad_threshold
  minimum = Minimum.of(number) else fail Problem.bad_threshold
  measure = Measure.from_name(measure_name) else fail Problem.bad_threshold
  @district.thresholds.push(Threshold { name, minimum, measure })
}

fn Draft.add_school(edit self, words: [Str]) {
  [word] = words else fail Problem.bad_name
  name = names.parse(word) else fail Problem.bad_name
  if @district.calendars.has(name) { fail Problem.repeated_name }
  @district.calendars[name] = @common_calendar
  @school = name
}

fn Draft.set_sessions(edit self, words: [Str], is_open: Bool) {
  halves: List<Half> = match words {
    [_] => [:am, :pm]
    [_, half] => [Half.from_name(half) else fail Problem.bad_sessions]
    else => fail Problem.bad_sessions
  }

  year = @district.year
  edit calendar = if @school is some(school) {
    @district.calendars.get(school) else panic("a school gets its calendar when it's named")
  } else {
    @common_calendar
  }

  for day in parse_days(words[0], year) {
    for half in halves {
      calendar.set(year.session(day, half) else fail Problem.outside_year, is_open)
    }
  }
}

const weekdays: [Str; 7] = ["mon", "tue", "wed", "thu", "fri", "sat", "sun"]

fn parse_days(word: Str, year: Year) -> List<Date> {
  if weekdays.find(word) is some(index) {
    return year.first_day.through(year.last_day).filter(day => day.weekday() == index + 1)
  }

  (start, end) = word.cut_text("..")
  first = Date.parse(start) else fail Problem.bad_sessions
  last = Date.parse(end else start) else fail Problem.bad_sessions
  if last < first { fail Problem.reversed_dates }
  first.through(last)
}

fn parse_date(word: Str) -> Date { Date.parse(word) else fail Problem.bad_date }
