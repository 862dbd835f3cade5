// Reads the district file: its year, codes and thresholds, and each school's calendar. README.md
// describes the format.
import time { Date }
import ./marks { Code, CodeTable, Mark }
import ./mask { Mask }
import ./names
import ./spells { Measure, Minimum, Threshold }
import ./year { Half, Year }

pub data District {
  year: Year,
  codes: CodeTable,
  thresholds: List<Threshold> = [],
  calendars: Map<Text, Mask> = Map(),  // the sessions when each school is open
  chosen_school: Text? = none,         // the one that this run is for, if not all
}

pub table Problem | message: Str {
  no_year         | "the file has to start with: year FIRST-DAY LAST-DAY"
  bad_year        | "a year lasts from one day to 53 weeks"
  bad_date        | "expected a date such as 2024-09-02"
  outside_year    | "the date is outside the year"
  reversed_dates  | "the range ends before it starts"
  bad_code        | "a code is one printable ASCII character"
  repeated_code   | "a code is defined twice"
  bad_threshold   | "expected: threshold NAME SESSIONS absent|excused|unexplained"
  bad_sessions    | "expected a weekday, a date or DATE..DATE, and then am, pm or nothing"
  bad_name        | "a name {names.rule}"
  repeated_name   | "that name is already used"
  after_school    | "codes and thresholds are the whole district's, so they go before any school"
  unknown_line    | "expected a kind of mark, threshold, school, open or closed"
  no_threshold    | "the district needs at least one threshold"
}

// `line` is none if the problem is with the file as a whole.
pub data Invalid { line: Int?, problem: Problem }

pub Invalid is Shown {
  fn text(self) -> Text {
    if @line is some(line) { "line {line}: {@problem.message}" } else { @problem.message }
  }
}

pub fn parse(text: Str) -> District {
  var draft: Draft? = none, words = List<Str>()
  for index, line in text.trim_prefix("\u{feff}").lines() {
    if line.is_blank() { continue }
    words.clear()
    for word in line.words() { words.push(word) }

    // Only a whole line can be a comment, since # is a common attendance code.
    if words[0].starts_with("#") { continue }
    {
      if edit draft is some(started) { started.add(words) } else { draft = Draft.new(words) }
    } catch problem {
      fail Invalid { line: index + 1, problem }
    }
  }

  finished = draft else fail Invalid { line: none, problem: :no_year }
  if finished.district.thresholds.is_empty() { fail Invalid { line: none, problem: :no_threshold } }
  finished.district
}

// Leaves the sessions after a day out of every calendar, so that they count for nothing.
pub fn District.stop_after(edit self, day: Date) {
  end = @year.sessions_through(day)
  for _, edit calendar in @calendars { calendar.truncate(end) }
}

// A district whose file has been read up to some line.
type Draft {
  district: District,
  common_calendar: Mask,  // what each school's calendar starts as
}

fn Draft.new(words: [Str]) -> Draft {
  ["year", first, last] = words else fail Problem.no_year
  year = Year.between(parse_date(first), parse_date(last)) else fail Problem.bad_year
  var common_calendar = Mask {}
  for session in 0..year.session_count() { common_calendar.set(session, true) }
  Draft { district: District { year, codes: CodeTable.new() }, common_calendar }
}

fn Draft.add(edit self, words: [Str]) {
  match words[0] {
    "threshold" => @add_threshold(words[1..])
    "school" => @add_school(words[1..])
    "open" => @set_sessions(words[1..], is_open: true)
    "closed" => @set_sessions(words[1..], is_open: false)
    else => @add_codes(Mark.from_name(words[0]) else fail Problem.unknown_line, words[1..])
  }
}

fn Draft.add_codes(edit self, mark: Mark, words: [Str]) {
  if not @district.calendars.is_empty() { fail Problem.after_school }
  for word in words {
    [byte] = word.bytes else fail Problem.bad_code
    code = Code.of(byte) else fail Problem.bad_code
    if not @district.codes.define(code, mark) { fail Problem.repeated_code }
  }
}

fn Draft.add_threshold(edit self, words: [Str]) {
  if not @district.calendars.is_empty() { fail Problem.after_school }
  [name, digits, measure_name] = words else fail Problem.bad_threshold
  if names.parse(name) is none { fail Problem.bad_name }
  if @district.thresholds.any(other => other.name == name) { fail Problem.repeated_name }

  number = digits.parse_digits(10) else fail Problem.bad_threshold
  minimum = Minimum.of(number) else fail Problem.bad_threshold
  measure = Measure.from_name(measure_name) else fail Problem.bad_threshold
  @district.thresholds.push(Threshold { name, minimum, measure })
}

fn Draft.add_school(edit self, words: [Str]) {
  [word] = words else fail Problem.bad_name
  name = names.parse(word) else fail Problem.bad_name
  if @district.calendars.has(name) { fail Problem.repeated_name }
  @district.calendars[name] = @common_calendar
}

// Changes the calendar of the last school that was named, if there's been one.
fn Draft.set_sessions(edit self, words: [Str], is_open: Bool) {
  only: Half? = match words {
    [_] => none
    [_, half] => some(Half.from_name(half) else fail Problem.bad_sessions)
    else => fail Problem.bad_sessions
  }

  mornings = parse_days(words[0], @district.year)
  schools = @district.calendars.size
  edit calendar = if schools > 0 {
    @district.calendars.value_at(schools - 1)
  } else {
    @common_calendar
  }

  var morning = mornings.first
  while morning <= mornings.last {
    if only != :pm { calendar.set(morning, is_open) }
    if only != :am { calendar.set(morning + 1, is_open) }
    morning += mornings.step
  }
}

// Some days, by the sessions that they start with.
type Mornings { first: Int, last: Int, step: Int }

const weekdays: [Str; 7] = ["mon", "tue", "wed", "thu", "fri", "sat", "sun"]

fn parse_days(word: Str, year: Year) -> Mornings {
  if Date.parse(word) is some(day) { return days_from(day, day, year) }
  if weekdays.find(word) is some(index) {
    days_in = (index + 1 - year.first_day.weekday()).floor_mod(7)
    return Mornings { first: 2 * days_in, last: year.session_count() - 2, step: 14 }
  }

  (start, some(end)) = word.cut_text("..") else fail Problem.bad_sessions
  first = Date.parse(start) else fail Problem.bad_sessions
  last = Date.parse(end) else fail Problem.bad_sessions
  if last < first { fail Problem.reversed_dates }
  days_from(first, last, year)
}

fn days_from(first: Date, last: Date, year: Year) -> Mornings {
  Mornings {
    first: year.session(first, :am) else fail Problem.outside_year,
    last: year.session(last, :am) else fail Problem.outside_year,
    step: 2,
  }
}

fn parse_date(word: Str) -> Date { Date.parse(word) else fail Problem.bad_date }
