// The commands, done the plain way, and made-up districts to try them on. The program has to
// print just what these do. They call none of its code.
import random
import time { Date }
import ./model { PlainSpell, Slot }

pub data Threshold { name: Text, minimum: Int, measure: Text }
pub data Student { name: Text, school: Size, codes: List<u8> }

pub data District {
  calendars: List<List<Bool>>,
  thresholds: List<Threshold>,
  students: List<Student>,
}

const first_day = Date { year: 2024, month: 9, day: 2 }

fn day_of(session: Int) -> Date { first_day.plus_days(session / 2) else panic("no such day") }
fn session_name(session: Int) -> Text { "{day_of(session)} {["am", "pm"][session % 2]}" }

fn made_up_thresholds(edit rng: random.Rng) -> List<Threshold> {
  List.filled_by(1 + rng.below(3), index => Threshold {
    name: "t".repeat([1, 15, 40][rng.below(3)]) + "{index}",
    minimum: 1 + rng.below(5),
    measure: ["absent", "excused", "unexplained"][rng.below(3)],
  })
}

pub fn made_up_district(edit rng: random.Rng, student_count: Size, days: Size) -> District {
  District {
    calendars: List.filled_by(3, _ => List.filled_by(2 * days, _ => rng.below(5) > 0)),
    thresholds: made_up_thresholds(edit rng),
    students: List.filled_by(student_count, index => Student {
      name: "{index}" + "x".repeat([0, 6, 12, 15, 31, 130][rng.below(6)]),
      school: rng.below(3),
      codes: model.made_up_year(u64(rng.below(1 << 30)), 2 * days).map(slot => slot.code),
    }),
  }
}

// Returns the district as it is on some night. Marks are corrected for good, and now and then a
// threshold changes or students swap places. Some students and last marks are missing tonight.
pub fn District.next_night(edit self, edit rng: random.Rng) -> District {
  for edit student in @students {
    for _ in 0..[0, 0, 1, 6][rng.below(4)] {
      student.codes[rng.below(student.codes.size)] = "//NNI-"[rng.below(6)]
    }
  }

  // A register is lost for a few days.
  if edit @students.get(rng.below(2 * @students.size + 1)) is some(student) {
    start = rng.below(student.codes.size)
    student.codes[start..min(start + 8, student.codes.size)].fill('-')
  }

  if rng.below(4) == 0 { @thresholds = made_up_thresholds(edit rng) }
  if rng.below(4) == 0 { rng.shuffle(edit @students) }

  var students = @students.filter(_ => rng.below(8) > 0)
  for edit student in students {
    if rng.below(8) == 0 { student.codes.truncate(rng.below(student.codes.size)) }
  }

  District { ..self, students }
}

// Returns the district with just one school's students.
pub fn District.only(self, school: Size) -> District {
  District { ..self, students: @students.filter(student => student.school == school) }
}

pub fn District.move_a_student(edit self, edit rng: random.Rng) {
  @students[rng.below(@students.size)].school = rng.below(@calendars.size)
}

pub fn District.file(self) -> Text {
  var file = "year {first_day} {day_of(@calendars[0].size - 1)}\n"
  file.add("present /\nexcused I\nunexplained N\nunrecorded -\n")
  for rule in @thresholds {
    file.add("threshold {rule.name} {rule.minimum} {rule.measure}\n")
  }

  for school, calendar in @calendars {
    file.add("school s{school}\n")
    for session, is_open in calendar {
      if not is_open { file.add("closed {session_name(session)}\n") }
    }
  }

  file
}

pub fn District.registers(self) -> Text {
  @students
    .map(student => "{student.name},s{student.school},{student.codes.utf8_lossy()}\n")
    .join("")
}

fn District.slots(self, student: Student) -> List<Slot> {
  calendar = @calendars[student.school]
  List.filled_by(calendar.size, session => Slot {
    code: student.codes.get(session) else ' ',
    is_open: calendar[session],
  })
}

pub fn District.totals(self) -> Text {
  var report = "student,possible,present,excused,unexplained,unrecorded\n"
  for student in @students {
    slots = @slots(student)
    report.add("{student.name},{slots.count(slot => slot.is_open)}")
    for mark in ["present", "excused", "unexplained", "unrecorded"] {
      report.add(",{model.total(slots, mark)}")
    }

    report.add("\n")
  }

  report
}

data Finding { spell: PlainSpell, thresholds_met: List<Text> }

fn District.findings(self, student: Student) -> List<Finding> {
  var findings = List<Finding>()
  for spell in model.plain_spells(@slots(student)) {
    met = @thresholds.filter(
      rule => rule.minimum <= match rule.measure {
        "excused" => spell.excused
        "unexplained" => spell.unexplained
        else => spell.excused + spell.unexplained
      }
    )

    if not met.is_empty() {
      findings.push(Finding { spell, thresholds_met: met.map(rule => rule.name) })
    }
  }

  findings
}

const spell_columns = "student,first,last,excused,unexplained,unrecorded,returned,thresholds"

fn Finding.row(self, student: Str) -> Text {
  PlainSpell { first, last, excused, unexplained, unrecorded, returned } = @spell
  dates = "{session_name(first)},{session_name(last)}"
  back = returned.map(session => session_name(session)) else ""
  "{student},{dates},{excused},{unexplained},{unrecorded},{back},{@thresholds_met.join(" ")}\n"
}

fn Finding.dates(self) -> List<Int> {
  List.filled_by(@spell.last + 1 - @spell.first, n => @spell.first + n)
}

fn Finding.overlaps(self, dates: [Int]) -> Bool { @dates().any(session => dates.has(session)) }

// Says whether one of the dates can be reached without meeting a present mark.
fn Finding.continues(self, dates: [Int], slots: [Slot]) -> Bool {
  dates.any(session => {
    model.total(slots[min(session, @spell.first)..=max(session, @spell.first)], "present") == 0
  })
}

pub fn District.find(self) -> Text {
  var report = "{spell_columns}\n"
  for student in @students {
    for finding in @findings(student) { report.add(finding.row(student.name)) }
  }

  report
}

// `last_stood` is the last night after which it stood, and `rows` has all that it was saved with.
data Case {
  number: Int,
  finding: Finding,
  rows: List<Finding> = [],
  is_standing: Bool = true,
  last_stood: Int = 0,
  merged_into: Int? = none,
  own_start: Int = 0,
}

fn Case.own_dates(self) -> List<Int> {
  own = @finding.dates().filter(session => session >= @own_start)
  if own.is_empty() { [@own_start] } else { own }
}

fn Case.all_dates(self) -> List<Int> { @finding.dates() + @own_dates() }

pub type Casebook {
  students: Map<Text, List<Case>>,
  case_count: Int,
  night: Int = 0,
  calls: List<Call> = [],
}

pub fn Casebook.new() -> Casebook { Casebook { students: Map(), case_count: 0 } }

pub fn Casebook.update(edit self, district: District) -> Text {
  var report = "change,case,{spell_columns}\n"
  for student in district.students {
    found = district.findings(student)
    if found.is_empty() and not @students.has(student.name) { continue }
    edit cases = @students.get_or_insert(student.name, [])
    for (event, case) in reconcile(edit cases, found, district.slots(student), edit @case_count) {
      report.add("{event},{case.number},{case.finding.row(student.name)}")
    }
  }

  @night += 1
  for _, edit cases in @students {
    for edit case in cases {
      if case.is_standing { case.last_stood = @night }
      case.rows.push_unique(case.finding)
    }
  }

  report
}

// The number of the case that a spell would take, or 0 if there's none.
fn choice(finding: Finding, cases: [Case], taken: [Int], slots: [Slot]) -> Int {
  free = cases.filter(case => {
    finding.continues(case.all_dates(), slots) and not taken.has(case.number)
  })

  best = free.min_by(
    case => (
      not case.is_standing,
      not finding.overlaps(case.own_dates()),
      -case.last_stood,
      -case.finding.spell.last,
      case.number,
    )
  )
  best?.number else 0
}

// A spell that would open a case, and one that has to give up its own to it.
data Handover { owner: Int, holder: Int, is_by_dates: Bool }

// A spell that has some of a case's dates goes before one that has none, and otherwise the earlier.
fn handovers(found: [Finding], cases: [Case], numbers: [Int], slots: [Slot]) -> List<Handover> {
  var due = List<Handover>()
  for holder, number in numbers {
    held = cases.first_where(case => case.number == number) else continue
    own = held.own_dates()
    for owner, finding in found {
      if numbers[owner] != 0 or not finding.continues(held.all_dates(), slots) { continue }
      is_by_dates = finding.overlaps(own) != found[holder].overlaps(own)
      goes_first = if is_by_dates { finding.overlaps(own) } else { owner < holder }
      if goes_first { due.push(Handover { owner, holder, is_by_dates }) }
    }
  }

  due
}

fn choices(found: [Finding], cases: [Case], slots: [Slot]) -> List<Int> {
  var numbers = List.filled(found.size, 0)
  for index in reverse 0..found.size {
    numbers[index] = choice(found[index], cases, numbers, slots)
  }

  loop {
    due = handovers(found, cases, numbers, slots)
    next = due.filter(one => one.is_by_dates).min_by(one => (one.holder, -one.owner))
      else due.min_by(one => (one.owner, one.holder))
      else return numbers
    numbers[next.owner] = numbers[next.holder]
    numbers[next.holder] = choice(found[next.holder], cases, numbers, slots)
  }
}

// Returns the cases that each spell gets.
fn share_out(found: [Finding], cases: [Case], slots: [Slot]) -> List<List<Case>> {
  var got = List.filled(found.size, List<Case>()), single = List<Case>(), spare = List<Case>()
  for case in cases {
    if case.merged_into is none and not cases.any(other => other.merged_into == case.number) {
      single.push(case)
      continue
    }

    index = found.find_where(finding => finding.overlaps(case.own_dates()))
      else found.find_where(finding => finding.continues(case.own_dates(), slots))
    if index is some(i) { got[i].push(case) } else { spare.push(case) }
  }

  var taken = List<Int>()
  for offered in [single, spare] {
    without = List.filled_by(found.size, i => i).filter(i => got[i].is_empty())
    for n, number in choices(without.map(i => found[i]), offered, slots) {
      got[without[n]].append(offered.filter(case => case.number == number))
      taken.push(number)
    }
  }

  for case in single.filter(one => one.is_standing and not taken.has(one.number)) {
    got[found.find_where(finding => finding.overlaps(case.own_dates())) else continue].push(case)
  }

  got
}

fn reconcile(
  edit cases: List<Case>,
  found: [Finding],
  slots: [Slot],
  edit case_count: Int,
) -> List<(Text, Case)> {
  var changes = List<(Text, Case)>(), carried_on = List<Int>(), merges = Map<Int, Int>()
  for index, group in share_out(found, cases, slots) {
    finding = found[index]
    was = group.max_by(case => (case.own_dates()[0], case.last_stood, -case.number)) else {
      case_count += 1
      carried_on.push(case_count)
      cases.push(Case { number: case_count, finding })
      changes.push(("new", Case { number: case_count, finding }))
      continue
    }

    carried_on.push(was.number)
    rest = group.filter(case => case.number != was.number)
    for case in rest { merges[case.number] = was.number }
    own_start = if not finding.continues(was.own_dates(), slots) {
      finding.spell.first
    } else if rest.any(case => case.merged_into != was.number) {
      was.own_dates()[0]
    } else {
      was.own_start
    }

    edit case = cases.first_where(one => one.number == was.number) else panic("it's one of them")
    case = Case { number: was.number, finding, rows: was.rows, own_start }
    meets_more = finding.thresholds_met.any(name => not was.finding.thresholds_met.has(name))
    if not was.is_standing { changes.push(("reopened", case)) }
    if was.is_standing and meets_more { changes.push(("escalated", case)) }
  }

  for edit case in cases {
    if carried_on.has(case.number) { continue }
    if merges.get(case.number) is some(into) { case.merged_into = into }
    if not case.is_standing { continue }
    case.is_standing = false
    changes.push((case.merged_into.map(into => "merged into {into}") else "withdrawn", case))
  }

  still_joined = cases.filter_map(case => case.merged_into)
  for edit case in cases {
    if case.is_standing and not still_joined.has(case.number) { case.own_start = 0 }
  }

  changes
}

// The students who have a standing case, but aren't in the registers.
pub fn Casebook.unchecked(self, district: District) -> List<Text> {
  @students
    .filter((name, cases) => {
      cases.any(case => case.is_standing) and not district.students.any(other => other.name == name)
    })
    .keys()
}

pub fn Casebook.cases(self) -> Text {
  var report = "case,{spell_columns}\n"
  for student, cases in @students {
    for case in cases {
      if case.is_standing { report.add("{case.number},{case.finding.row(student)}") }
    }
  }

  report
}

// `day` counts from the year's first.
pub data Call { day: Int, student: Text, case: Int, threshold: Text, outcome: Text, note: Text }

pub fn calls_file(calls: [Call]) -> Text {
  var file = "date,student,case,threshold,outcome,note\n"
  for Call { day, student, case, threshold, outcome, note } in calls {
    file.add("{day_of(2 * day)},{student},{case},{threshold},{outcome},{note}\n")
  }

  file
}

// Repeats some of the recorded calls, and adds others from the first days of the cases' rows. Now
// and then one is altered, which may make it wrong.
pub fn Casebook.made_up_calls(self, edit rng: random.Rng) -> List<Call> {
  var calls = @calls.filter(_ => rng.below(4) == 0)
  for student, cases in @students {
    for case in cases {
      row = case.rows[rng.below(case.rows.size)]
      met = row.thresholds_met
      for _ in 0..[0, 0, 1, 3][rng.below(4)] {
        calls.push(Call {
          day: row.spell.first / 2 + rng.below(2),
          student,
          case: case.number,
          threshold: met[rng.below(met.size)],
          outcome: ["done", "tried", "again"][rng.below(3)],
          note: ["", `"at home, ""ill"""`][rng.below(2)],
        })
      }
    }
  }

  rng.shuffle(edit calls)
  if edit calls.get(rng.below(4 * calls.size + 1)) is some(call) {
    match rng.below(3) {
      0 => call.day -= 1
      1 => call.case += 1
      else => call.threshold = "t1"
    }
  }

  calls
}

// Returns the position of the first wrong call, if there's one.
pub fn Casebook.record(edit self, given: [Call]) -> Int? {
  var calls = copy @calls
  for index, call in given {
    if calls.has(call) { continue }
    is_right = @students[call.student].any(case => {
      case.number == call.case
        and case.rows.any(row => row.thresholds_met.has(call.threshold))
        and case.rows.any(row => day_of(row.spell.first) <= day_of(2 * call.day))
    })

    if not is_right { return index }
    calls.push(call)
  }

  @calls = calls
  none
}

pub fn Casebook.history(self) -> Text { calls_file(@calls) }

// A case's number, and those of the cases that were merged into it, and so on.
fn numbers_within(number: Int, cases: [Case]) -> List<Int> {
  var numbers: List<Int> = [number]
  for case in cases {
    if case.merged_into == number { numbers.append(numbers_within(case.number, cases)) }
  }

  numbers
}

pub fn Casebook.due(self) -> Text {
  var away = "", back = ""
  for student, cases in @students {
    for case in cases.filter(one => one.is_standing) {
      numbers = numbers_within(case.number, cases)
      calls = @calls
        .filter(call => numbers.has(call.case) and case.finding.spell.first <= 2 * call.day + 1)
        .sorted_by(call => call.day)
      due = case.finding.thresholds_met.filter(name => {
        calls.last_where(call => call.threshold == name and call.outcome != "tried")?.outcome
          != "done"
      })

      if due.is_empty() { continue }
      tries = calls.filter(call => call.outcome == "tried" and due.has(call.threshold))
      last_try = tries.last().map(call => "{day_of(2 * call.day)}") else ""
      edit group = if case.finding.spell.returned is none { away } else { back }
      group.add("{case.number},{case.finding.row(student).trim_end()},")
      group.add("{due.join(" ")},{tries.size},{last_try}\n")
    }
  }

  "case,{spell_columns},due,tries,last_try\n{away}{back}"
}
