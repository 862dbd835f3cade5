// One week, from Monday to Sunday.
const opening = "year 2024-09-02 2024-09-08\nthreshold call 4 unexplained\n"

const two_schools = opening + """
  # Later lines override earlier ones.
  present / L
  unrecorded #
  closed sat
  closed sun

  school oak
    closed 2024-09-03..2024-09-04
  school elm
    closed wed pm
    open 2024-09-07 am
  """

fn picture(district: District, school: Str) -> Text {
  calendar = district.calendars.get(school) else panic("no such school")
  List.filled_by(16, session => if calendar.has(session) { "o" } else { "." }).join("")
}

test "each school starts with the district's calendar, and changes only its own" {
  district = parse(each(two_schools, "\u{feff}" + two_schools.replace("\n", "\r\n")))
  expect picture(district, "oak") == "oo....oooo......"
  expect picture(district, "elm") == "ooooo.ooooo....."
  expect district.thresholds == [Threshold { name: "call", minimum: 4, measure: :unexplained }]
}

test "a line of any kind of space is blank" {
  expect parse(opening + " \t\u{a0}\u{200b}\n").thresholds.size == 1
}

test "a weekday is closed wherever the year starts and ends" {
  (start, index) = (each(2..9), each(0..7))
  district = parse(
    "year 2024-09-0{start} 2024-09-{start + 8}\nthreshold call 4 absent\nclosed {weekdays[index]}\nschool oak"
  )
  for day in district.year.first_day.through(district.year.last_day) {
    session = district.year.session(day, :pm) else panic("it's in the year")
    expect district.calendars["oak"].has(session) == (day.weekday() != index + 1)
  }
}

test "the days that haven't come yet can be left out" {
  var district = parse(two_schools)
  district.stop_after(Date { year: 2024, month: 9, day: 5 })
  expect picture(district, "oak") == "oo....oo........"
  expect picture(district, "elm") == "ooooo.oo........"
}

test "a mistake is reported with its line" {
  (lines, problem) = each(
    ("closed 2024-09-09", Problem.outside_year),
    ("closed 2024-09-04..2024-09-03", :reversed_dates),
    ("closed 2024-09-01..2024-09-03", :outside_year),
    ("closed 2024-09-03..2024-09-09", :outside_year),
    ("closed sat sun", :bad_sessions),
    ("closed 2024-09-31", :bad_sessions),
    ("open", :bad_sessions),
    ("present ab", :bad_code),
    ("present \u{7f}", :bad_code),
    ("present /\nexcused /", :repeated_code),
    ("threshold visit 0 absent", :bad_threshold),
    ("threshold visit 4 unrecorded", :bad_threshold),
    ("threshold =visit 4 absent", :bad_name),
    ("threshold call 6 absent", :repeated_name),
    ("school oak lane", :bad_name),
    ("school oak\nschool oak", :repeated_name),
    ("school oak\npresent /", :after_school),
    ("school oak\nthreshold visit 6 absent", :after_school),
    ("year 2024-09-02 2024-09-08", :unknown_line),
  )

  expect parse(opening + lines) fails Invalid { line: 3 + lines.count("\n"), problem }
}

test "a district needs a year and a threshold" {
  expect parse("") fails Invalid { line: none, problem: :no_year }
  expect parse("school oak") fails Invalid { line: 1, problem: :no_year }
  expect parse("year 2024-09-02 soon") fails Invalid { line: 1, problem: :bad_date }
  expect parse("year 2024-09-02 2026-07-01") fails Invalid { line: 1, problem: :bad_year }
  expect parse("year 2024-09-02 2025-07-01") fails Invalid { line: none, problem: :no_threshold }
}
