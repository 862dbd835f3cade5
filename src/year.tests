fn date(text: Str) -> Date { Date.parse(text) else panic("not a date") }

test "sessions are numbered through a leap day" {
  year = Year { first_day: date("2024-02-28"), last_day: date("2024-03-01") }
  expect year.session_count() == 6
  expect year.session(date("2024-03-01"), :pm) == 5
  expect year.session(date(each("2024-02-27", "2024-03-02")), :am) is none
  expect session_names(year.first_day)[1..4] == ["2024-02-28 pm", "2024-02-29 am", "2024-02-29 pm"]
}

test "no session has passed before the year, and all have after it" {
  year = Year { first_day: date("2024-09-02"), last_day: date("2024-09-06") }
  expect year.sessions_through(date("2024-09-01")) == 0
  expect year.sessions_through(date("2024-09-02")) == 2
  expect year.sessions_through(date("9999-12-31")) == 10
}

test "a year lasts from one day to 53 weeks" {
  first_day = date("2024-09-02")
  expect Year.between(first_day, first_day)?.session_count() == 2
  expect Year.between(first_day, date("2025-09-07"))?.session_count() == 742
  expect Year.between(first_day, date(each("2024-09-01", "2025-09-08"))) is none
}
