// The school year, and how its sessions are numbered.
import time { Date }

// A school year that's made of whole weeks can have 53 of them.
pub const max_days = 53 * 7
pub const max_sessions = 2 * max_days

// A morning or an afternoon. The morning of the year's first day is 0, and every day has two
// numbers, whether or not any school is open.
pub type Session = Int where 0 <= it < max_sessions

// A number of sessions, or the end of a range of them.
pub type SessionCount = Int where 0 <= it <= max_sessions

pub type Half = am | pm

pub data Year { first_day: Date, last_day: Date }
  where 0 <= time.days_between(first_day, last_day) < max_days

// Returns none if the days are out of order, or too far apart.
pub fn Year.between(first_day: Date, last_day: Date) -> Year? {
  if not (0 <= time.days_between(first_day, last_day) < max_days) { return none }
  Year { first_day, last_day }
}

pub fn Year.session_count(self) -> SessionCount { @sessions_through(@last_day) }

// Counts the year's sessions up to the end of a day, which may be before or after the year.
pub fn Year.sessions_through(self, day: Date) -> SessionCount {
  if day < @first_day { return 0 }
  2 * (time.days_between(@first_day, min(day, @last_day)) + 1)
}

// Returns none for a day outside the year.
pub fn Year.session(self, day: Date, half: Half) -> Session? {
  if day < @first_day or day > @last_day { return none }
  2 * time.days_between(@first_day, day) + Int(half)
}

// Names each session in order, as in "2024-09-02 am". It covers the longest year that could begin
// on that day, since a saved case may date from before its year was shortened.
pub fn session_names(first_day: Date) -> List<Text> {
  var names = List<Text>()
  for offset in 0..max_days {
    day = first_day.plus_days(offset) else break
    for half in Half.all { names.push("{day} {half.name}") }
  }

  names
}
