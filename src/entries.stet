// What officers have done about the cases, and which of it may be recorded.
import time { Date }
import ./cases { Case }
import ./cover { Cover }
import ./year { Session }

// `tried` means that nobody was reached, and `again` that it needs doing again.
pub type Outcome = done | tried | again

pub data Entry {
  date: Date,
  student: Text,
  case: Int,  // the number that it was recorded for, whatever has become of that case
  threshold: Text,
  outcome: Outcome,
  note: Text,
}

// Says whether a session is on a later day than the entry's.
pub fn Entry.is_before(self, session: Session, cover: Cover) -> Bool {
  // That's when it comes after the afternoon of the entry's day.
  claim result == (session > 2 * time.days_between(cover.first_day, @date) + 1)

  time.days_between(cover.first_day, @date) < session / 2
}

pub table Problem   | message: Str {
  unknown_case      | "the student has no such case"
  unknown_threshold | "the case has never met that threshold"
  in_the_future     | "the date is in the future"
  too_early         | "the date is before the case's first day"
}

// Each student's cases, standing or not.
pub type CasesByStudent = Map<Text, List<Case>>

// Says whether a case has met the entry's threshold, and has had a first day no later than its
// date.
spec fn Entry.fits(self, case: Case, cover: Cover) -> Bool {
  case.has_met(@threshold, cover.threshold_sets) and not @is_before(case.earliest_first(), cover)
}

// A call that could be recorded before a case was reconciled can still be recorded afterwards.
pub proof fn Entry.still_fits(self, was: Case, case: Case, cover: Cover) {
  require cases.keeps_its_past(was, case, cover.threshold_sets)
  claim if @fits(was, cover) { @fits(case, cover) }
}

fn Entry.problem(self, known: CasesByStudent, cover: Cover, today: Date) -> Problem? {
  claim (result is none)
    == (@date <= today
      and known.get(@student) is some(own)
      and own.first_where(one => one.number == @case) is some(case)
      and @fits(case, cover))

  own = known.get(@student) else return :unknown_case
  case = own.first_where(one => one.number == @case) else return :unknown_case
  has_met = cover.thresholds_met(case).has(@threshold) or case.has_dropped(@threshold)
  if not has_met { return :unknown_threshold }
  if @date > today { return :in_the_future }
  if @is_before(case.earliest_first(), cover) { :too_early } else { none }
}

// `index` is the entry's position among those that were given.
pub data Refused { index: Size, problem: Problem }

// Appends the given entries that aren't there yet, or fails for the first of those that's wrong.
pub fn record(
  edit all: List<Entry>,
  given: [Entry],
  known: CasesByStudent,
  cover: Cover,
  today: Date,
) {
  spec saved = old all

  // The saved entries stay as they are, and only given ones are added, once each.
  claim all.size >= saved.size and all[..saved.size] == saved
  claim every i in saved.size..all.size { given.has(all[i]) and not all[..i].has(all[i]) }
  claim succeeds == every entry in given {
    saved.has(entry) or entry.problem(known, cover, today) is none
  }

  // Afterwards they're all there, so recording them again changes nothing, on any day.
  claim if succeeds {
    every entry in given { all.has(entry) }
  }

  claim if (every entry in given { saved.has(entry) }) { all == saved }

  var seen = Set.of(all)
  for index, entry in given {
    invariant every one: Entry { seen.has(one) == all.has(one) }

    if not seen.add(entry) { continue }
    if entry.problem(known, cover, today) is some(problem) { fail Refused { index, problem } }
    all.push(entry)
  }
}
