// Works out which of a student's cases still need a call.
import time { Date }
import ./cases { Case }
import ./cover { Cover }
import ./entries { Entry }

// Each student's entries, in the order recorded.
pub type Calls { by_student: Map<Text, List<Entry>> }

spec fn Calls.of(self, student: Str) -> [Entry] { @by_student.get(student) else [] }

pub fn Calls.new(all: [Entry]) -> Calls {
  claim every student: Text {
    every entry in result.of(student) { entry.student == student and all.has(entry) }
  }

  Calls { by_student: all.group_by(entry => entry.student) }
}

// A standing case with some thresholds that are `due`, and the dates of the tries for those.
pub data Waiting { case: Case, due: List<Text>, tries: List<Date> }

// `known` is all of the student's cases, standing or not.
pub fn Calls.waiting(self, student: Str, known: [Case], cover: Cover) -> List<Waiting> {
  // A family is only left off for a call to them that was done on or after the spell's first day.
  claim every case in known {
    every threshold: Text {
      if case.is_standing() and cover.meets(case, threshold) {
        was_done(@of(student), threshold, case, cover)
          or any waiting in result { waiting.case == case and waiting.due.has(threshold) }
      }
    }
  }

  by_case = group_by_heir(@by_student.get(student) else [], known)
  known.filter_map(case => {
    if case.is_standing() {
      waiting_for(case, by_case.get(case.number) else [], cover)
    } else {
      none
    }
  })
}

spec fn was_done(own: [Entry], threshold: Str, case: Case, cover: Cover) -> Bool {
  any entry in own {
    entry.outcome is :done
      and entry.threshold == threshold
      and not entry.is_before(case.spell.first, cover)
  }
}

// A case's *heir* is the one that its merges lead to, or itself if it isn't merged.
fn group_by_heir(own: [Entry], known: [Case]) -> Map<Int, List<Entry>> {
  claim every _, group in result {
    every entry in group { own.has(entry) }
  }

  var heirs = Map<Int, Int>()
  for case in known {
    if case.ending?.merged_into is some(number) { heirs[case.number] = number }
  }

  // A case is only merged into one that stands, so merges never lead round in a circle.
  for merged in heirs.keys() {
    while heirs.get(heirs[merged]) is some(next) { heirs[merged] = next }
  }

  own.group_by(entry => heirs.get(entry.case) else entry.case)
}

// `inherited` is the entries of the cases whose heir this is.
fn waiting_for(case: Case, inherited: [Entry], cover: Cover) -> Waiting? {
  claim every threshold: Text {
    if cover.meets(case, threshold) and not was_done(inherited, threshold, case, cover) {
      result is some(waiting) and waiting.case == case and waiting.due.has(threshold)
    }
  }

  counted = inherited.filter(entry => not entry.is_before(case.spell.first, cover))
  due = cover.thresholds_met(case).filter(threshold => not is_settled(threshold, counted))
  if due.is_empty() { return none }

  tries = counted.filter(entry => entry.outcome is :tried and due.has(entry.threshold))
  Waiting { case, due, tries: tries.map(entry => entry.date) }
}

fn is_settled(threshold: Str, counted: [Entry]) -> Bool {
  // Some `done` is later than every `again`, by date and then by the order recorded.
  claim result == any i, done in counted {
    done.threshold == threshold and done.outcome is :done and every j, again in counted {
      if again.threshold == threshold and again.outcome is :again { is_no_later(counted, j, i) }
    }
  }

  var latest: Size? = none
  for index, entry in counted {
    invariant if latest is some(i) { i < index and decides(counted[i], threshold) }
    invariant every j in 0..index {
      if decides(counted[j], threshold) { latest is some(i) and is_no_later(counted, j, i) }
    }

    if not decides(entry, threshold) { continue }
    if latest is some(other) and counted[other].date > entry.date { continue }
    latest = index
  }

  latest is some(index) and counted[index].outcome is :done
}

fn decides(entry: Entry, threshold: Str) -> Bool {
  entry.threshold == threshold and entry.outcome is :done | :again
}

spec fn is_no_later(recorded: [Entry], a: Int, b: Int) -> Bool {
  require 0 <= a < recorded.size, 0 <= b < recorded.size

  recorded[a].date < recorded[b].date or (recorded[a].date == recorded[b].date and a <= b)
}
