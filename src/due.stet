// Works out which of a student's cases still need a call.
import time { Date }
import ./cases { Case }
import ./cover { Cover }
import ./entries { Entry }

// Each student's entries, in the order recorded.
pub type Calls { by_student: Map<Text, List<Entry>> }

pub fn Calls.new(all: [Entry]) -> Calls {
  Calls { by_student: all.group_by(entry => entry.student) }
}

// A standing case with some thresholds that are `due`, and the dates of the tries for those.
pub data Waiting { case: Case, due: List<Text>, tries: List<Date> }

// `known` is all of the student's cases, standing or not.
pub fn Calls.waiting(self, student: Str, known: [Case], cover: Cover) -> List<Waiting> {
  by_case = group_by_heir(@by_student.get(student) else [], known)
  known.filter_map(case => {
    if case.is_standing() {
      waiting_for(case, by_case.get(case.number) else [], cover)
    } else {
      none
    }
  })
}

// A case's *heir* is the one that its merges lead to, or itself if it isn't merged.
fn group_by_heir(own: [Entry], known: [Case]) -> Map<Int, List<Entry>> {
  var heirs = Map<Int, Int>()
  for case in known {
    if case.ending?.merged_into is some(number) { heirs[case.number] = number }
  }

  // A case is only merged into one that stands, so merges never lead round in a circle.
  for merged in heirs.keys() {
    while heirs.get(heirs[merged]) is some(next) { heirs[merged] = next }
  }

  own.group_by(entry => heirs.get(entry.case) else entry.case)
}

// `inherited` is the entries of the cases whose heir this is.
fn waiting_for(case: Case, inherited: [Entry], cover: Cover) -> Waiting? {
  counted = inherited.filter(entry => not entry.is_before(case, cover))
  due = cover.thresholds_met(case).filter(threshold => not is_settled(threshold, counted))
  if due.is_empty() { return none }

  tries = counted.filter(entry => entry.outcome is :tried and due.has(entry.threshold))
  Waiting { case, due, tries: tries.map(entry => entry.date) }
}

fn is_settled(threshold: Str, counted: [Entry]) -> Bool {
  var latest: Size? = none
  for index, entry in counted {
    if entry.threshold != threshold or entry.outcome is :tried { continue }
    if latest is some(other) and counted[other].date > entry.date { continue }
    latest = index
  }

  latest is some(index) and counted[index].outcome is :done
}
