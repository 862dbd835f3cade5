// Finds the spells of absence in a student's marks.
//
// Only a present mark ends a spell. Closed sessions are in no mask, so they need no handling here:
// they can neither end a spell nor be counted in one.
part proofs/spells

import ./marks { Marks }
import ./year { Session, SessionCount, max_sessions }

// `first` and `last` are absences, and the counts are of the sessions from one to the other.
pub data Spell {
  first: Session,
  last: Session,
  excused: SessionCount = 0,
  unexplained: SessionCount = 0,
  unrecorded: SessionCount = 0,
  returned: Session? = none,  // when the student was next marked present
}

// A packed spell's `returned` is this if the student hasn't.
const still_away = 1023

// Gives each field ten bits.
pub inline fn Spell.pack(self) -> u64 {
  claim Spell.unpack(result) == self

  counts = @excused | (@unexplained << 10) | (@unrecorded << 20)
  u64(@first | (@last << 10) | ((@returned else still_away) << 20) | (counts << 30))
}

// Returns none if a field is out of range.
pub inline fn Spell.unpack(bits: u64) -> Spell? {
  returned = Int((bits >> 20) & 1023)
  Spell {
    first: try Session.of(Int(bits & 1023)),
    last: try Session.of(Int((bits >> 10) & 1023)),
    excused: try SessionCount.of(Int((bits >> 30) & 1023)),
    unexplained: try SessionCount.of(Int((bits >> 40) & 1023)),
    unrecorded: try SessionCount.of(Int(bits >> 50)),
    returned: if returned == still_away { none } else { some(try Session.of(returned)) },
  }
}

// A spell as today's registers show it. The student hasn't been marked present from `since` until
// they returned, so `since` is 0 or follows a present mark.
pub data Finding { spell: Spell, since: Session }

pub spec fn Finding.end(self) -> Int { @spell.returned else max_sessions }

// What a spell is. It has all the absences between one present mark and the next, or an end of the
// year, and it has at least one.
pub spec fn is_spell(marks: Marks, finding: Finding) -> Bool {
  Spell { first, last, excused, unexplained, unrecorded, returned } = finding.spell
  finding.since <= first <= last < finding.end()
    and (finding.since == 0 or marks.at(finding.since - 1) == :present)
    and (returned is none or marks.at(finding.end()) == :present)
    and marks.is_absence(first)
    and marks.is_absence(last)
    and (every session in finding.since..finding.end() {
      marks.at(session) != :present and (first <= session <= last or not marks.is_absence(session))
    })
    and excused == marks.tally(:excused, first, last + 1)
    and unexplained == marks.tally(:unexplained, first, last + 1)
    and unrecorded == marks.tally(:unrecorded, first, last + 1)
}

pub spec fn is_never_present(marks: Marks, start: Int, end: Int) -> Bool {
  every session in start..end { marks.at(session) != :present }
}

pub spec fn is_in_order(found: [Finding]) -> Bool {
  every j in 0..found.size {
    every i in 0..j { found[i].end() < found[j].end() }
  }
}

// Says whether some findings could be one student's, in order with a present mark between each two.
pub spec fn are_apart(found: [Finding]) -> Bool {
  every j, finding in found {
    finding.since <= finding.spell.first <= finding.spell.last < finding.end()
      and every i in 0..j { found[i].end() < finding.since }
  }
}

pub proof fn spells_are_apart(marks: Marks, found: [Finding]) {
  require is_in_order(found), every finding in found { is_spell(marks, finding) }
  claim are_apart(found)
}

// Closures and missing registers don't lengthen a spell. Only the absences that were marked while
// the school was open do.
pub proof fn only_absences_count(marks: Marks, finding: Finding) {
  require is_spell(marks, finding)

  spec spell = finding.spell
  claim spell.excused + spell.unexplained
    == range_list(spell.first, spell.last + 1).count(session => marks.is_absence(session))
}

// Returns all the spells, in order of date. `sifting` is the quick way to those that matter.
pub simd fn all_in(marks: Marks) -> List<Finding> {
  claim is_in_order(result)
  claim every finding in result { is_spell(marks, finding) }
  claim every finding: Finding {
    if is_spell(marks, finding) { result.has(finding) }
  }

  // Every absence is in a spell. Closures and missing registers don't break one, however many come
  // between two absences.
  claim every a in 0..max_sessions {
    every b in a..max_sessions {
      if marks.is_absence(a) and marks.is_absence(b) and is_never_present(marks, a, b) {
        any finding in result { finding.spell.first <= a and b <= finding.spell.last }
      }
    }
  }

  (present, absent) = (marks.present(), marks.excused().union(marks.unexplained()))
  var found = List<Finding>(), searched_to: SessionCount = 0
  while absent.first_from(searched_to) is some(first) {
    invariant every finding in found { is_spell(marks, finding) and finding.end() <= searched_to }
    invariant every session in 0..searched_to {
      if marks.is_absence(session) {
        any finding in found { finding.spell.first <= session <= finding.spell.last }
      }
    }

    returned = present.first_from(first)
    found.push(ending_at(marks, returned))
    searched_to = returned else max_sessions
  }

  found
}

// Returns the spell that a present mark ended, or for none, the one that's still running.
pub simd fn ending_at(marks: Marks, returned: Session?) -> Finding {
  claim result.spell.returned == returned
  claim if returned is none or marks.at(result.end()) == :present { is_spell(marks, result) }

  (excused, unexplained) = (marks.excused(), marks.unexplained())
  absent = excused.union(unexplained)
  end = returned else max_sessions
  since = (marks.present().last_before(end) else -1) + 1
  first = absent.first_from(since) else panic("a spell has an absence")
  last = absent.last_before(end) else panic("a spell has an absence")

  // Counting a mask's members counts its marks.
  proof {
    marks.size_is_tally(:excused, excused, first, last + 1)
    marks.size_is_tally(:unexplained, unexplained, first, last + 1)
    marks.size_is_tally(:unrecorded, marks.unrecorded(), first, last + 1)
  }

  spell = Spell {
    first,
    last,
    excused: excused.count_in(first, last + 1),
    unexplained: unexplained.count_in(first, last + 1),
    unrecorded: marks.unrecorded().count_in(first, last + 1),
    returned,
  }

  Finding { spell, since }
}

// Which of a spell's sessions a threshold counts. `absent` is both of the others.
pub type Measure = absent | excused | unexplained

pub type Minimum = Int where it >= 1

pub data Threshold { name: Text, minimum: Minimum, measure: Measure }

pub fn Threshold.is_met_by(self, spell: Spell) -> Bool {
  claim if @measure is :excused { result == (spell.excused >= @minimum) }
  claim if @measure is :unexplained { result == (spell.unexplained >= @minimum) }
  claim if @measure is :absent { result == (spell.excused + spell.unexplained >= @minimum) }

  // Neither closures nor missing registers can make up the number.
  claim if result { spell.excused + spell.unexplained >= @minimum }

  sessions = match @measure {
    :absent => spell.excused + spell.unexplained
    :excused => spell.excused
    :unexplained => spell.unexplained
  }

  sessions >= @minimum
}

// A family isn't dropped because the child stayed away for longer, or because a register is
// missing.
pub proof fn more_absence_still_meets(threshold: Threshold, spell: Spell, longer: Spell) {
  require longer.excused >= spell.excused, longer.unexplained >= spell.unexplained
  claim if threshold.is_met_by(spell) { threshold.is_met_by(longer) }
}

// The lowest threshold for each measure, which is enough to tell whether a spell meets any.
pub type Lowest { absent: Int, excused: Int, unexplained: Int }

pub fn Lowest.of(thresholds: [Threshold]) -> Lowest {
  claim every spell: Spell {
    result.is_met_by(spell.excused, spell.unexplained)
      == (any threshold in thresholds { threshold.is_met_by(spell) })
  }

  Lowest {
    absent: lowest_of(thresholds, :absent),
    excused: lowest_of(thresholds, :excused),
    unexplained: lowest_of(thresholds, :unexplained),
  }
}

// Returns a number that no spell reaches if the measure has no threshold.
fn lowest_of(thresholds: [Threshold], measure: Measure) -> Int {
  claim every threshold in thresholds {
    if threshold.measure == measure { result <= threshold.minimum }
  }

  claim result == Int.max_value()
    or any threshold in thresholds { threshold.measure == measure and threshold.minimum == result }

  var lowest = Int.max_value()
  for threshold in thresholds {
    if threshold.measure == measure { lowest = min(lowest, threshold.minimum) }
  }

  lowest
}

pub inline fn Lowest.is_met_by(self, excused: Int, unexplained: Int) -> Bool {
  (excused + unexplained >= @absent) | (excused >= @excused) | (unexplained >= @unexplained)
}

// In a summary from `sifting.put_found`, a finding is its packed spell and two bytes for `since`.
pub const finding_size = 10

pub inline fn for_each_found<E>(summary: [u8], visit: fn(Spell) fails E) {
  for at in 0..summary.size by finding_size { visit(spell_at(summary, at)) }
}

inline fn spell_at(summary: [u8], at: Size) -> Spell {
  Spell.unpack(summary.load_le64(at)) else panic("the spell was packed by this run")
}

pub fn list_found(summary: [u8]) -> List<Finding> {
  List.filled_by(summary.size / finding_size, index => Finding {
    spell: spell_at(summary, finding_size * index),
    since: Session(summary.load_le16(finding_size * index + 8)),
  })
}
