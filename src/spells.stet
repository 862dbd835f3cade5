// Finds the spells of absence in a student's marks.
//
// Only a present mark ends a spell. Closed sessions are in no mask, so they need no handling here:
// they can neither end a spell nor be counted in one.
import ./marks { Marks }
import ./year { Session, SessionCount, max_sessions }

// `first` and `last` are absences, and the counts are of the sessions from one to the other.
pub data Spell {
  first: Session,
  last: Session,
  excused: SessionCount = 0,
  unexplained: SessionCount = 0,
  unrecorded: SessionCount = 0,
  returned: Session? = none,  // when the student was next marked present
}

// Visits the spells in order of date. It's inlined so that a `simd` caller counts bits in hardware.
inline fn for_each_spell(marks: Marks, visit: fn(Spell)) {
  absent = marks.excused.union(marks.unexplained)
  var searched_to: SessionCount = 0
  while absent.first_from(searched_to) is some(first) {
    returned = marks.present.first_from(first)
    searched_to = returned else max_sessions
    last = absent.last_before(searched_to) else panic("the first session of a spell is an absence")
    visit(Spell {
      first,
      last,
      excused: marks.excused.count_in(first, last + 1),
      unexplained: marks.unexplained.count_in(first, last + 1),
      unrecorded: marks.unrecorded.count_in(first, last + 1),
      returned,
    })
  }
}

// Which of a spell's sessions a threshold counts. `absent` is both of the others.
pub type Measure = absent | excused | unexplained

pub type Minimum = Int where it >= 1

pub data Threshold { name: Text, minimum: Minimum, measure: Measure }

pub fn Threshold.is_met_by(self, spell: Spell) -> Bool {
  // Neither closures nor missing registers can make up the number.
  claim if result { spell.excused + spell.unexplained >= @minimum }

  sessions = match @measure {
    :absent => spell.excused + spell.unexplained
    :excused => spell.excused
    :unexplained => spell.unexplained
  }

  sessions >= @minimum
}

pub fn Spell.thresholds_met(self, thresholds: [Threshold]) -> List<Text> {
  thresholds.filter_map(threshold => if threshold.is_met_by(self) {
    some(threshold.name)
  } else {
    none
  })
}

// Returns the spells that meet at least one of the thresholds, in order of date.
pub simd fn find(marks: Marks, thresholds: [Threshold]) -> List<Spell> {
  var found = List<Spell>()
  for_each_spell(marks, spell => {
    if thresholds.any(threshold => threshold.is_met_by(spell)) { found.push(spell) }
  })

  found
}
