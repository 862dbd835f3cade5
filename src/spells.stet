// Finds the spells of absence in a student's marks.
//
// Only a present mark ends a spell. Closed sessions are in no mask, so they need no handling here:
// they can neither end a spell nor be counted in one.
import hint
import masks
import ./marks { Marks }
import ./mask { word_count }
import ./year { Session, SessionCount, max_sessions }

// `first` and `last` are absences, and the counts are of the sessions from one to the other.
pub data Spell {
  first: Session,
  last: Session,
  excused: SessionCount = 0,
  unexplained: SessionCount = 0,
  unrecorded: SessionCount = 0,
  returned: Session? = none,  // when the student was next marked present
}

// Visits the spells in order of date. It's inlined so that a `simd` caller counts bits in hardware.
//
// Nothing predicts where a student is absent, so this has one branch that depends on that, which is
// for the number of spells.
pub inline fn for_each_spell(marks: Marks, visit: fn(Spell)) {
  // Subtracting a spell's first absence borrows from the next present mark, and so clears it.
  var returns = [u64(0); word_count], words_with_returns: u64 = 0, is_away: u64 = 0
  for i in 0..word_count {
    present = marks.present.word(i)
    absent = marks.excused.word(i) | marks.unexplained.word(i)
    difference = present -% absent -% is_away
    returns[i] = present & ~difference
    words_with_returns |= u64(returns[i] != 0) << i
    is_away = ((difference | absent) & ~present) >> 63
  }

  while words_with_returns != 0 {
    i = words_with_returns.trailing_zeros()
    returned = 64 * i + returns[i].trailing_zeros()
    returns[i] = masks.clear_first_set_bit(returns[i])
    words_with_returns &= words_with_returns - u64(returns[i] == 0)
    visit(spell_before(marks, returned))
  }

  if is_away != 0 { visit(long_spell_before(marks, none)) }
}

// Returns the spell that a present mark ended.
inline fn spell_before(marks: Marks, returned: Session) -> Spell {
  present = marks.present.window_before(returned)
  if present == 0 {
    hint.cold_path()
    return long_spell_before(marks, returned)
  }

  away = ~(u64.max_value() >> present.leading_zeros())
  excused = marks.excused.window_before(returned) & away
  unexplained = marks.unexplained.window_before(returned) & away
  absent = excused | unexplained
  (skipped, trailing) = (absent.trailing_zeros(), absent.leading_zeros())
  unrecorded = (marks.unrecorded.window_before(returned) >> skipped) <<% (skipped + trailing)
  Spell {
    first: returned - 64 + skipped,
    last: returned - 1 - trailing,
    excused: excused.count_ones(),
    unexplained: unexplained.count_ones(),
    unrecorded: unrecorded.count_ones(),
    returned,
  }
}

// Does the same for a spell of any length, or for the one that's still running.
simd fn long_spell_before(marks: Marks, returned: Session?) -> Spell {
  absent = marks.excused.union(marks.unexplained)
  end = returned else max_sessions
  start = marks.present.last_before(end) else 0
  first = absent.first_from(start) else panic("a spell has an absence")
  last = absent.last_before(end) else panic("a spell has an absence")
  Spell {
    first,
    last,
    excused: marks.excused.count_in(first, last + 1),
    unexplained: marks.unexplained.count_in(first, last + 1),
    unrecorded: marks.unrecorded.count_in(first, last + 1),
    returned,
  }
}

// Which of a spell's sessions a threshold counts. `absent` is both of the others.
pub type Measure = absent | excused | unexplained

pub type Minimum = Int where it >= 1

pub data Threshold { name: Text, minimum: Minimum, measure: Measure }

pub fn Threshold.is_met_by(self, spell: Spell) -> Bool {
  // Neither closures nor missing registers can make up the number.
  claim if result { spell.excused + spell.unexplained >= @minimum }

  sessions = match @measure {
    :absent => spell.excused + spell.unexplained
    :excused => spell.excused
    :unexplained => spell.unexplained
  }

  sessions >= @minimum
}

pub fn Spell.thresholds_met(self, thresholds: [Threshold]) -> List<Text> {
  thresholds.filter_map(threshold => if threshold.is_met_by(self) {
    some(threshold.name)
  } else {
    none
  })
}

// Returns the spells that meet at least one of the thresholds, in order of date.
pub simd fn find(marks: Marks, thresholds: [Threshold]) -> List<Spell> {
  var found = List<Spell>()
  for_each_spell(marks, spell => {
    if thresholds.any(threshold => threshold.is_met_by(spell)) { found.push(spell) }
  })

  found
}
