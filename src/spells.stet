// Finds the spells of absence in a student's marks.
//
// Only a present mark ends a spell. Closed sessions are in no mask, so they need no handling here:
// they can neither end a spell nor be counted in one.
import hint
import masks
import ./marks { Marks }
import ./mask { word_count }
import ./year { Session, SessionCount, max_sessions }

// `first` and `last` are absences, and the counts are of the sessions from one to the other.
pub data Spell {
  first: Session,
  last: Session,
  excused: SessionCount = 0,
  unexplained: SessionCount = 0,
  unrecorded: SessionCount = 0,
  returned: Session? = none,  // when the student was next marked present
}

// A packed spell's `returned` is this if the student hasn't.
const still_away = 1023

// Gives each field ten bits.
pub inline fn Spell.pack(self) -> u64 {
  counts = @excused | (@unexplained << 10) | (@unrecorded << 20)
  u64(@first | (@last << 10) | ((@returned else still_away) << 20) | (counts << 30))
}

// Returns none if a field is out of range.
pub inline fn Spell.unpack(bits: u64) -> Spell? {
  returned = Int((bits >> 20) & 1023)
  Spell {
    first: try Session.of(Int(bits & 1023)),
    last: try Session.of(Int((bits >> 10) & 1023)),
    excused: try SessionCount.of(Int((bits >> 30) & 1023)),
    unexplained: try SessionCount.of(Int((bits >> 40) & 1023)),
    unrecorded: try SessionCount.of(Int(bits >> 50)),
    returned: if returned == still_away { none } else { some(try Session.of(returned)) },
  }
}

// Visits the spells in order of date. It's inlined so that a `simd` caller counts bits in hardware.
//
// Nothing predicts where a student is absent, so this has one branch that depends on that, which is
// for the number of spells.
pub inline fn for_each_spell(marks: Marks, visit: fn(Spell)) {
  // Subtracting a spell's first absence borrows from the next present mark, and so clears it.
  var returns = [u64(0); word_count], words_with_returns: u64 = 0, is_away: u64 = 0
  for i in 0..word_count {
    present = marks.present.word(i)
    absent = marks.excused.word(i) | marks.unexplained.word(i)
    difference = present -% absent -% is_away
    returns[i] = present & ~difference
    words_with_returns |= u64(returns[i] != 0) << i
    is_away = ((difference | absent) & ~present) >> 63
  }

  while words_with_returns != 0 {
    i = words_with_returns.trailing_zeros()
    returned = 64 * i + returns[i].trailing_zeros()
    returns[i] = masks.clear_first_set_bit(returns[i])
    words_with_returns &= words_with_returns - u64(returns[i] == 0)
    visit(spell_before(marks, returned))
  }

  if is_away != 0 { visit(long_spell_before(marks, none)) }
}

// Returns the spell that a present mark ended.
inline fn spell_before(marks: Marks, returned: Session) -> Spell {
  present = marks.present.window_before(returned)
  if present == 0 {
    hint.cold_path()
    return long_spell_before(marks, returned)
  }

  away = ~(u64.max_value() >> present.leading_zeros())
  excused = marks.excused.window_before(returned) & away
  unexplained = marks.unexplained.window_before(returned) & away
  absent = excused | unexplained
  (skipped, trailing) = (absent.trailing_zeros(), absent.leading_zeros())
  unrecorded = (marks.unrecorded.window_before(returned) >> skipped) <<% (skipped + trailing)
  Spell {
    first: returned - 64 + skipped,
    last: returned - 1 - trailing,
    excused: excused.count_ones(),
    unexplained: unexplained.count_ones(),
    unrecorded: unrecorded.count_ones(),
    returned,
  }
}

// Does the same for a spell of any length, or for the one that's still running.
simd fn long_spell_before(marks: Marks, returned: Session?) -> Spell {
  absent = marks.excused.union(marks.unexplained)
  end = returned else max_sessions
  start = marks.present.last_before(end) else 0
  first = absent.first_from(start) else panic("a spell has an absence")
  last = absent.last_before(end) else panic("a spell has an absence")
  Spell {
    first,
    last,
    excused: marks.excused.count_in(first, last + 1),
    unexplained: marks.unexplained.count_in(first, last + 1),
    unrecorded: marks.unrecorded.count_in(first, last + 1),
    returned,
  }
}

// Which of a spell's sessions a threshold counts. `absent` is both of the others.
pub type Measure = absent | excused | unexplained

pub type Minimum = Int where it >= 1

pub data Threshold { name: Text, minimum: Minimum, measure: Measure }

pub fn Threshold.is_met_by(self, spell: Spell) -> Bool {
  // Neither closures nor missing registers can make up the number.
  claim if result { spell.excused + spell.unexplained >= @minimum }

  sessions = match @measure {
    :absent => spell.excused + spell.unexplained
    :excused => spell.excused
    :unexplained => spell.unexplained
  }

  sessions >= @minimum
}

pub fn Spell.thresholds_met(self, thresholds: [Threshold]) -> List<Text> {
  thresholds.filter_map(threshold => if threshold.is_met_by(self) {
    some(threshold.name)
  } else {
    none
  })
}

// The lowest threshold for each measure, which is enough to tell whether a spell meets any.
pub type Lowest { absent: Int, excused: Int, unexplained: Int }

pub fn Lowest.of(thresholds: [Threshold]) -> Lowest {
  var lowest = [Int.max_value(); 3]
  for threshold in thresholds {
    lowest[Int(threshold.measure)] = min(lowest[Int(threshold.measure)], threshold.minimum)
  }

  Lowest {
    absent: lowest[Int(Measure.absent)],
    excused: lowest[Int(Measure.excused)],
    unexplained: lowest[Int(Measure.unexplained)],
  }
}

inline fn Lowest.is_met_by(self, spell: Spell) -> Bool {
  (spell.excused + spell.unexplained >= @absent)
    | (spell.excused >= @excused)
    | (spell.unexplained >= @unexplained)
}

// Appends the spells that meet at least one threshold, in order of date, as eight bytes each.
pub inline fn put_found(marks: Marks, lowest: Lowest, edit out: List<u8>) {
  for_each_spell(marks, spell => {
    // Taking a spell back is quicker than a branch that can't be predicted.
    size = out.size + 8 * Int(lowest.is_met_by(spell))
    out.put_le64(spell.pack())
    out.truncate(size)
  })
}

// Visits the spells that `put_found` appended.
pub inline fn for_each_found<E>(found: [u8], visit: fn(Spell) fails E) {
  for at in 0..found.size by 8 {
    visit(Spell.unpack(found.load_le64(at)) else panic("the spell was packed by this run"))
  }
}

pub fn list_found(found: [u8]) -> List<Spell> {
  var list = List<Spell>()
  for_each_found(found, spell => list.push(spell))
  list
}
