// Why sifting misses no spell that meets a threshold, and makes none up.
part of sifting

proof fn highest_bit(word: u64) {
  claim if word == 0 {
    word.leading_zeros() == 64
  } else {
    has_bit(word, 63 - word.leading_zeros())
  }

  claim every k in 0..64 {
    if has_bit(word, k) { k <= 63 - word.leading_zeros() }
  }
}

proof fn lowest_bit(word: u64) {
  claim if word == 0 { word.trailing_zeros() == 64 } else { has_bit(word, word.trailing_zeros()) }
  claim every k in 0..64 {
    if has_bit(word, k) { k >= word.trailing_zeros() }
  }
}

// Shifting a word both ways leaves the sessions in its middle.
proof fn middle_tallies(marks: Marks, word: u64, start: Int, before: Int, after: Int) {
  require marks.is_word_of(:unrecorded, word, start), before >= 0, after >= 0, before + after < 64
  claim ((word >> before) <<% (before + after)).count_ones()
    == marks.tally(:unrecorded, start + before, start + 64 - after)

  middle = (word >> before) <<% (before + after)

  marks.word_tallies(:unrecorded, middle, start - after, start + before, start + 64 - after)
}

spec fn is_siftable(marks: Marks) -> Bool {
  opaque

  not has_gap(marks.present().occupied_words())
}

// `words` and `ends` say what's left to do for a student.
spec fn is_plan(marks: Marks, words: u16, ends: Mask) -> Bool {
  ends.words[the_rest] == 0
    and (every session: Int {
      if ends.holds(session) { marks.at(session) == :present }
    })
    and every i in 0..the_rest {
      has_bit(words, i) == (is_siftable(marks) and ends.words[i] != 0)
    }
}

// Says whether a spell that ends at some session is still to be looked at.
spec fn is_to_do(marks: Marks, words: u16, ends: Mask, end: Int) -> Bool {
  if is_siftable(marks) and end != year.max_sessions {
    ends.holds(end)
  } else {
    has_bit(words, the_rest)
  }
}

// What a word passes on to the next, which is its counts if it ends in a spell.
spec fn carried_by(present: Mask, excused: Mask, unexplained: Mask, i: Int) -> u64 {
  claim result < 1 << 40

  if 0 <= i < word_count and excused.words[i] | unexplained.words[i] > present.words[i] {
    both_counts(excused.words[i], unexplained.words[i])
  } else {
    0
  }
}

spec fn sifted_word(
  present: Mask,
  excused: Mask,
  unexplained: Mask,
  lowest: Lowest,
  i: Int,
) -> u64 {
  require 0 <= i < word_count

  carried = carried_by(present, excused, unexplained, i - 1)
  most = both_counts(excused.words[i], unexplained.words[i]) + carried
  if not meets_any(lowest, u64(most)) { return 0 }
  ends_in(present.words[i], excused.words[i] | unexplained.words[i], min(carried, 1))
}

// An absence at bit `from`, or before the word if that's -1, borrows from the next present mark.
proof fn borrow_reaches(present: u64, absent: u64, runs_on: u64, from: Int, to: Int) {
  require -1 <= from < to < 64, runs_on <= 1, present & absent == 0, has_bit(present, to)
  require if from >= 0 { has_bit(absent, from) } else { runs_on == 1 }
  require every k in 0..64 {
    if from < k < to { not has_bit(present, k) }
  }

  claim has_bit(ends_in(present, absent, runs_on), to)

  below = (u64(1) <<% to) -% 1
  if from >= 0 { higher_bit_wins(present & below, absent & below, from) }

  borrow_clears(present, absent, runs_on, to)
}

proof fn borrow_clears(present: u64, absent: u64, runs_on: u64, at: Int) {
  require 0 <= at < 64, runs_on <= 1, has_bit(present, at), not has_bit(absent, at)

  spec below = (u64(1) <<% at) -% 1

  require absent & below > present & below or (present & below == 0 and runs_on == 1)

  claim has_bit(ends_in(present, absent, runs_on), at)
}

proof fn higher_bit_wins(present: u64, absent: u64, at: Int) {
  require 0 <= at < 64, has_bit(absent, at)
  require every k in 0..64 {
    if k >= at { not has_bit(present, k) }
  }

  claim absent > present by bits
}

proof fn carried_is_late(attended: u16, carried: u16, i: Int) {
  require 0 <= i < word_count, has_bit(carried, i)
  require every k in 0..16 {
    if k > i { not has_bit(attended, k) }
  }

  claim carried > attended / 2 by bits
}

// A spell that runs past the end of a word is carried by it, if it has an absence there.
proof fn absence_is_carried(marks: Marks, session: Int) {
  require marks.is_absence(session)
  require every later in session..session / 64 * 64 + 64 { marks.at(later) != :present }
  claim carried_by(marks.present(), marks.excused(), marks.unexplained(), session / 64)
    == both_counts(marks.excused().words[session / 64], marks.unexplained().words[session / 64])

  claim carried_by(marks.present(), marks.excused(), marks.unexplained(), session / 64) > 0

  i = session / 64
  present = marks.present()
  prove marks.excused().holds(session) or marks.unexplained().holds(session)
  higher_bit_wins(
    present.words[i],
    marks.excused().words[i] | marks.unexplained().words[i],
    session % 64,
  )
}

proof fn running_spell_is_carried(marks: Marks, finding: Finding, carried: u16) {
  require is_spell(marks, finding), finding.spell.returned is none
  require every i in 0..word_count {
    has_bit(carried, i)
      == (carried_by(marks.present(), marks.excused(), marks.unexplained(), i) != 0)
  }

  claim carried > marks.present().occupied_words() / 2

  last = finding.spell.last
  present = marks.present()
  absence_is_carried(marks, last)
  prove every i in last / 64 + 1..word_count { present.words[i] == 0 }

  carried_is_late(present.occupied_words(), carried, last / 64)
}

// With no gap, a spell that has ended began in the same word or the one before.
proof fn began_nearby(marks: Marks, finding: Finding) {
  require is_siftable(marks), is_spell(marks, finding), finding.spell.returned is not none
  claim finding.since >= finding.end() / 64 * 64 - 64

  i = finding.end() / 64
  present = marks.present()
  if i > 0 {
    prove present.holds(64 * (i - 1) + present.words[i - 1].trailing_zeros())
  }
}

// A spell has no more of a mark than the words that it's in.
proof fn words_bound(marks: Marks, mark: Mark, members: Mask, start: Int, end: Int, i: Int) {
  require marks.is_mask_of(mark, members), 0 <= i < word_count
  require max(64 * i - 64, 0) <= start <= end <= 64 * i + 64
  claim marks.tally(mark, start, end)
    <= members.words[i].count_ones()
      + if start < 64 * i { members.words[i - 1].count_ones() } else { 0 }

  marks.word_adds(mark, members, i)
  if start < 64 * i { marks.word_adds(mark, members, i - 1) }
}

proof fn return_is_sifted(marks: Marks, lowest: Lowest, finding: Finding) {
  require is_siftable(marks), needs_a_case(marks, lowest, finding)
  require finding.spell.returned is not none
  claim has_bit(
    sifted_word(marks.present(), marks.excused(), marks.unexplained(), lowest, finding.end() / 64),
    finding.end() % 64,
  )

  (present, excused, unexplained) = (marks.present(), marks.excused(), marks.unexplained())
  (first, end, i) = (finding.spell.first, finding.end(), finding.end() / 64)
  carried = carried_by(present, excused, unexplained, i - 1)
  began_nearby(marks, finding)
  if first < 64 * i { absence_is_carried(marks, first) }
  words_bound(marks, :excused, excused, first, finding.spell.last + 1, i)
  words_bound(marks, :unexplained, unexplained, first, finding.spell.last + 1, i)
  prove meets_any(lowest, u64(both_counts(excused.words[i], unexplained.words[i]) + carried))

  absent = excused.words[i] | unexplained.words[i]
  prove every k in 0..64 {
    has_bit(present.words[i], k) == (marks.at(64 * i + k) == :present)
      and has_bit(absent, k) == marks.is_absence(64 * i + k)
  }

  lowest_bit(present.words[i] & absent)
  borrow_reaches(present.words[i], absent, min(carried, 1), max(first - 64 * i, -1), end % 64)
}

spec fn is_sifted(marks: Marks, lowest: Lowest, ends: Mask) -> Bool {
  every i in 0..word_count {
    ends.words[i] == sifted_word(marks.present(), marks.excused(), marks.unexplained(), lowest, i)
  }
}

proof fn sifted_are_present(marks: Marks, lowest: Lowest, ends: Mask) {
  require is_sifted(marks, lowest, ends)
  claim ends.words[the_rest] == 0
  claim every session: Int {
    if ends.holds(session) { marks.at(session) == :present }
  }

  present = marks.present()
  prove every i in 0..word_count { ends.words[i] & ~present.words[i] == 0 }
  prove every session: Int {
    if ends.holds(session) { present.holds(session) }
  }

  prove not ends.holds(64 * the_rest + ends.words[the_rest].trailing_zeros())
}

proof fn nothing_is_missed(marks: Marks, lowest: Lowest, carrying: u16, words: u16, ends: Mask) {
  require is_siftable(marks), is_sifted(marks, lowest, ends)
  require every i in 0..word_count {
    has_bit(carrying, i)
      == (carried_by(marks.present(), marks.excused(), marks.unexplained(), i) != 0)
  }

  require if carrying > marks.present().occupied_words() / 2 { has_bit(words, the_rest) }
  claim every finding: Finding {
    if needs_a_case(marks, lowest, finding) { is_to_do(marks, words, ends, finding.end()) }
  } by {
    if finding.spell.returned is none {
      running_spell_is_carried(marks, finding, carrying)
    } else {
      return_is_sifted(marks, lowest, finding)
    }
  }
}
