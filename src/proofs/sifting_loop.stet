// Why `put_found` visits all that was sifted, once each and in order.
part of sifting

// A student's sixteen bits in their list.
spec fn words_of(list: u64, student: Int) -> u16 {
  u16.wrap(list >> (student.floor_mod(students_per_list) * word_count))
}

proof fn list_gains(list: u64, words: u16, student: Int) {
  require 0 <= student < students_at_once, words_of(list, student) == 0

  spec longer = list | (u64(words) << (student % students_per_list * word_count))
  claim every s in 0..students_at_once {
    words_of(longer, s) == if s % 4 == student % 4 { words } else { words_of(list, s) }
  }
}

// The list's lowest bit is the student's lowest, and that's the only one that it may lose.
proof fn list_loses(list: u64, shorter: u64, is_done: Bool, student: Int) {
  require list != 0, shorter == list & (list - u64(is_done))

  spec position = masks.first_set_bit(list)

  require 0 <= student < students_at_once, student % students_per_list == position / word_count

  claim every s in 0..students_at_once {
    s % 4 == student % 4 or words_of(shorter, s) == words_of(list, s)
  }

  claim is_next(words_of(list, student), words_of(shorter, student), position % word_count, is_done)
  claim masks.first_set_bit(shorter) >= position
}

spec fn is_next(words: u16, later_words: u16, word: Int, is_done: Bool) -> Bool {
  0 <= word < word_count and has_bit(words, word) and every i in 0..word_count {
    (if i < word { not has_bit(words, i) })
      and has_bit(later_words, i) == (has_bit(words, i) and not (i == word and is_done))
  }
}

// What's still to do for a student, and the spells that have been found.
spec data Progress { words: u16, ends: Mask, found: List<Finding> }

spec fn progress_of(student: Int, list: u64, ends: [Mask], summaries: Summaries) -> Progress {
  require 0 <= student < min(ends.size, students_at_once)

  Progress {
    words: words_of(list, student),
    ends: ends[student],
    found: summaries.findings[student],
  }
}

// The spells that have been found come before all that's still to do, and nothing is in between.
spec fn is_on_track(marks: Marks, lowest: Lowest, progress: Progress) -> Bool {
  opaque

  Progress { words, ends, found } = progress
  is_plan(marks, words, ends)
    and spells.is_in_order(found)
    and (every finding in found {
      needs_a_case(marks, lowest, finding)
        and every end in 0..=finding.end() { not is_to_do(marks, words, ends, end) }
    })
    and every finding: Finding {
      if needs_a_case(marks, lowest, finding) {
        found.has(finding) or is_to_do(marks, words, ends, finding.end())
      }
    }
}

// The lists before `index` are done, and `words` is what's left of that one.
spec fn is_partway(
  students: [Marks],
  lowest: Lowest,
  lists: [u64; students_at_once / students_per_list],
  index: Int,
  words: u64,
  ends: [Mask; students_at_once],
  summaries: Summaries,
) -> Bool {
  every s in 0..students_at_once {
    own = s / students_per_list
    list = if own < index { u64(0) } else if own == index { words } else { lists[own] }
    if s < students.size {
      is_on_track(students[s], lowest, progress_of(s, list, ends, summaries))
    } else {
      words_of(list, s) == 0
    }
  }
}

proof fn one_is_done(
  marks: Marks,
  lowest: Lowest,
  word: Int,
  finding: Finding,
  before: Progress,
  after: Progress,
) {
  require is_on_track(marks, lowest, before), 0 <= word < the_rest
  require is_next(before.words, after.words, word, after.ends.words[word] == 0)
  require after.found == before.found + kept(lowest, finding)

  spec bits = before.ends.words[word]

  require every i in 0..word_count {
    after.ends.words[i]
      == if i == word { masks.clear_first_set_bit(bits) } else { before.ends.words[i] }
  }

  spec end = 64 * word + bits.trailing_zeros()

  require finding.spell.returned == end, if marks.at(end) == :present { is_spell(marks, finding) }

  claim is_on_track(marks, lowest, after)

  lowest_bit(bits)
  prove is_siftable(marks) and before.ends.holds(end)
  prove every session: Int {
    after.ends.holds(session) == (before.ends.holds(session) and session != end)
  }

  prove every session in 0..end { not before.ends.holds(session) }
  prove every other: Finding {
    if is_spell(marks, other) and other.end() == end { other == finding }
  } by {
    spells.one_spell_there(marks, other, finding)
  }

  prove is_to_do(marks, before.words, before.ends, end)
  prove every other in before.found { other.end() < end }
}

spec fn kept(lowest: Lowest, finding: Finding) -> [Finding] {
  if lowest.is_met_by(finding.spell.excused, finding.spell.unexplained) { [finding] } else { [] }
}

spec fn is_found_before(marks: Marks, lowest: Lowest, found: [Finding], end: Int) -> Bool {
  spells.is_in_order(found)
    and (every finding in found { needs_a_case(marks, lowest, finding) and finding.end() < end })
    and every finding: Finding {
      if needs_a_case(marks, lowest, finding) and finding.end() < end { found.has(finding) }
    }
}

spec fn has_the_rest(marks: Marks, lowest: Lowest, before: [Finding], found: [Finding]) -> Bool {
  if is_siftable(marks) {
    if is_found_before(marks, lowest, before, year.max_sessions) {
      is_all_found(marks, lowest, found)
    }
  } else if before.size == 0 {
    is_all_found(marks, lowest, found)
  }
}

proof fn rest_is_done(marks: Marks, lowest: Lowest, before: Progress, after: Progress) {
  require is_on_track(marks, lowest, before), has_the_rest(marks, lowest, before.found, after.found)
  require is_next(before.words, after.words, the_rest, true), after.ends == before.ends
  claim is_on_track(marks, lowest, after)

  prove every end: Int { not is_to_do(marks, after.words, after.ends, end) }
  prove is_to_do(marks, before.words, before.ends, year.max_sessions)

  if not is_siftable(marks) and before.found.size > 0 {
    prove not is_to_do(marks, before.words, before.ends, before.found[0].end())
  }
}

proof fn nothing_is_left(marks: Marks, lowest: Lowest, progress: Progress) {
  about is_on_track(marks, lowest, progress)

  require is_on_track(marks, lowest, progress), progress.words == 0

  claim is_all_found(marks, lowest, progress.found)

  prove every end: Int { not is_to_do(marks, 0, progress.ends, end) }
}
