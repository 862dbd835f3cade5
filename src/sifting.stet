// Finds the spells that meet a threshold, with almost no branch that depends on a student's marks.
// Most spells are too short, so vectors first rule those out, a word of sessions in each lane.
part proofs/sifting, proofs/sifting_loop

import masks
import cpu/simd512
import ./marks { Mark, Marks }
import ./mask { Mask, word_count }
import ./spells { Finding, Lowest, Spell, is_spell }
import ./summaries { Summaries, students_at_once }
import ./year { Session }

// No session is in a mask's last word, so its place in a list of words stands for whatever else
// has to be done for the student.
const the_rest = word_count - 1

const students_per_list = 64 / word_count

pub spec fn needs_a_case(marks: Marks, lowest: Lowest, finding: Finding) -> Bool {
  is_spell(marks, finding) and lowest.is_met_by(finding.spell.excused, finding.spell.unexplained)
}

// Says whether a list has just the spells that meet a threshold, once each and in order of date.
pub spec fn is_all_found(marks: Marks, lowest: Lowest, found: [Finding]) -> Bool {
  spells.is_in_order(found)
    and (every finding in found { needs_a_case(marks, lowest, finding) })
    and every finding: Finding {
      if needs_a_case(marks, lowest, finding) { found.has(finding) }
    }
}

// Replaces the summaries with each student's spells that meet a threshold, in order of date.
pub simd fn put_found(students: [Marks], lowest: Lowest, edit summaries: Summaries) {
  require students.size <= students_at_once
  claim every student, marks in students {
    is_all_found(marks, lowest, summaries.findings[student])
  }

  simd512.enable()
  summaries.clear()

  // The present marks that may have ended such a spell, and lists of the words that have any.
  var ends = [Mask {}; students_at_once], lists = [u64(0); students_at_once / students_per_list]
  for student, marks in students {
    invariant every s in 0..students_at_once {
      progress = progress_of(s, lists[s / students_per_list], ends, summaries)
      if s < student { is_on_track(students[s], lowest, progress) } else { progress.words == 0 }
    }

    words = sift(marks, lowest, edit ends[student])
    proof list_gains(lists[student / students_per_list], words, student)
    lists[student / students_per_list] |= u64(words) << (student % students_per_list * word_count)
  }

  for index, list in lists {
    // The earlier lists are done.
    invariant is_partway(students, lowest, lists, index - 1, 0, ends, summaries)

    var words = list
    while words != 0 {
      invariant is_partway(students, lowest, lists, index, words, ends, summaries)
      invariant summaries.has_none_from(
        index * students_per_list
          + min(masks.first_set_bit(words) / word_count + 1, students_per_list)
      )

      position = masks.first_set_bit(words)
      student = index * students_per_list + position / word_count
      word = position % word_count
      bits = ends[student].words[word]
      later_bits = masks.clear_first_set_bit(bits)
      spec (words_before, before) = (words, progress_of(student, words, ends, summaries))
      prove student < students.size and is_on_track(students[student], lowest, before)
      ends[student].words[word] = later_bits
      words &= words - u64(later_bits == 0)
      proof list_loses(words_before, words, later_bits == 0, student)
      if word == the_rest {
        prove bits == 0 and ends[student] == before.ends
        put_the_rest(students[student], student, lowest, edit summaries)
        spec after = progress_of(student, words, ends, summaries)
        proof rest_is_done(students[student], lowest, before, after)
      } else {
        finding = ending_at(students[student], 64 * word + bits.trailing_zeros())
        put_if_met(finding, student, lowest, edit summaries)
        spec after = progress_of(student, words, ends, summaries)
        proof one_is_done(students[student], lowest, word, finding, before, after)
      }
    }
  }
}

inline fn put_if_met(finding: Finding, student: Size, lowest: Lowest, edit summaries: Summaries) {
  proved require student < students_at_once and summaries.has_none_from(student + 1)

  is_met = lowest.is_met_by(finding.spell.excused, finding.spell.unexplained)
  summaries.put_finding(student, finding, is_met)
}

// Sets `ends` to the present marks that may have ended a spell that meets a threshold. Returns a
// bit for each word that has one, and for `the_rest` if that's needed.
//
// A word's counts, with those of the word before if a spell runs on from it, are at least those of
// any spell that ends there.
inline fn sift(marks: Marks, lowest: Lowest, edit ends: Mask) -> u16 {
  claim is_plan(marks, result, ends)
  claim every finding: Finding {
    if needs_a_case(marks, lowest, finding) { is_to_do(marks, result, ends, finding.end()) }
  }

  (present, excused, unexplained) = (marks.present(), marks.excused(), marks.unexplained())
  absent = excused.union(unexplained)
  var counts = [u64(0); word_count], carried = [u64(0); word_count]
  for i in 0..word_count {
    counts[i] = both_counts(excused.words[i], unexplained.words[i])
    carried[i] = if absent.words[i] > present.words[i] { counts[i] } else { 0 }
  }

  var carried_in = [u64(0); word_count], likely = [u64(0); word_count]
  for i in 0..word_count {
    invariant every j in 0..i {
      carried_in[j] == carried_by(present, excused, unexplained, j - 1)
    }

    carried_in[i] = if i == 0 { 0 } else { carried[i - 1] }
  }

  for i in 0..word_count {
    cleared = ends_in(present.words[i], absent.words[i], min(carried_in[i], 1))
    likely[i] = if meets_any(lowest, counts[i] + carried_in[i]) { cleared } else { 0 }
  }

  for i in 0..word_count { ends.words[i] = likely[i] }
  attended = present.occupied_words()
  proof sifted_are_present(marks, lowest, ends)
  prove is_siftable(marks) == not has_gap(attended)
  if has_gap(attended) { return 1 << the_rest }
  carrying = masks.bitmask_x16(i => carried[i] != 0)
  is_still_away = carrying > attended / 2
  words = masks.bitmask_x16(i => likely[i] != 0) | (u16(is_still_away) << the_rest)
  proof nothing_is_missed(marks, lowest, carrying, words, ends)
  words
}

inline fn both_counts(excused: u64, unexplained: u64) -> u64 {
  claim result == excused.count_ones() + (unexplained.count_ones() << 32)

  u64(excused.count_ones()) | (u64(unexplained.count_ones()) << 32)
}

inline fn meets_any(lowest: Lowest, counts: u64) -> Bool {
  lowest.is_met_by(excused: Int(counts & 0xffff_ffff), unexplained: Int(counts >> 32))
}

// Returns a word's present marks that end a spell. `runs_on` is 1 if one comes from the word
// before.
inline fn ends_in(present: u64, absent: u64, runs_on: u64) -> u64 {
  // Subtracting a spell's first absence borrows from the next present mark, and so clears it.
  present & ~(present -% absent -% runs_on)
}

// Says whether a word with no present mark comes before one that has some. A spell may then cross
// it, which `sift` doesn't allow for.
inline fn has_gap(attended: u16) -> Bool { attended & (attended + 1) != 0 }

// Adds the spell that's still running, or all of them if they couldn't be sifted.
simd fn put_the_rest(marks: Marks, student: Size, lowest: Lowest, edit summaries: Summaries) {
  proved require student < students_at_once and summaries.has_none_from(student + 1)
  spec before = (old summaries).findings
  claim every other in 0..students_at_once {
    other == student or summaries.findings[other] == before[other]
  }

  claim has_the_rest(marks, lowest, before[student], summaries.findings[student])

  if has_gap(marks.present().occupied_words()) {
    all = spells.all_in(marks)
    for at, finding in all {
      invariant if before[student].size == 0 {
        is_found_before(
          marks,
          lowest,
          summaries.findings[student],
          if at == 0 { 0 } else { all[at - 1].end() + 1 },
        )
      }

      put_if_met(finding, student, lowest, edit summaries)
    }
  } else {
    put_if_met(spells.ending_at(marks, none), student, lowest, edit summaries)
  }
}

// Does what `spells.ending_at` does, but with no loop if the spell is short.
inline fn ending_at(marks: Marks, returned: Session) -> Finding {
  claim result.spell.returned == returned
  claim if marks.at(returned) == :present { is_spell(marks, result) }

  window = marks.window_before(returned)
  if window.present == 0 { return spells.ending_at(marks, returned) }

  away = ~(u64.max_value() >> window.present.leading_zeros())
  (excused, unexplained) = (window.excused & away, window.unexplained & away)
  absent = excused | unexplained
  (before, after) = (absent.trailing_zeros(), absent.leading_zeros())
  spec start = returned - 64
  spec since = returned - window.present.leading_zeros()
  proof {
    highest_bit(window.present)
    highest_bit(absent)
    lowest_bit(absent)
  }

  prove every session in since..returned {
    marks.at(session) != :present and marks.is_absence(session) == has_bit(absent, session - start)
  }

  proof if absent != 0 {
    marks.word_tallies(:excused, excused, start, start + before, returned - after)
    marks.word_tallies(:unexplained, unexplained, start, start + before, returned - after)
    middle_tallies(marks, window.unrecorded, start, before, after)
  }

  spell = Spell {
    first: returned - 64 + before,
    last: returned - 1 - after,
    excused: excused.count_ones(),
    unexplained: unexplained.count_ones(),
    unrecorded: ((window.unrecorded >> before) <<% (before + after)).count_ones(),
    returned,
  }

  Finding { spell, since: returned - window.present.leading_zeros() }
}
