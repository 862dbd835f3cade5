// What `classify` has done partway through a line, and why counting bits gives the tallies.
part of marks

spec fn has_no_zero(least: [u8; 64]) -> Bool {
  every k in 0..64 { least[k] != 0 }
}

// Says whether the coded masks have just what the codes before `end` say.
spec fn CodeTable.has_coded(self, codes: [u8], end: Int, marks: Marks) -> Bool {
  every s: Int {
    marks.coded_as(s, if 0 <= s < min(end, codes.size) { @mark_of(codes[s]) } else { none })
  }
}

spec fn Marks.coded_as(self, session: Int, mark: Mark?) -> Bool {
  @coded_present.holds(session) == (mark == :present)
    and @coded_excused.holds(session) == (mark == :excused)
    and @coded_unexplained.holds(session) == (mark == :unexplained)
}

spec fn Marks.packed_tallies(self, end: Int) -> Int {
  @tally(:present, 0, end)
    + (@tally(:excused, 0, end) << 10)
    + (@tally(:unexplained, 0, end) << 20)
    + (@tally(:unrecorded, 0, end) << 30)
}

pub proof fn Marks.size_is_tally(self, mark: Mark, mask: Mask, start: Int, end: Int) {
  require @is_mask_of(mark, mask)
  claim mask.size_in(start, end) == @tally(mark, start, end)
}

pub proof fn Marks.tally_splits(self, mark: Mark, start: Int, middle: Int, end: Int) {
  require start <= middle <= end
  claim @tally(mark, start, end) == @tally(mark, start, middle) + @tally(mark, middle, end)
}

pub proof fn Marks.tally_is_zero(self, mark: Mark, start: Int, end: Int) {
  require every session in start..end { @at(session) != mark }
  claim @tally(mark, start, end) == 0
}

// Bit 0 of the word stands for the session `base`, and it has just the marks of `start..end`.
pub proof fn Marks.word_tallies(self, mark: Mark, word: u64, base: Int, start: Int, end: Int) {
  require base <= start <= end <= base + 64
  require every k in 0..64 {
    has_bit(word, k) == (start <= base + k < end and @at(base + k) == mark)
  }

  claim word.count_ones() == @tally(mark, start, end)

  members = match mark {
    :present => @present()
    :excused => @excused()
    :unexplained => @unexplained()
    :unrecorded => @unrecorded()
  }

  mask.word_counts(members, word, base, start, end)
  @size_is_tally(mark, members, start, end)
}

pub proof fn Marks.word_adds(self, mark: Mark, members: Mask, i: Int) {
  require @is_mask_of(mark, members), 0 <= i < word_count
  claim members.words[i].count_ones() == @tally(mark, 64 * i, 64 * i + 64)
  claim @tally(mark, 0, 64 * i + 64) == @tally(mark, 0, 64 * i) + members.words[i].count_ones()

  @word_tallies(mark, members.words[i], 64 * i, 64 * i, 64 * i + 64)
}

proof fn year_has_all(marks: Marks, mark: Mark) {
  claim marks.tally(mark, 0, 64 * word_count) == marks.tally(mark, 0, max_sessions)

  marks.tally_splits(mark, 0, max_sessions, 64 * word_count)
  marks.tally_is_zero(mark, max_sessions, 64 * word_count)
}

proof fn tallies_add_up(marks: Marks, end: Int) {
  claim marks.open.size_in(0, end)
    == marks.tally(:present, 0, end)
      + marks.tally(:excused, 0, end)
      + marks.tally(:unexplained, 0, end)
      + marks.tally(:unrecorded, 0, end)
}
