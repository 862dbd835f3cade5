// What `classify` has done partway through a line.
part of marks

spec fn has_no_zero(least: [u8; 64]) -> Bool {
  every k in 0..64 { least[k] != 0 }
}

// Says whether the coded masks have just what the codes before `end` say.
spec fn CodeTable.has_coded(self, codes: [u8], end: Int, marks: Marks) -> Bool {
  every s: Int {
    marks.coded_as(s, if 0 <= s < min(end, codes.size) { @mark_of(codes[s]) } else { none })
  }
}

spec fn Marks.coded_as(self, session: Int, mark: Mark?) -> Bool {
  @coded_present.holds(session) == (mark == :present)
    and @coded_excused.holds(session) == (mark == :excused)
    and @coded_unexplained.holds(session) == (mark == :unexplained)
}
