// Why comparing packed spells is as good as comparing cases.
part of review

// The standing cases have the spells in the first `size` bytes of a summary, and none is joined.
spec fn match_summary(packed: [PackedCase], summary: [u8], size: Int, current: Size) -> Bool {
  standing = packed.filter(case => case.is_standing())
  size == spells.finding_size * standing.size
    and (every case in packed { case.ending?.merged_into is none })
    and every i, case in standing {
      at = spells.finding_size * i
      at + 8 <= summary.size
        and summary.load_le64(at) == case.spell
        and case.threshold_set == current
        and case.owns_from is none
    }
}

proof fn standing_hold(packed: [PackedCase], known: [Case]) {
  require pages.hold_all(packed, known)
  claim pages.hold_all(
    packed.filter(case => case.is_standing()),
    known.filter(case => case.is_standing()),
  )

  if known.size > 0 {
    standing_hold(packed[..known.size - 1], known[..known.size - 1])
  }
}
