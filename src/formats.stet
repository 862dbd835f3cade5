// The casebook's formats, and what stands in for what the earlier ones didn't save. All of them
// still open, and only the latest is written.
//
// - The first is one encoded value in `cases`, with no checksum. `first_format` makes pages of it.
// - The second has the pages of `cases` and `patches` in volumes, as all the later ones do.
// - The third always has both files, so that the loss of either is noticed.
// - The fourth adds `entries`, and each case's `ending`.
// - The fifth adds each case's `owns_from` and `past`.
//
// A save copies the students who haven't changed byte for byte, so a file in the latest format may
// have cases from any earlier one. That's why a packed case has flags for the fields that it has,
// and why converting a case can't depend on the format of its file.
import io
import ./cases { Case, Ending }

// A file starts with its `magic`, which keeps earlier releases from misreading it. Where `cases`
// doesn't need `patches`, those may be missing, or left over from other pages.
pub table Format | magic: Str | needs_patches: Bool {
  first          | ""         | false
  second         | "spells 2" | false
  third          | "spells 3" | true
  fourth         | "spells 4" | true
  fifth          | "spells 5" | true
}

pub const latest = Format.fifth

// A file with no magic can only be in the first format, whose first byte isn't ASCII.
pub fn of_file(file: io.File) -> Format {
  start = file.read_exact(0, latest.magic.size) else return :first
  Format.all.first_where(format => format.magic.bytes == start) else :first
}

// The first three formats only saved that a case didn't stand. Such cases count as withdrawn, all
// at one time and before any other.
pub const unsaved_ending = Ending { order: 0, merged_into: none }

// The fourth format saved merges, but no own dates. There, a case's are taken to begin after those
// that were merged while it stood, leaving it at least its last session.
pub fn convert_fourth_format_joins(edit cases: List<Case>) {
  claim if (every case in old cases { case.merged_into() is none }) { cases == old cases }

  // Since then, a case has had `owns_from` whenever another is merged into it.
  if cases.all(case => case.owns_from is not none or not case.has_merged(cases)) { return }
  for position in 0..cases.size {
    case = cases[position]
    var from = case.spell.first
    for merged in cases {
      is_earlier = case.is_standing() or merged.ending_order() < case.ending_order()
      if merged.merged_into() is none or not is_earlier or merged.spell.first > case.spell.last {
        continue
      }

      from = max(from, min((merged.spell.returned else merged.spell.last) + 1, case.spell.last))
    }

    if from > case.spell.first or case.has_merged(cases) { cases[position].owns_from = from }
  }
}
