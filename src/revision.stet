// Brings a casebook into line with the spells in the registers. Its pages are reviewed side by
// side. The students who have spells but aren't on any page are *newcomers*. There may be a great
// many, so their cases are made from the roll each time that they're needed.
import ./buffer { Buffer }
import ./casebook { Casebook }
import ./cases { Case, Change }
import ./cover { Cover }
import ./numbering { Numbering }
import ./pages { PackedCase }
import ./parts
import ./review { Notice, Opening, Review }
import ./roll { Roll }
import ./spells { Threshold, finding_size }

pub type Revision {
  pub readonly cover: Cover,
  pub readonly unchecked: List<Text>,  // those with a standing case who aren't in the registers
  found: Roll,
  current: Size,  // the position of the district's thresholds in the cover
  numbering: Numbering,
  notices: List<Notice>,  // the changes for everyone but newcomers, in the registers' order
  drafts: List<Draft>,    // one for each page
}

// `found` has every student in the registers, with their spells that meet a threshold. The cases of
// a student who is missing from it, or is another school's, stay as they are.
pub fn Revision.new(book: Casebook, take found: Roll, thresholds: List<Threshold>) -> Revision {
  var cover = book.cover
  current = cover.adopt(thresholds)
  var reviews = parts.fold(
    book.page_count(),
    Reviews { newcomer_cases: found.finding_counts() },
    page => review.of_page(book.read_page(page), found, cover, current),
    (edit so_far, take review) => so_far.add(review),
  )

  found.drop_index()
  var notices = take reviews.notices
  notices.sort_by_int(notice => notice.place.row)
  other_rows = notices.filter_map(notice => if notice.change.event is :new {
    some(notice.place.row)
  } else {
    none
  })

  numbering = Numbering.new(cover.case_count, take reviews.newcomer_cases, other_rows)
  for edit notice in notices {
    edit number = notice.change.case.number
    number = numbering.final_number(notice.place.row, number)
  }

  cover.case_count = numbering.total()
  Revision {
    cover,
    unchecked: take reviews.unchecked,
    found,
    current,
    numbering,
    notices,
    drafts: take reviews.drafts,
  }
}

type Reviews {
  newcomer_cases: List<u16>,
  notices: List<Notice> = [],
  unchecked: List<Text> = [],
  drafts: List<Draft> = [],
}

fn Reviews.add(edit self, take review: Review) {
  // A student who was found on a page is never a newcomer, whatever pages come later.
  claim @newcomer_cases.size == (old @newcomer_cases).size
  claim every row, count in @newcomer_cases {
    count == if (old review).rows.has(row) { 0 } else { (old @newcomer_cases)[row] }
  }

  for row in review.rows { @newcomer_cases[row] = 0 }
  @notices.append(take review.notices)
  @unchecked.append(take review.unchecked)
  @drafts.push(Draft { patch: take review.patch, openings: take review.openings })
}

// A patch whose new cases don't have their numbers yet.
type Draft { patch: Buffer, openings: List<Opening> }

fn Draft.renumbered(self, numbering: Numbering, cover: Cover) -> Buffer {
  draft = @patch.written()
  var patch = Buffer.new(draft.size + 64), copied: Size = 0
  for opening in @openings {
    student = pages.student_at(draft, opening.start)
    var known = student.case_list(cover)
    for edit case in known {
      case.number = numbering.final_number(opening.row, case.number)
    }

    patch.add(draft[copied..opening.start])
    pages.put_student(edit patch, student.name, known)
    copied = opening.start + student.bytes.size
  }

  patch.add(draft[copied..])
  patch
}

pub fn Revision.part_count(self) -> Size { @found.part_count() }

data Newcomer { row: Size, name: [u8], summary: [u8], first_number: Size }

// Visits those in a part of the roll.
inline fn Revision.for_each_newcomer(self, part: Size, visit: fn(Newcomer)) {
  var counter = @numbering.counter_from(roll.first_row(part))
  spec var next_row = roll.first_row(part)
  @found.for_each_in_part(part, (row, record) => {
    // The counter has counted the cases of all the rows before this one.
    invariant @numbering.is_at(counter, next_row)

    // No row is skipped, so the counter passes every newcomer.
    prove row == next_row
    if @numbering.newcomer_cases_at(row) > 0 {
      summary = record.summary else panic("no case is counted for another school's student")
      first_number = @numbering.advance(edit counter, row) + 1
      visit(Newcomer { row, name: record.name, summary, first_number })
    }

    spec next_row += 1
  })
}

// Visits the changes for a part of the roll in order, each with its student's name.
pub inline fn Revision.for_each_change(self, part: Size, visit: fn([u8], Change)) {
  var next: Size = @notices.partition_point(notice => notice.place.row < roll.first_row(part))
  @for_each_newcomer(part, newcomer => {
    @visit_notices(edit next, before: newcomer.row, visit)
    var number = newcomer.first_number
    spells.for_each_found(newcomer.summary, spell => {
      case = Case { number, spell, threshold_set: @current }
      visit(newcomer.name, Change { event: :new, case })
      number += 1
    })
  })

  @visit_notices(edit next, before: roll.first_row(part + 1), visit)
}

inline fn Revision.visit_notices(self, edit next: Size, before: Size, visit: fn([u8], Change)) {
  while @notices.get(next) is some(notice) and notice.place.row < before {
    visit(@found.record(notice.place).name, notice.change)
    next += 1
  }
}

// Returns the newcomers in a part of the roll, as a page has them.
simd fn Revision.newcomers(self, part: Size) -> Buffer {
  var page = Buffer.new()
  @for_each_newcomer(part, newcomer => {
    pages.put_packed(
      edit page,
      newcomer.name,
      newcomer.summary.size / finding_size,
      index => PackedCase {
        spell: newcomer.summary.load_le64(finding_size * index),
        number: newcomer.first_number + index,
        threshold_set: @current,
      },
    )
  })

  page
}

// About how many bytes a newcomer's case takes, with its share of their name.
const likely_case_size = 20

// `book` is the casebook that was revised.
pub fn Revision.save(
  self,
  book: Casebook,
  folder: Path,
  page_size: Size = casebook.usual_page_size,
) {
  likely_size =
    @drafts.sum(draft => draft.patch.size) + likely_case_size * @numbering.newcomer_total()
  book.save(folder, @cover, @drafts.size + @part_count(), likely_size, part => {
    draft = @drafts.get(part) else return @newcomers(part - @drafts.size)
    draft.renumbered(@numbering, @cover)
  }, page_size)
}
