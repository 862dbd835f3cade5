// A page holds some students' cases, packed end to end. Sizes and numbers are LEB128s.
//
// A student is the size of their name, the name, the size of their cases and the cases. A case is
// its packed spell, its number, and twice the position of its thresholds, plus one if it stands.
// If the spell has `ending_flag`, the order of its ending follows, and then one more than the
// number that it was merged into, or 0. With `own_flag`, the session that it owns from comes next.
// With `past_flag`, the size of its encoded past comes last, and then that.
import bytes as encoding
import ./buffer { Buffer, max_leb128_size }
import ./cases { Case, Ending, Past }
import ./cover { Cover }
import ./formats
import ./names
import ./spells { Spell }
import ./year { Session }

pub data Damaged {}

inline fn read_number(bytes: [u8], edit at: Size) -> Size {
  var number = 0
  for shift in 0..56 by 7 {
    byte = bytes.get(at) else break
    at += 1
    number |= Int(byte & 127) << shift
    if byte < 128 { return number }
  }

  fail Damaged {}
}

inline fn read_sized(bytes: [u8], edit at: Size) -> [u8] {
  size = read_number(bytes, edit at)
  if size > bytes.size - at { fail Damaged {} }
  at += size
  bytes[at - size..at]
}

// `bytes` is all that the page has for the student.
pub data Student { name: [u8], cases: [u8], bytes: [u8] }

pub inline fn student_at(page: [u8], start: Size) -> Student {
  var at = start
  name = read_sized(page, edit at)
  cases = read_sized(page, edit at)
  Student { name, cases, bytes: page[start..at] }
}

// A patch has the students whose cases have changed since the page was stored, in the same order,
// and then any who have been added.
pub data Page { stored: List<u8>, patch: List<u8> }

// Visits each student as they are now, and says whether that's from the patch.
pub inline fn Page.for_each_student<E>(self, visit: fn(Student, Bool) fails E | Damaged) {
  var stored_at: Size = 0, patch_at: Size = 0, patched = student_or_nobody(@patch, 0)
  while stored_at < @stored.size or patch_at < @patch.size {
    var student = student_or_nobody(@stored, stored_at)
    stored_at += student.bytes.size
    is_patched = patch_at < @patch.size
      and (student.bytes.is_empty() or names.are_same(student.name, patched.name))
    if is_patched {
      student = patched
      patch_at += patched.bytes.size
      patched = student_or_nobody(@patch, patch_at)
    }

    visit(student, is_patched)
  }
}

inline fn student_or_nobody(page: [u8], start: Size) -> Student {
  if start < page.size {
    student_at(page, start)
  } else {
    Student { name: [], cases: [], bytes: [] }
  }
}

// Returns the page with its patch applied.
pub fn Page.merged(self) -> Buffer {
  var page = Buffer.new(@stored.size + @patch.size)
  @for_each_student((student, _) => page.put(student.bytes))
  page
}

// A case whose spell and past haven't been unpacked, or checked.
pub data PackedCase {
  spell: u64,
  number: Size,
  threshold_set: Size,
  ending: Ending? = none,
  owns_from: Session? = none,
  past: [u8] = [],
}

pub inline fn PackedCase.is_standing(self) -> Bool { @ending is none }

// A packed spell doesn't use these bits.
const ending_flag = u64(1) << 63
const past_flag = u64(1) << 62
const own_flag = u64(1) << 61
const flags = ending_flag | past_flag | own_flag

// Returns the case that starts at some byte of the student's, and where the next one does.
pub inline fn Student.case_at(self, start: Size) -> (PackedCase, Size) {
  claim if succeeds { start < result.1 <= @cases.size }

  if start + 8 > @cases.size { fail Damaged {} }
  word = @cases.load_le64(start)
  var at: Size = start + 8
  number = read_number(@cases, edit at)
  status = read_number(@cases, edit at)
  ending: Ending? = if status % 2 == 1 {
    none
  } else if word & ending_flag == 0 {
    formats.unsaved_ending
  } else {
    read_ending(@cases, edit at)
  }

  owns_from = if word & own_flag == 0 { none } else { some(read_session(@cases, edit at)) }
  past: [u8] = if word & past_flag == 0 { [] } else { read_sized(@cases, edit at) }
  (
    PackedCase { spell: word & ~flags, number, threshold_set: status / 2, ending, owns_from, past },
    at,
  )
}

inline fn read_session(bytes: [u8], edit at: Size) -> Session {
  Session.of(read_number(bytes, edit at)) else fail Damaged {}
}

inline fn read_ending(bytes: [u8], edit at: Size) -> Ending {
  order = read_number(bytes, edit at)
  Ending { order, merged_into: Size.of(read_number(bytes, edit at) - 1) }
}

pub spec fn Student.cases_from(self, start: Size) -> [PackedCase] {
  decreases @cases.size - start

  if @case_at(start) returns (case, next) { [case] + @cases_from(next) } else { [] }
}

pub inline fn Student.for_each_case<E>(self, visit: fn(PackedCase) fails E | Damaged) {
  var at: Size = 0
  while at < @cases.size {
    (case, next) = @case_at(at)
    visit(case)
    at = next
  }
}

pub spec fn PackedCase.holds(self, case: Case) -> Bool {
  Spell.unpack(@spell) == case.spell
    and (@number, @threshold_set, @ending) == (case.number, case.threshold_set, case.ending)
    and @owns_from == case.owns_from
}

pub spec fn hold_all(packed: [PackedCase], cases: [Case]) -> Bool {
  packed.size == cases.size and every i, case in cases { packed[i].holds(case) }
}

pub inline fn PackedCase.unpack(self, cover: Cover) -> Case {
  if @threshold_set >= cover.threshold_sets.size or @number > cover.case_count { fail Damaged {} }
  spell = Spell.unpack(@spell) else fail Damaged {}
  past = if @past.is_empty() { none } else { some(decode_past(@past)) }
  Case {
    number: @number,
    spell,
    threshold_set: @threshold_set,
    ending: @ending,
    owns_from: @owns_from,
    past,
  }
}

fn decode_past(encoded: [u8]) -> Past { encoding.try_decode<Past>(encoded) else fail Damaged {} }

pub fn Student.case_list(self, cover: Cover) -> List<Case> {
  claim if succeeds { hold_all(@cases_from(0), result) }

  var list = List<Case>(), at: Size = 0
  spec var passed = List<PackedCase>()
  while at < @cases.size {
    invariant passed + @cases_from(at) == @cases_from(0) and hold_all(passed, list)

    (case, next) = @case_at(at)
    list.push(case.unpack(cover))
    spec passed = passed + [case]
    at = next
  }

  list
}

type Field = word(u64) | number(Size) | sized([u8])

inline fn Field.size(self) -> Size {
  match self {
    :word(_) => 8
    :number(number) => number_size(number)
    :sized(bytes) => number_size(bytes.size) + bytes.size
  }
}

inline fn number_size(number: Size) -> Size { (u64(number | 1).bit_width() + 6) / 7 }

inline fn put_field(edit page: Buffer, field: Field) {
  match field {
    :word(word) => page.put_word(word, 8)
    :number(number) => page.put_leb128(number)
    :sized(bytes) => {
      page.put_leb128(bytes.size)
      page.put(bytes)
    }
  }
}

inline fn PackedCase.status(self) -> Size { 2 * @threshold_set + Int(@is_standing()) }

inline fn PackedCase.flagged_spell(self) -> u64 {
  var word = @spell
  if not @is_standing() { word |= ending_flag }
  if @owns_from is not none { word |= own_flag }
  if not @past.is_empty() { word |= past_flag }
  word
}

// Visits what's saved for a case, in order. `Student.case_at` reads it back.
inline fn PackedCase.for_each_field(self, visit: fn(Field)) {
  visit(:word(@flagged_spell()))
  visit(:number(@number))
  visit(:number(@status()))
  if @ending is some(ending) {
    visit(:number(ending.order))
    visit(:number((ending.merged_into else -1) + 1))
  }

  if @owns_from is some(session) { visit(:number(session)) }
  if not @past.is_empty() { visit(:sized(@past)) }
}

// Appends a student with `count` cases.
pub inline fn put_packed(
  edit page: Buffer,
  name: [u8],
  count: Size,
  case_at: fn(Size) -> PackedCase,
) {
  var size = 0
  for index in 0..count {
    case_at(index).for_each_field(field => { size += field.size() })
  }

  page.make_room(2 * max_leb128_size + name.size + size)
  put_field(edit page, :sized(name))
  put_field(edit page, :number(size))
  for index in 0..count {
    case_at(index).for_each_field(field => put_field(edit page, field))
  }
}

pub fn put_student(edit page: Buffer, name: [u8], cases: [Case]) {
  pasts = cases.map(case => case.past.map(past => encoding.encode(past)) else [])
  put_packed(edit page, name, cases.size, index => {
    Case { number, spell, threshold_set, ending, owns_from, .. } = cases[index]
    PackedCase { spell: spell.pack(), number, threshold_set, ending, owns_from, past: pasts[index] }
  })
}
