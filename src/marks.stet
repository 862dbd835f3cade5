// Turns a student's string of codes into one mask for each kind of mark, 64 sessions at a time.
part proofs/marks

import masks
import cpu/simd512
import ./mask { Calendar, Mask, word_count }
import ./summaries { Summaries }
import ./year { SessionCount, max_sessions }

pub type Mark = present | excused | unexplained | unrecorded

// A printable ASCII character.
pub type Code = u8 where ' ' <= it <= '~'

// What each of a district's codes means, laid out for a vector shuffle, which looks up 64 entries.
// A code's low six bits choose an entry, and its seventh chooses a half of that, which has a bit
// for each kind of mark.
pub type CodeTable { entries: [u8; 64] }
  claim every entry in @entries { is_one_mark(entry & 15) and is_one_mark(entry >> 4) }
  claim @entries[' '] & 15 == 8

spec fn is_one_mark(half: u8) -> Bool { half is 0 | 1 | 2 | 4 | 8 }

// What a byte means in a register, or none if it isn't one of the district's codes.
pub spec fn CodeTable.mark_of(self, byte: u8) -> Mark? {
  if byte >= 128 { return none }
  entry = @entries[byte & 63]
  match if byte < 64 { entry & 15 } else { entry >> 4 } {
    1 => :present
    2 => :excused
    4 => :unexplained
    8 => :unrecorded
    else => none
  }
}

// By a byte's high four bits. One that's outside ASCII gets neither half, so it has no meaning.
const halves: [u8; 16] = [0x0f, 0x0f, 0x0f, 0x0f, 0xf0, 0xf0, 0xf0, 0xf0, 0, 0, 0, 0, 0, 0, 0, 0]

// The mark's bit in both halves.
inline fn Mark.bits(self) -> u8 { u8(0x11) << Int(self) }

inline fn CodeTable.meaning(self, byte: u8) -> u8 {
  claim (result == 0) == (@mark_of(byte) is none)
  claim every mark: Mark { (result & mark.bits() != 0) == (@mark_of(byte) == mark) }

  @entries[byte & 63] & halves[byte >> 4]
}

pub fn CodeTable.has(self, byte: u8) -> Bool { @meaning(byte) != 0 }

// Starts with just a space, which means that nothing was recorded.
pub fn CodeTable.new() -> CodeTable {
  claim every byte: u8 {
    result.mark_of(byte) == if byte == ' ' { :unrecorded } else { none }
  }

  var entries = [u8(0); 64]
  entries[' '] = Mark.unrecorded.bits() & halves[' ' >> 4]
  CodeTable { entries }
}

// Returns false if the code already has a meaning.
pub fn CodeTable.define(edit self, code: Code, mark: Mark) -> Bool {
  claim result == ((old self).mark_of(code) is none)
  claim every byte: u8 {
    @mark_of(byte) == if result and byte == code { mark } else { (old self).mark_of(byte) }
  }

  if @has(code) { return false }
  @entries[code & 63] |= mark.bits() & halves[code >> 4]
  true
}

// A student's year. Each session when their school was open is in exactly one of its four masks,
// and the other sessions are in none. The calendar decides what's closed, whatever the codes say,
// so the fields are what the codes say, and the methods apply the calendar.
pub type Marks { open: Calendar, coded_present: Mask, coded_excused: Mask, coded_unexplained: Mask }
  claim every s: Int {
    Int(@coded_present.holds(s)) + Int(@coded_excused.holds(s)) + Int(@coded_unexplained.holds(s))
      <= 1
  }

// A session's mark, or none if the school was closed. The claims on counting all go by this.
pub spec fn Marks.at(self, session: Int) -> Mark? {
  claim if result is not none { 0 <= session < max_sessions }

  if not @open.holds(session) { return none }
  if @coded_present.holds(session) { return :present }
  if @coded_excused.holds(session) { return :excused }
  if @coded_unexplained.holds(session) { return :unexplained }
  :unrecorded
}

pub fn Marks.new() -> Marks {
  Marks {
    open: Mask {},
    coded_present: Mask {},
    coded_excused: Mask {},
    coded_unexplained: Mask {},
  }
}

pub spec fn Marks.is_absence(self, session: Int) -> Bool {
  @at(session) == :excused or @at(session) == :unexplained
}

// Counts the sessions of `start..end` that have some mark, one at a time.
pub spec fn Marks.tally(self, mark: Mark, start: Int, end: Int) -> Int {
  claim 0 <= result <= max(end - start, 0)
  decreases end - start

  if end <= start { 0 } else { @tally(mark, start, end - 1) + Int(@at(end - 1) == mark) }
}

// Says whether a mask has just the sessions with some mark.
pub spec fn Marks.is_mask_of(self, mark: Mark, mask: Mask) -> Bool {
  every session: Int { mask.holds(session) == (@at(session) == mark) }
}

pub inline fn Marks.present(self) -> Mask {
  claim @is_mask_of(:present, result)

  @open.intersection(@coded_present)
}

pub inline fn Marks.excused(self) -> Mask {
  claim @is_mask_of(:excused, result)

  @open.intersection(@coded_excused)
}

pub inline fn Marks.unexplained(self) -> Mask {
  claim @is_mask_of(:unexplained, result)

  @open.intersection(@coded_unexplained)
}

pub inline fn Marks.unrecorded(self) -> Mask {
  claim @is_mask_of(:unrecorded, result)

  @open.difference(@coded_present.union(@coded_excused).union(@coded_unexplained))
}

// The masks of 64 sessions in a row, with the latest in the highest bit.
pub data Window { present: u64, excused: u64, unexplained: u64, unrecorded: u64 }

pub spec fn Marks.is_word_of(self, mark: Mark, word: u64, start: Int) -> Bool {
  every k in 0..64 { has_bit(word, k) == (@at(start + k) == mark) }
}

pub inline fn Marks.window_before(self, end: SessionCount) -> Window {
  claim @is_word_of(:present, result.present, end - 64)
  claim @is_word_of(:excused, result.excused, end - 64)
  claim @is_word_of(:unexplained, result.unexplained, end - 64)
  claim @is_word_of(:unrecorded, result.unrecorded, end - 64)

  open = @open.window_before(end)
  present = open & @coded_present.window_before(end)
  excused = open & @coded_excused.window_before(end)
  unexplained = open & @coded_unexplained.window_before(end)
  Window { present, excused, unexplained, unrecorded: open & ~(present | excused | unexplained) }
}

// Returns false if any code is unknown. Sessions past the end of `codes` are unrecorded.
pub inline fn CodeTable.classify(self, codes: [u8], open: Calendar, edit marks: Marks) -> Bool {
  require codes.size <= max_sessions
  claim result == every code in codes { @mark_of(code) is not none }

  // The calendar overrules the register, and a session that has no code is unrecorded.
  claim every session: Int {
    if not open.holds(session) {
      marks.at(session) is none
    } else if session >= codes.size {
      marks.at(session) == :unrecorded
    } else if result {
      marks.at(session) == @mark_of(codes[session])
    }
  }

  marks.open = open
  (marks.coded_present, marks.coded_excused, marks.coded_unexplained) = (Mask {}, Mask {}, Mask {})

  // An unknown code's meaning is 0, so the least in each lane shows whether there has been one.
  var least = [u8.max_value(); 64]
  whole_words = codes.size / 64
  for i in 0..whole_words {
    invariant marks.open == open and @has_coded(codes, 64 * i, marks)
    invariant has_no_zero(least) == every s in 0..64 * i { @mark_of(codes[s]) is not none }

    @classify_block(codes[64 * i..], i, 0, edit marks, edit least)
  }

  // The last few codes are read along with those before them, if there are enough.
  skipped = 64 - codes.size % 64
  if whole_words == 0 {
    @classify_block(padded(codes), 0, 0, edit marks, edit least)
  } else if skipped < 64 {
    @classify_block(codes[codes.size - 64..], whole_words, skipped, edit marks, edit least)
  }

  masks.bitmask_x64(k => least[k] == 0) == 0
}

fn padded(codes: [u8]) -> [u8; 64] {
  claim every k in 0..64 { result[k] == (codes.get(k) else ' ') }

  var block = [u8(' '); 64]
  block[..codes.size].copy_from(codes)
  block
}

// Sets a word of each mask from the first 64 codes, less the first `skipped` of them.
inline fn CodeTable.classify_block(
  self,
  codes: [u8],
  word: Size,
  skipped: masks.Lane64,
  edit marks: Marks,
  edit least: [u8; 64],
) {
  require codes.size >= 64, word < word_count
  claim marks.open == old marks.open
  claim every s: Int {
    if 64 * word <= s < 64 * word + 64 {
      lane = s - 64 * word + skipped
      marks.coded_as(s, if lane < 64 { @mark_of(codes[lane]) } else { none })
    } else {
      marks.coded_present.holds(s) == (old marks).coded_present.holds(s)
        and marks.coded_excused.holds(s) == (old marks).coded_excused.holds(s)
        and marks.coded_unexplained.holds(s) == (old marks).coded_unexplained.holds(s)
    }
  }

  claim every k in 0..64 {
    (least[k] == 0) == ((old least)[k] == 0 or @mark_of(codes[k]) is none)
  }

  var meanings = [u8(0); 64]
  for k in 0..64 { meanings[k] = @meaning(codes[k]) }
  for k in 0..64 { least[k] = min(least[k], meanings[k]) }
  marks.coded_present.words[word] = lanes_with(meanings, :present) >> skipped
  marks.coded_excused.words[word] = lanes_with(meanings, :excused) >> skipped
  marks.coded_unexplained.words[word] = lanes_with(meanings, :unexplained) >> skipped
}

inline fn lanes_with(meanings: [u8; 64], mark: Mark) -> u64 {
  claim every k in 0..64 { has_bit(result, k) == (meanings[k] & mark.bits() != 0) }

  masks.bitmask_x64(k => meanings[k] & mark.bits() != 0)
}

pub data Totals {
  present: SessionCount,
  excused: SessionCount,
  unexplained: SessionCount,
  unrecorded: SessionCount,
}

// Replaces the summaries with each student's totals.
pub simd fn put_totals(students: [Marks], edit summaries: Summaries) {
  simd512.enable()
  summaries.clear()
  for student, marks in students { summaries.put_word(student, marks.packed_totals(), 5) }
}

// Returns five bytes that hold ten bits for each count.
inline fn Marks.packed_totals(self) -> u64 {
  claim result == @packed_tallies(max_sessions)

  (present, excused) = (@present(), @excused())
  (unexplained, unrecorded) = (@unexplained(), @unrecorded())
  var totals: u64 = 0
  for i in 0..word_count {
    invariant totals == @packed_tallies(64 * i)

    proof @word_adds(:present, present, i)
    proof @word_adds(:excused, excused, i)
    proof @word_adds(:unexplained, unexplained, i)
    proof @word_adds(:unrecorded, unrecorded, i)
    totals += pack_counts(
      present.words[i].count_ones(),
      excused.words[i].count_ones(),
      unexplained.words[i].count_ones(),
      unrecorded.words[i].count_ones(),
    )
  }

  prove every mark: Mark {
    @tally(mark, 0, 64 * word_count) == @tally(mark, 0, max_sessions)
  } by {
    year_has_all(self, mark)
  }

  totals
}

inline fn pack_counts(a: SessionCount, b: SessionCount, c: SessionCount, d: SessionCount) -> u64 {
  claim result == a + (b << 10) + (c << 20) + (d << 30)

  u64(a) | (u64(b) << 10) | (u64(c) << 20) | (u64(d) << 30)
}

pub inline fn Totals.read(bytes: [u8]) -> Totals {
  Totals.unpack(u64(bytes.load_le32(0)) | (u64(bytes[4]) << 32))
}

inline fn Totals.unpack(packed: u64) -> Totals {
  bits = Int(packed)
  Totals {
    present: bits & 1023,
    excused: (bits >> 10) & 1023,
    unexplained: (bits >> 20) & 1023,
    unrecorded: bits >> 30,
  }
}

// A student's totals agree exactly with a plain count.
pub proof fn totals_are_tallies(marks: Marks) {
  spec totals = Totals.unpack(marks.packed_totals())
  claim totals.present == marks.tally(:present, 0, max_sessions)
  claim totals.excused == marks.tally(:excused, 0, max_sessions)
  claim totals.unexplained == marks.tally(:unexplained, 0, max_sessions)
  claim totals.unrecorded == marks.tally(:unrecorded, 0, max_sessions)

  // Each session when the school was open is counted once, and no other is.
  claim totals.present + totals.excused + totals.unexplained + totals.unrecorded
    == marks.open.size_in(0, max_sessions)

  tallies_add_up(marks, max_sessions)
}
