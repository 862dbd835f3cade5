// Turns a student's string of codes into one mask for each kind of mark, 64 sessions at a time.
import hint
import masks
import ./mask { Mask, WordIndex, word_count }
import ./year { SessionCount }

pub type Mark = present | excused | unexplained | unrecorded

// A printable ASCII character.
pub type Code = u8 where ' ' <= it <= '~'

// A set of codes, laid out for a vector shuffle, which looks up 16 entries: a code's low four bits
// choose a row, and its high four choose a bit of that row.
type CodeSet { rows: [u8; 16] = [0; 16] }

// A byte outside ASCII gets no bit, so it's in no set.
const row_bits: [u8; 16] = [1, 2, 4, 8, 16, 32, 64, 128, 0, 0, 0, 0, 0, 0, 0, 0]

fn CodeSet.add(edit self, code: Code) { @rows[code & 15] |= row_bits[code >> 4] }

inline fn CodeSet.has(self, byte: u8) -> Bool { @rows[byte & 15] & row_bits[byte >> 4] != 0 }

inline fn CodeSet.matches(self, block: [u8; 64]) -> u64 { masks.bitmask_x64(k => @has(block[k])) }

// What each of a district's codes means.
pub type CodeTable { all: CodeSet, by_mark: [CodeSet; 4] }

// Starts with just a space, which means that nothing was recorded.
pub fn CodeTable.new() -> CodeTable {
  var codes = CodeTable { all: CodeSet {}, by_mark: [CodeSet {}; 4] }
  _ = codes.define(' ', :unrecorded)
  codes
}

// Returns false if the code already has a meaning.
pub fn CodeTable.define(edit self, code: Code, mark: Mark) -> Bool {
  if @all.has(code) { return false }
  @all.add(code)
  @by_mark[Int(mark)].add(code)
  true
}

// A student's year. Each session when their school was open is in exactly one of these masks, and
// the other sessions are in none.
pub data Marks {
  present: Mask = Mask.new(),
  excused: Mask = Mask.new(),
  unexplained: Mask = Mask.new(),
  unrecorded: Mask = Mask.new(),
}

// Returns the 64 bytes from `at` on. Any that are past the end are 0, which isn't a code.
inline fn block_at(bytes: [u8], at: Size) -> [u8; 64] {
  var block = [u8(0); 64]
  if at + 64 <= bytes.size {
    for k in 0..64 { block[k] = bytes[at + k] }
  } else {
    hint.cold_path()
    rest = padded_block(bytes[at..])
    for k in 0..64 { block[k] = rest[k] }
  }

  block
}

fn padded_block(rest: [u8]) -> [u8; 64] {
  hint.no_inline()
  var block = [u8(0); 64]
  block[..rest.size].copy_from(rest)
  block
}

// Sets `marks` from the codes that `bytes` starts with, and returns how many there are. So it finds
// the end of a line as it goes. It stops counting soon after the end of the longest year.
//
// The calendar decides what's closed, whatever the codes say. Sessions after the last code are
// unrecorded.
pub inline fn CodeTable.classify(self, bytes: [u8], open: Mask, edit marks: Marks) -> Size {
  for i in 0..word_count {
    block = block_at(bytes, 64 * i)
    present = @by_mark[Int(Mark.present)].matches(block)
    excused = @by_mark[Int(Mark.excused)].matches(block)
    unexplained = @by_mark[Int(Mark.unexplained)].matches(block)
    others = ~@all.matches(block)
    if others == 0 {
      marks.set_word(i, open.word(i), present, excused, unexplained)
      continue
    }

    coded = (others - 1) & ~others
    marks.set_word(i, open.word(i), present & coded, excused & coded, unexplained & coded)
    for later in i + 1..word_count { marks.set_word(later, open.word(later), 0, 0, 0) }
    return 64 * i + others.trailing_zeros()
  }

  64 * word_count
}

inline fn Marks.set_word(
  edit self,
  i: WordIndex,
  open: u64,
  present: u64,
  excused: u64,
  unexplained: u64,
) {
  @present.set_word(i, open & present)
  @excused.set_word(i, open & excused)
  @unexplained.set_word(i, open & unexplained)
  @unrecorded.set_word(i, open & ~(present | excused | unexplained))
}

pub data Totals {
  present: SessionCount,
  excused: SessionCount,
  unexplained: SessionCount,
  unrecorded: SessionCount,
}

pub inline fn Marks.totals(self) -> Totals {
  Totals {
    present: @present.count(),
    excused: @excused.count(),
    unexplained: @unexplained.count(),
    unrecorded: @unrecorded.count(),
  }
}

// Appends five bytes, which hold ten bits for each count.
pub inline fn Totals.put(self, edit out: List<u8>) {
  out.put_le64(u64(@present | (@excused << 10) | (@unexplained << 20) | (@unrecorded << 30)))
  out.truncate(out.size - 3)
}

pub inline fn Totals.read(bytes: [u8]) -> Totals {
  bits = Int(bytes.load_le32(0)) | (Int(bytes[4]) << 32)
  Totals {
    present: bits & 1023,
    excused: (bits >> 10) & 1023,
    unexplained: (bits >> 20) & 1023,
    unrecorded: bits >> 30,
  }
}
