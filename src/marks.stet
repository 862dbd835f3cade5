// Turns a student's string of codes into one mask for each kind of mark, 64 sessions at a time.
import masks
import ./mask { Mask, word_count }
import ./year { Session, SessionCount, max_sessions }

pub type Mark = present | excused | unexplained | unrecorded

// A printable ASCII character.
pub type Code = u8 where ' ' <= it <= '~'

// A set of codes, laid out for a vector shuffle, which looks up 16 entries: a code's low four bits
// choose a row, and its high four choose a bit of that row.
type CodeSet { rows: [u8; 16] = [0; 16] }

// A byte outside ASCII gets no bit, so it's in no set.
const row_bits: [u8; 16] = [1, 2, 4, 8, 16, 32, 64, 128, 0, 0, 0, 0, 0, 0, 0, 0]

fn CodeSet.add(edit self, code: Code) { @rows[code & 15] |= row_bits[code >> 4] }

inline fn CodeSet.has(self, byte: u8) -> Bool { @rows[byte & 15] & row_bits[byte >> 4] != 0 }

inline fn CodeSet.matches(self, block: [u8; 64]) -> u64 { masks.bitmask_x64(k => @has(block[k])) }

// What each of a district's codes means.
pub type CodeTable { by_mark: [CodeSet; 4] }

// Starts with just a space, which means that nothing was recorded.
pub fn CodeTable.new() -> CodeTable {
  var by_mark = [CodeSet {}; 4]
  by_mark[Int(Mark.unrecorded)].add(' ')
  CodeTable { by_mark }
}

// Returns false if the code already has a meaning.
pub fn CodeTable.define(edit self, code: Code, mark: Mark) -> Bool {
  if @by_mark.any(set => set.has(code)) { return false }
  @by_mark[Int(mark)].add(code)
  true
}

// A student's year. Each session when their school was open is in exactly one of these masks, and
// the other sessions are in none.
pub data Marks {
  present: Mask = Mask {},
  excused: Mask = Mask {},
  unexplained: Mask = Mask {},
  unrecorded: Mask = Mask {},
}

pub data UnknownCode { session: Session }

// The calendar decides what's closed, whatever the codes say. Sessions past the end of `codes` are
// unrecorded.
pub simd fn CodeTable.classify(self, codes: [u8], open: Mask) -> Marks {
  require codes.size <= max_sessions

  var padded = [u8(' '); 64 * word_count]
  padded[..codes.size].copy_from(codes)

  var marks = Marks {}
  for i in 0..word_count {
    var block = [u8(0); 64]
    for k in 0..64 { block[k] = padded[64 * i + k] }

    present = @by_mark[Int(Mark.present)].matches(block)
    excused = @by_mark[Int(Mark.excused)].matches(block)
    unexplained = @by_mark[Int(Mark.unexplained)].matches(block)
    unrecorded = @by_mark[Int(Mark.unrecorded)].matches(block)
    unknown = ~(present | excused | unexplained | unrecorded)
    if unknown != 0 {
      fail UnknownCode { session: 64 * i + unknown.trailing_zeros() }
    }

    marks.present.words[i] = present & open.words[i]
    marks.excused.words[i] = excused & open.words[i]
    marks.unexplained.words[i] = unexplained & open.words[i]
    marks.unrecorded.words[i] = unrecorded & open.words[i]
  }

  marks
}

pub data Totals {
  present: SessionCount,
  excused: SessionCount,
  unexplained: SessionCount,
  unrecorded: SessionCount,
}

pub simd fn Marks.totals(self) -> Totals {
  Totals {
    present: @present.count(),
    excused: @excused.count(),
    unexplained: @unexplained.count(),
    unrecorded: @unrecorded.count(),
  }
}
