// Turns a student's string of codes into one mask for each kind of mark, 64 sessions at a time.
import masks
import cpu/simd512
import ./mask { Mask, word_count }
import ./summaries { Summaries }
import ./year { SessionCount, max_sessions }

pub type Mark = present | excused | unexplained | unrecorded

// A printable ASCII character.
pub type Code = u8 where ' ' <= it <= '~'

// What each of a district's codes means, laid out for a vector shuffle, which looks up 64 entries.
// A code's low six bits choose an entry, and its seventh chooses a half of that, which has a bit
// for each kind of mark.
pub type CodeTable { entries: [u8; 64] }

// By a byte's high four bits. One that's outside ASCII gets neither half, so it has no meaning.
const halves: [u8; 16] = [0x0f, 0x0f, 0x0f, 0x0f, 0xf0, 0xf0, 0xf0, 0xf0, 0, 0, 0, 0, 0, 0, 0, 0]

// The mark's bit in both halves.
inline fn Mark.bits(self) -> u8 { u8(0x11) << Int(self) }

inline fn CodeTable.meaning(self, byte: u8) -> u8 { @entries[byte & 63] & halves[byte >> 4] }

pub fn CodeTable.has(self, byte: u8) -> Bool { @meaning(byte) != 0 }

// Starts with just a space, which means that nothing was recorded.
pub fn CodeTable.new() -> CodeTable {
  var codes = CodeTable { entries: [0; 64] }
  _ = codes.define(' ', :unrecorded)
  codes
}

// Returns false if the code already has a meaning.
pub fn CodeTable.define(edit self, code: Code, mark: Mark) -> Bool {
  if @has(code) { return false }
  @entries[code & 63] |= mark.bits() & halves[code >> 4]
  true
}

// A student's year. Each session when their school was open is in exactly one of its four masks,
// and the other sessions are in none. The calendar decides what's closed, whatever the codes say,
// so the fields are what the codes say, and the methods apply the calendar.
pub type Marks { open: Mask, coded_present: Mask, coded_excused: Mask, coded_unexplained: Mask }

pub fn Marks.new() -> Marks {
  Marks {
    open: Mask {},
    coded_present: Mask {},
    coded_excused: Mask {},
    coded_unexplained: Mask {},
  }
}

pub inline fn Marks.present(self) -> Mask { @open.intersection(@coded_present) }
pub inline fn Marks.excused(self) -> Mask { @open.intersection(@coded_excused) }
pub inline fn Marks.unexplained(self) -> Mask { @open.intersection(@coded_unexplained) }

pub inline fn Marks.unrecorded(self) -> Mask {
  @open.difference(@coded_present.union(@coded_excused).union(@coded_unexplained))
}

// The masks of 64 sessions in a row, with the latest in the highest bit.
pub data Window { present: u64, excused: u64, unexplained: u64, unrecorded: u64 }

pub inline fn Marks.window_before(self, end: SessionCount) -> Window {
  open = @open.window_before(end)
  present = open & @coded_present.window_before(end)
  excused = open & @coded_excused.window_before(end)
  unexplained = open & @coded_unexplained.window_before(end)
  Window { present, excused, unexplained, unrecorded: open & ~(present | excused | unexplained) }
}

// Returns false if any code is unknown. Sessions past the end of `codes` are unrecorded.
pub inline fn CodeTable.classify(self, codes: [u8], open: Mask, edit marks: Marks) -> Bool {
  require codes.size <= max_sessions

  marks.open = open
  (marks.coded_present, marks.coded_excused, marks.coded_unexplained) = (Mask {}, Mask {}, Mask {})

  // An unknown code's meaning is 0, so the least in each lane shows whether there has been one.
  var least = [u8.max_value(); 64]
  whole_words = codes.size / 64
  for i in 0..whole_words {
    @classify_block(codes[64 * i..], i, 0, edit marks, edit least)
  }

  // The last few codes are read along with those before them, if there are enough.
  skipped = 64 - codes.size % 64
  if whole_words == 0 {
    @classify_block(padded(codes), 0, 0, edit marks, edit least)
  } else if skipped < 64 {
    @classify_block(codes[codes.size - 64..], whole_words, skipped, edit marks, edit least)
  }

  masks.bitmask_x64(k => least[k] == 0) == 0
}

fn padded(codes: [u8]) -> [u8; 64] {
  var block = [u8(' '); 64]
  block[..codes.size].copy_from(codes)
  block
}

// Sets a word of each mask from the first 64 codes, less the first `skipped` of them.
inline fn CodeTable.classify_block(
  self,
  codes: [u8],
  word: Size,
  skipped: masks.Lane64,
  edit marks: Marks,
  edit least: [u8; 64],
) {
  require codes.size >= 64, word < word_count

  var meanings = [u8(0); 64]
  for k in 0..64 { meanings[k] = @meaning(codes[k]) }
  for k in 0..64 { least[k] = min(least[k], meanings[k]) }
  marks.coded_present.words[word] = lanes_with(meanings, :present) >> skipped
  marks.coded_excused.words[word] = lanes_with(meanings, :excused) >> skipped
  marks.coded_unexplained.words[word] = lanes_with(meanings, :unexplained) >> skipped
}

inline fn lanes_with(meanings: [u8; 64], mark: Mark) -> u64 {
  masks.bitmask_x64(k => meanings[k] & mark.bits() != 0)
}

pub data Totals {
  present: SessionCount,
  excused: SessionCount,
  unexplained: SessionCount,
  unrecorded: SessionCount,
}

// Summarizes each student by their totals, as five bytes that hold ten bits for each count.
pub simd fn put_totals(students: [Marks], edit summaries: Summaries) {
  simd512.enable()
  for student, marks in students {
    (present, excused) = (marks.present(), marks.excused())
    (unexplained, unrecorded) = (marks.unexplained(), marks.unrecorded())
    var totals: u64 = 0
    for i in 0..word_count {
      totals += u64(present.words[i].count_ones())
        | (u64(excused.words[i].count_ones()) << 10)
        | (u64(unexplained.words[i].count_ones()) << 20)
        | (u64(unrecorded.words[i].count_ones()) << 30)
    }

    summaries.put_word(student, totals, 5)
  }
}

pub inline fn Totals.read(bytes: [u8]) -> Totals {
  bits = Int(bytes.load_le32(0)) | (Int(bytes[4]) << 32)
  Totals {
    present: bits & 1023,
    excused: (bits >> 10) & 1023,
    unexplained: (bits >> 20) & 1023,
    unrecorded: bits >> 30,
  }
}
