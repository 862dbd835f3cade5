// A set of the year's sessions, with one bit for each.
import ./year { Session, SessionCount, max_sessions }

// Even the end of the longest year falls inside a word, so no range needs a special case.
pub const word_count = max_sessions / 64 + 1

pub type WordIndex = Int where 0 <= it < word_count

// Session s is bit s % 64 of word s / 64. The words are kept as bytes, after eight empty ones, so
// that one load can read the sessions before any other.
pub type Mask { bytes: [u8; 8 + 8 * word_count] }

pub fn Mask.new() -> Mask { Mask { bytes: [0; 8 + 8 * word_count] } }

pub inline fn Mask.word(self, i: WordIndex) -> u64 { @bytes.load_le64(8 + 8 * i) }

pub inline fn Mask.set_word(edit self, i: WordIndex, word: u64) {
  @bytes.store_le64(8 + 8 * i, word)
}

// Returns at least 56 of the sessions before `end`, with the latest in the highest bit. Any bits
// that are left over are 0.
pub inline fn Mask.window_before(self, end: SessionCount) -> u64 {
  @bytes.load_le64(1 + end / 8) <<% (8 - end % 8)
}

// The bits of a session's word that stand for earlier sessions.
inline fn bits_before(session: SessionCount) -> u64 { (u64(1) << (session % 64)) - 1 }

pub fn Mask.has(self, session: Session) -> Bool { (@word(session / 64) >> (session % 64)) & 1 == 1 }

pub fn Mask.set(edit self, session: Session, is_member: Bool) {
  bit = u8(1) << (session % 8)
  if is_member { @bytes[8 + session / 8] |= bit } else { @bytes[8 + session / 8] &= ~bit }
}

// Removes the sessions from `end` on.
pub fn Mask.truncate(edit self, end: SessionCount) {
  @set_word(end / 64, @word(end / 64) & bits_before(end))
  for i in end / 64 + 1..word_count { @set_word(i, 0) }
}

pub inline fn Mask.union(self, other: Mask) -> Mask {
  var both = Mask.new()
  for i in 0..word_count { both.set_word(i, @word(i) | other.word(i)) }
  both
}

pub inline fn Mask.count(self) -> SessionCount { @count_in(0, max_sessions) }

// Counts the members of `start..end`.
pub inline fn Mask.count_in(self, start: SessionCount, end: SessionCount) -> SessionCount {
  require start <= end

  var count = 0, word = @word(start / 64) & ~bits_before(start)
  for i in start / 64..end / 64 {
    count += word.count_ones()
    word = @word(i + 1)
  }

  count + (word & bits_before(end)).count_ones()
}

// Returns the first member that is `start` or later.
pub inline fn Mask.first_from(self, start: SessionCount) -> Session? {
  var i = start / 64, word = @word(i) & ~bits_before(start)
  while word == 0 {
    i += 1
    if i == word_count { return none }
    word = @word(i)
  }

  64 * i + word.trailing_zeros()
}

// Returns the last member that is earlier than `end`.
pub inline fn Mask.last_before(self, end: SessionCount) -> Session? {
  var i = end / 64, word = @word(i) & bits_before(end)
  while word == 0 {
    if i == 0 { return none }
    i -= 1
    word = @word(i)
  }

  64 * i + 63 - word.leading_zeros()
}
