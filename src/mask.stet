// A set of the year's sessions, with one bit for each.
import masks
import ./year { Session, SessionCount }

// That's two of the widest vectors. The longest year needs twelve, so the last is always empty.
pub const word_count = 16

// Session s is bit s % 64 of word s / 64.
pub data Mask { words: [u64; word_count] = [0; word_count] }

// The bits of a session's word that stand for earlier sessions.
inline fn bits_before(session: SessionCount) -> u64 { (u64(1) << (session % 64)) - 1 }

// Returns the 64 sessions before `end`, with the latest in the highest bit.
pub inline fn Mask.window_before(self, end: SessionCount) -> u64 {
  // The empty word comes before the first.
  earlier = @words[(end / 64 + word_count - 1) % word_count]
  ((@words[end / 64] <<% 1) <<% (63 - end % 64)) | (earlier >> (end % 64))
}

pub fn Mask.has(self, session: Session) -> Bool {
  (@words[session / 64] >> (session % 64)) & 1 == 1
}

pub fn Mask.set(edit self, session: Session, is_member: Bool) {
  bit = u64(1) << (session % 64)
  if is_member { @words[session / 64] |= bit } else { @words[session / 64] &= ~bit }
}

// Removes the sessions from `end` on.
pub fn Mask.truncate(edit self, end: SessionCount) {
  @words[end / 64] &= bits_before(end)
  @words[end / 64 + 1..].fill(0)
}

inline fn Mask.combine(self, other: Mask, operation: fn(u64, u64) -> u64) -> Mask {
  var words = [u64(0); word_count]
  for i in 0..word_count { words[i] = operation(@words[i], other.words[i]) }
  Mask { words }
}

pub inline fn Mask.union(self, other: Mask) -> Mask { @combine(other, (a, b) => a | b) }
pub inline fn Mask.intersection(self, other: Mask) -> Mask { @combine(other, (a, b) => a & b) }
pub inline fn Mask.difference(self, other: Mask) -> Mask { @combine(other, (a, b) => a & ~b) }

// Counts the members of `start..end`.
pub inline fn Mask.count_in(self, start: SessionCount, end: SessionCount) -> SessionCount {
  require start <= end

  var count = 0, word = @words[start / 64] & ~bits_before(start)
  for i in start / 64..end / 64 {
    count += word.count_ones()
    word = @words[i + 1]
  }

  count + (word & bits_before(end)).count_ones()
}

// Returns the first member that is `start` or later.
pub inline fn Mask.first_from(self, start: SessionCount) -> Session? {
  var i = start / 64, word = @words[i] & ~bits_before(start)
  while word == 0 {
    i += 1
    if i == word_count { return none }
    word = @words[i]
  }

  64 * i + word.trailing_zeros()
}

// Returns the last member that is earlier than `end`.
pub inline fn Mask.last_before(self, end: SessionCount) -> Session? {
  var i = end / 64, word = @words[i] & bits_before(end)
  while word == 0 {
    if i == 0 { return none }
    i -= 1
    word = @words[i]
  }

  64 * i + 63 - word.leading_zeros()
}

// Returns a bit for each word that isn't empty.
pub inline fn Mask.occupied_words(self) -> u16 { masks.bitmask_x16(i => @words[i] != 0) }
