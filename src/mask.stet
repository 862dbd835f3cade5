// A set of the year's sessions, with one bit for each.
part proofs/mask

import masks
import ./year { Session, SessionCount, max_sessions }

// That's two of the widest vectors. The longest year needs twelve, so the last is always empty.
pub const word_count = 16

// Session s is bit s % 64 of word s / 64.
pub data Mask { words: [u64; word_count] = [0; word_count] }

// The sessions when a school is open. None is past the end of the longest year.
pub type Calendar = Mask
  where it.words[max_sessions / 64] >> (max_sessions % 64) == 0
    and (it.words[12] | it.words[13] | it.words[14] | it.words[15]) == 0

// Claims use these two, which go one session at a time.
pub spec fn Mask.holds(self, session: Int) -> Bool {
  0 <= session < 64 * word_count and has_bit(@words[session / 64], session % 64)
}

pub spec fn Mask.size_in(self, start: Int, end: Int) -> Int {
  claim 0 <= result <= max(end - start, 0)
  decreases end - start

  if end <= start { 0 } else { @size_in(start, end - 1) + Int(@holds(end - 1)) }
}

// The bits of a session's word that stand for earlier sessions.
inline fn bits_before(session: SessionCount) -> u64 { (u64(1) << (session % 64)) - 1 }

// Returns the 64 sessions before `end`, with the latest in the highest bit.
pub inline fn Mask.window_before(self, end: SessionCount) -> u64 {
  claim every k in 0..64 {
    has_bit(result, k) == @holds((end - 64 + k + 64 * word_count) % (64 * word_count))
  }

  // The empty word comes before the first.
  earlier = @words[(end / 64 + word_count - 1) % word_count]
  ((@words[end / 64] <<% 1) <<% (63 - end % 64)) | (earlier >> (end % 64))
}

pub fn Mask.has(self, session: Session) -> Bool {
  claim result == @holds(session)

  (@words[session / 64] >> (session % 64)) & 1 == 1
}

pub fn Mask.set(edit self, session: Session, is_member: Bool) {
  claim every other: Int {
    @holds(other) == if other == session { is_member } else { (old self).holds(other) }
  }

  bit = u64(1) << (session % 64)
  if is_member { @words[session / 64] |= bit } else { @words[session / 64] &= ~bit }
}

// Removes the sessions from `end` on.
pub fn Mask.truncate(edit self, end: SessionCount) {
  claim every session: Int {
    @holds(session) == (session < end and (old self).holds(session))
  }

  @words[end / 64] &= bits_before(end)
  @words[end / 64 + 1..].fill(0)
}

inline fn Mask.combine(self, other: Mask, operation: fn(u64, u64) -> u64) -> Mask {
  var words = [u64(0); word_count]
  for i in 0..word_count { words[i] = operation(@words[i], other.words[i]) }
  Mask { words }
}

pub inline fn Mask.union(self, other: Mask) -> Mask {
  claim every s: Int { result.holds(s) == (@holds(s) or other.holds(s)) }
  claim every i in 0..word_count { result.words[i] == @words[i] | other.words[i] }

  @combine(other, (a, b) => a | b)
}

pub inline fn Mask.intersection(self, other: Mask) -> Mask {
  claim every s: Int { result.holds(s) == (@holds(s) and other.holds(s)) }

  @combine(other, (a, b) => a & b)
}

pub inline fn Mask.difference(self, other: Mask) -> Mask {
  claim every s: Int { result.holds(s) == (@holds(s) and not other.holds(s)) }

  @combine(other, (a, b) => a & ~b)
}

// Counts the members of `start..end`.
pub inline fn Mask.count_in(self, start: SessionCount, end: SessionCount) -> SessionCount {
  require start <= end
  claim result == @size_in(start, end)

  var count = 0, word = @words[start / 64] & ~bits_before(start)
  for i in start / 64..end / 64 {
    invariant count == @size_in(start, max(start, 64 * i))
    invariant every k in 0..64 {
      has_bit(word, k) == (start <= 64 * i + k and @holds(64 * i + k))
    }

    proof word_counts(self, word, 64 * i, max(start, 64 * i), 64 * i + 64)
    count += word.count_ones()
    word = @words[i + 1]
  }

  spec base = end / 64 * 64
  proof word_counts(self, word & bits_before(end), base, max(start, base), end)
  proof size_splits(self, start, max(start, base), end)
  count + (word & bits_before(end)).count_ones()
}

// Returns the first member that is `start` or later.
pub inline fn Mask.first_from(self, start: SessionCount) -> Session? {
  claim if result is some(first) { first >= start and @holds(first) }
  claim every session in start..(result else (64 * word_count)) { not @holds(session) }

  var i = start / 64, word = @words[i] & ~bits_before(start)
  while word == 0 {
    i += 1
    if i == word_count { return none }
    word = @words[i]
  }

  64 * i + word.trailing_zeros()
}

// Returns the last member that is earlier than `end`.
pub inline fn Mask.last_before(self, end: SessionCount) -> Session? {
  claim if result is some(last) { last < end and @holds(last) }
  claim every session in (result else -1) + 1..end { not @holds(session) }

  var i = end / 64, word = @words[i] & bits_before(end)
  while word == 0 {
    if i == 0 { return none }
    i -= 1
    word = @words[i]
  }

  64 * i + 63 - word.leading_zeros()
}

// Returns a bit for each word that isn't empty.
pub inline fn Mask.occupied_words(self) -> u16 {
  claim every i in 0..word_count { has_bit(result, i) == (@words[i] != 0) }

  masks.bitmask_x16(i => @words[i] != 0)
}
