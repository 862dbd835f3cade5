// Why counting a word's bits counts its sessions.
part of mask

// The lowest `count` bits of a word.
spec fn low_bits(word: u64, count: Int) -> u64 {
  require 0 <= count <= 64

  if count == 64 { word } else { word & ((u64(1) <<% count) -% 1) }
}

proof fn one_more_bit(word: u64, k: Int) {
  require 0 <= k < 64
  claim low_bits(word, k + 1).count_ones()
    == low_bits(word, k).count_ones() + Int(has_bit(word, k)) by bits
}

// Bit 0 of the word stands for the session `base`, and it has just the members of `start..end`.
pub proof fn word_counts(mask: Mask, word: u64, base: Int, start: Int, end: Int) {
  require base <= start <= end <= base + 64
  require every k in 0..64 {
    has_bit(word, k) == (start <= base + k < end and mask.holds(base + k))
  }

  claim word.count_ones() == mask.size_in(start, end)

  prove every k in 0..=64 {
    low_bits(word, k).count_ones() == mask.size_in(start, min(base + k, end))
  } by {
    if k > 0 { one_more_bit(word, k - 1) }
  }

  prove low_bits(word, 64).count_ones() == mask.size_in(start, end)
}

pub proof fn size_splits(mask: Mask, start: Int, middle: Int, end: Int) {
  require start <= middle <= end
  claim mask.size_in(start, end) == mask.size_in(start, middle) + mask.size_in(middle, end)
}
