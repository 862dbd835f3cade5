// Why sifting misses no spell that meets a threshold, and makes none up.
part of sifting

proof fn highest_bit(word: u64) {
  claim if word == 0 {
    word.leading_zeros() == 64
  } else {
    has_bit(word, 63 - word.leading_zeros())
  }

  claim every k in 0..64 {
    if has_bit(word, k) { k <= 63 - word.leading_zeros() }
  }
}

proof fn lowest_bit(word: u64) {
  claim if word == 0 { word.trailing_zeros() == 64 } else { has_bit(word, word.trailing_zeros()) }
  claim every k in 0..64 {
    if has_bit(word, k) { k >= word.trailing_zeros() }
  }
}

proof fn top_bits(count: Int) {
  require 0 <= count < 64
  claim every k in 0..64 { has_bit(~(u64.max_value() >> count), k) == (k >= 64 - count) }
}

// Shifting a word both ways leaves the sessions in its middle.
proof fn middle_tallies(marks: Marks, word: u64, start: Int, before: Int, after: Int) {
  require marks.is_word_of(:unrecorded, word, start), before >= 0, after >= 0, before + after < 64
  claim ((word >> before) <<% (before + after)).count_ones()
    == marks.tally(:unrecorded, start + before, start + 64 - after)

  middle = (word >> before) <<% (before + after)
  prove every k in 0..64 {
    has_bit(middle, k) == (k >= before + after and has_bit(word, k - after))
  }

  marks.word_tallies(:unrecorded, middle, start - after, start + before, start + 64 - after)
}
