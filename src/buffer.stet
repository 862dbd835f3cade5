// Bytes that are written a word at a time. Storing a whole word and keeping part of it is much
// quicker than appending to a list, and it needs no branch on how much is kept.

import leb128

// `bytes` has room to spare after the first `size`.
pub type Buffer { bytes: List<u8>, pub readonly size: Size }

pub fn Buffer.new(room: Size = 0) -> Buffer { Buffer { bytes: List.filled(room, u8(0)), size: 0 } }

pub fn Buffer.of(take bytes: List<u8>) -> Buffer { Buffer { size: bytes.size, bytes } }

pub inline fn Buffer.written(self) -> [u8] { @bytes[..@size] }

pub inline fn Buffer.with_spare(self) -> [u8] { @bytes }

pub inline fn Buffer.clear(edit self) { @size = 0 }

// The methods that write panic unless this has made room for them. A word needs all eight bytes.
pub inline fn Buffer.make_room(edit self, more: Size) {
  if @size + more > @bytes.size { @bytes.grow_to(@size + max(more, @size / 2), 0) }
}

// Keeps the word's lowest `kept` bytes.
pub inline fn Buffer.put_word(edit self, word: u64, kept: Size) {
  @bytes.store_le64(@size, word)
  @size += kept
}

// Does the same with two words.
pub inline fn Buffer.put_words(edit self, low: u64, high: u64, kept: Size) {
  edit room = @bytes[@size..@size + 16]
  room.store_le64(0, low)
  room.store_le64(8, high)
  @size += kept
}

pub inline fn Buffer.replace_last(edit self, byte: u8) { @bytes[@size - 1] = byte }

pub inline fn Buffer.put(edit self, bytes: [u8]) {
  at = @size
  if 8 <= bytes.size <= 16 {
    @bytes.store_le64(at, bytes.load_le64(0))
    @bytes.store_le64(at + bytes.size - 8, bytes.load_le64(bytes.size - 8))
  } else {
    @bytes[at..at + bytes.size].copy_from(bytes)
  }

  @size = at + bytes.size
}

// Makes room for the bytes, and appends them.
pub inline fn Buffer.add(edit self, bytes: [u8]) {
  @make_room(bytes.size)
  @put(bytes)
}

pub const wide_copy_size = 64

// Appends the first `size` of the bytes. It's quickest if there are `wide_copy_size` in all, and
// needs room for that many too.
pub inline fn Buffer.put_first(edit self, bytes: [u8], size: Size) {
  at = @size
  if size <= wide_copy_size <= bytes.size {
    @bytes[at..at + wide_copy_size].copy_from(bytes[..wide_copy_size])
  } else {
    @bytes[at..at + size].copy_from(bytes[..size])
  }

  @size = at + size
}

pub const max_leb128_size = 10

pub inline fn Buffer.put_leb128(edit self, number: Size) {
  var rest = number, at = @size
  while rest >= 128 {
    @bytes[at] = u8(rest % 128) | 128
    rest /= 128
    at += 1
  }

  @bytes[at] = u8(rest)
  @size = at + 1
}

test "a buffer holds what a list would" (pieces: List<(List<u8>, u64, u8, Size)>) {
  var buffer = Buffer.new(), list = List<u8>()
  for (bytes, word, kept, number) in pieces {
    buffer.make_room(2 * bytes.size + wide_copy_size + 8 + max_leb128_size)
    buffer.put_first(concat([bytes, "?".repeat(kept)]), bytes.size)
    buffer.put(bytes)
    buffer.put_word(word, kept % 9)
    buffer.put_leb128(number)
    list.extend(bytes.repeat(2))
    list.extend(word.le_bytes()[..kept % 9])
    leb128.put(edit list, u64(number))
  }

  expect buffer.written() == list
}
