// The form of a student's, a school's or a threshold's name.

import masks

pub const rule = "is ASCII letters, digits and - _ . /, and starts with a letter or a digit"

const first_bytes = ascii_set_where(c => c.is_letter() or c.is_digit())
const name_bytes = ascii_set_where(c => c.is_letter() or c.is_digit() or c is '-' | '_' | '.' | '/')

// Returns the size of the name that `bytes` starts with, or 0 if there's none. A name never needs
// quoting in a report, and a spreadsheet can't take it for a formula.
pub inline fn size_at_start(bytes: [u8]) -> Size {
  first = bytes.first() else return 0
  if first_bytes.has(first) { bytes.skip(0, name_bytes) } else { 0 }
}

// Says whether `size_at_start` would return `size`. Testing a guess, unlike finding the answer,
// lets the processor go on before it has read the name.
pub inline fn has_size(bytes: [u8], size: Size) -> Bool {
  if size >= 32 or bytes.size < 32 { return size > 0 and size_at_start(bytes) == size }
  var kinds = [u8(0); 32]
  for k in 0..32 {
    kinds[k] = kinds_by_low[bytes[k] & 15] & kinds_by_high[bytes[k] >> 4]
  }

  others = masks.bitmask_x32(k => kinds[k] == 0)
  others.trailing_zeros() == size and first_bytes.has(bytes[0])
}

// `name_bytes`, laid out for vector shuffles: a byte's low four bits choose a row, and its high
// four choose a bit of that row.
const kinds_by_high: [u8; 16] = [1, 2, 4, 8, 16, 32, 64, 128, 0, 0, 0, 0, 0, 0, 0, 0]
const kinds_by_low = rows_of_name_bytes()

fn rows_of_name_bytes() -> [u8; 16] {
  var rows = [u8(0); 16]
  for byte in u8(0)..128 {
    if name_bytes.has(byte) { rows[byte & 15] |= kinds_by_high[byte >> 4] }
  }

  rows
}

pub fn parse(bytes: [u8]) -> Str? {
  if bytes.is_empty() or size_at_start(bytes) < bytes.size { return none }
  bytes.utf8()
}

// Two words that overlap cover most names, which is quicker than a general loop.
pub inline fn are_same(a: [u8], b: [u8]) -> Bool {
  claim result == (a == b)

  if a.size != b.size { return false }
  if not (8 <= a.size <= 16) { return a == b }
  (a.load_le64(0) == b.load_le64(0)) & (a.load_le64(a.size - 8) == b.load_le64(a.size - 8))
}

test "a name of any size is compared whole" {
  name = "abcdefghijklmnopqrst".bytes[..each(1..20)]
  expect are_same(name, name) and not are_same(name[1..], name)
  for at in 0..name.size {
    var other = copy name
    other[at] = '_'
    expect not are_same(name, other)
  }
}

test "a name is a plain identifier" {
  expect parse("2024/st-mary_7.b") == "2024/st-mary_7.b"
  expect parse(each("", "=A1", "-1", "a,b", "a b", "\"a\"", "é")) is none
}

test "a guess at a name's size is accepted only if it's right" {
  at = each(0, 1, 31, 32)
  for byte in u8(0)..=u8(255) {
    var line = concat(["x".repeat(33), ","])
    line[at] = byte
    size = size_at_start(line)
    for guess in [0, 1, 31, 32, 33] { expect has_size(line, guess) == (guess == size and size > 0) }
  }
}
