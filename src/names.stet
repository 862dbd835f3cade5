// The form of a student's, a school's or a threshold's name.

pub const rule = "is ASCII letters, digits and - _ . /, and starts with a letter or a digit"

const first_bytes = ascii_set_where(c => c.is_letter() or c.is_digit())
const name_bytes = ascii_set_where(c => c.is_letter() or c.is_digit() or c is '-' | '_' | '.' | '/')

// Returns the size of the name that `bytes` starts with, or 0 if there's none. A name never needs
// quoting in a report, and a spreadsheet can't take it for a formula.
pub inline fn size_at_start(bytes: [u8]) -> Size {
  first = bytes.first() else return 0
  if first_bytes.has(first) { bytes.skip(0, name_bytes) } else { 0 }
}

pub fn parse(bytes: [u8]) -> Str? {
  if bytes.is_empty() or size_at_start(bytes) < bytes.size { return none }
  bytes.utf8()
}

// Two words that overlap cover a name of 8 to 16 bytes, which is quicker than a general loop.
inline fn fits_two_words(name: [u8]) -> Bool { 8 <= name.size <= 16 }

pub inline fn append(edit out: List<u8>, name: [u8]) {
  if not fits_two_words(name) { return out.extend(name) }
  out.put_le64(name.load_le64(0))
  out.truncate(out.size - (16 - name.size))
  out.put_le64(name.load_le64(name.size - 8))
}

pub inline fn are_same(a: [u8], b: [u8]) -> Bool {
  if a.size != b.size { return false }
  if not fits_two_words(a) { return a == b }
  (a.load_le64(0) == b.load_le64(0)) & (a.load_le64(a.size - 8) == b.load_le64(a.size - 8))
}

test "a name of any size is copied and compared whole" {
  name = "abcdefghijklmnopqrst".bytes[..each(1..20)]
  var out: List<u8> = ['>']
  append(edit out, name)
  expect out == concat([">", name]) and are_same(out[1..], name) and not are_same(out, name)
  for at in 0..name.size {
    var other = copy name
    other[at] = '_'
    expect not are_same(name, other)
  }
}

test "a name is a plain identifier" {
  expect parse("2024/st-mary_7.b") == "2024/st-mary_7.b"
  expect parse(each("", "=A1", "-1", "a,b", "a b", "\"a\"", "é")) is none
}
