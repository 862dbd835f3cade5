// The form of a student's, a school's or a threshold's name.

pub const rule = "is ASCII letters, digits and - _ . /, and starts with a letter or a digit"

const name_bytes = ascii_set_where(c => c.is_letter() or c.is_digit() or c is '-' | '_' | '.' | '/')

// A name never needs quoting in a report, and a spreadsheet can't take it for a formula.
pub fn parse(bytes: [u8]) -> Str? {
  first = try bytes.first()
  if not (first.is_letter() or first.is_digit()) { return none }
  if bytes.skip(0, name_bytes) < bytes.size { return none }
  bytes.utf8()
}

test "a name is a plain identifier" {
  expect parse("2024/st-mary_7.b") == "2024/st-mary_7.b"
  expect parse(each("", "=A1", "-1", "a,b", "a b", "\"a\"", "é")) is none
}
