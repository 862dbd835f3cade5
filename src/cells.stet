// Writes the reports' cells, mostly by copying them from tables, along with the comma after each.
import time { Date }
import ./buffer { Buffer }
import ./spells { Spell, Threshold }
import ./year { SessionCount, max_sessions }

// Up to 15 bytes of text, with their number in the top byte.
pub type Cell { low: u64, high: u64 }

pub const max_cell_size = 15

pub fn Cell.of(text: [u8]) -> Cell {
  require text.size <= max_cell_size

  var bytes = [u8(0); 16]
  bytes[..text.size].copy_from(text)
  bytes[15] = u8(text.size)
  Cell { low: bytes.load_le64(0), high: bytes.load_le64(8) }
}

inline fn Cell.size(self) -> Size { Int(@high >> 56) }

pub inline fn put(edit out: Buffer, cell: Cell) { out.put_words(cell.low, cell.high, cell.size()) }

fn table_of(cell_for: fn(Size) -> u64) -> [u64; 1000] {
  var table = [u64(0); 1000]
  for number in 0..table.size { table[number] = cell_for(number) }
  table
}

// Each number below 1,000 and a comma, with their size in the top byte.
const small_numbers = table_of(number => {
  text = "{number},"
  text.bytes.load_le64_padded() | (u64(text.size) << 56)
})

// The same, always with three digits.
const three_digits = table_of(number => { "{number.zero_pad(3)},".bytes.load_le64_padded() })

inline fn put_small(edit out: Buffer, cell: u64) { out.put_word(cell, Int(cell >> 56)) }

pub inline fn put_count(edit out: Buffer, count: SessionCount) {
  put_small(edit out, small_numbers[count])
}

// Writing a number needs this much room.
pub const number_room = 32

pub inline fn put_number(edit out: Buffer, number: Size) {
  if number < 1000 { return put_small(edit out, small_numbers[number]) }
  if number >= 1_000_000_000 { return out.put("{number},") }

  last = three_digits[number % 1000]
  if number < 1_000_000 {
    first = small_numbers[number / 1000]
    out.put_word(first, Int(first >> 56) - 1)
  } else {
    (first, middle) = (small_numbers[number / 1_000_000], three_digits[number / 1000 % 1000])
    out.put_word(first, Int(first >> 56) - 1)
    out.put_word(middle, 3)
  }

  out.put_word(last, 4)
}

pub inline fn put_name(edit out: Buffer, name: [u8]) {
  out.put(name)
  out.put_word(',', 1)
}

// Each session's name. After them comes an empty cell, for a student who hasn't returned.
pub type Dates { cells: List<Cell> }

pub fn Dates.new(first_day: Date) -> Dates {
  var cells = year.session_names(first_day).map(name => Cell.of("{name},"))
  cells.grow_to(max_sessions + 1, Cell.of(","))
  Dates { cells }
}

// The thresholds' names, each with a space after it, and cut into cells.
pub type Labels { pieces: List<Piece> }

type Piece { cell: Cell, threshold: Threshold }

pub fn Labels.new(thresholds: [Threshold]) -> Labels {
  var pieces = List<Piece>()
  for threshold in thresholds {
    for text in "{threshold.name} ".bytes.chunks(max_cell_size) {
      pieces.push(Piece { cell: Cell.of(text), threshold })
    }
  }

  Labels { pieces }
}

// Writing a spell needs this much room.
pub inline fn Labels.spell_room(self) -> Size { 16 * (6 + @pieces.size) }

// Writes a spell's cells and ends the row. It has to meet at least one of the thresholds.
pub inline fn put_spell(edit out: Buffer, spell: Spell, dates: Dates, labels: Labels) {
  // The loads go first, since the processor may not start one until it knows where each earlier
  // store goes.
  (first, last) = (dates.cells[spell.first], dates.cells[spell.last])
  returned = dates.cells[spell.returned else max_sessions]
  (excused, unexplained) = (small_numbers[spell.excused], small_numbers[spell.unexplained])
  unrecorded = small_numbers[spell.unrecorded]

  put(edit out, first)
  put(edit out, last)
  put_small(edit out, excused)
  put_small(edit out, unexplained)
  put_small(edit out, unrecorded)
  put(edit out, returned)
  for piece in labels.pieces {
    kept = piece.cell.size() * Int(piece.threshold.is_met_by(spell))
    out.put_words(piece.cell.low, piece.cell.high, kept)
  }

  out.replace_last('\n')
}

test "a number is written as it would be printed" (any: Size) {
  number = each(
    any,
    any % 1_000_000_000,
    0,
    999,
    1000,
    999_999,
    1_000_000,
    1_002_003,
    999_999_999,
    1_000_000_000,
  )
  var out = Buffer.new(number_room)
  put_number(edit out, number)
  expect out.written() == "{number},".bytes
}
