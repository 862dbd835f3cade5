// The students in a register file, in its order, each with a few bytes that summarize their marks.
// They're packed end to end, since a million small values would cost more than reading the file.
//
// A record is a name and then a summary, and their sizes are in a list of their own. The low four
// bits hold the name's, or 0 if that's too large and starts the record as a LEB128. The other
// twelve hold the summary's.
import leb128
import ./buffer { Buffer }
import ./name_index { NameIndex }
import ./names
import ./summaries { max_summary_size }

const max_short_name = 15

// `end` is where the next record starts.
pub data Record { name: [u8], summary: [u8], end: Size }

inline fn record_at(records: [u8], start: Size, sizes: u16) -> Record {
  var at = start, name_size = Int(sizes % 16)
  if name_size == 0 { (name_size, at) = long_name_at(records, start) }
  name_end = at + name_size
  end = name_end + Int(sizes / 16)
  Record { name: records[at..name_end], summary: records[name_end..end], end }
}

// Returns the name's size and where it starts.
fn long_name_at(records: [u8], start: Size) -> (Size, Size) {
  var at: Int = start
  size = leb128.read(records, edit at) else panic("a long name has a size")
  (Int(size), at)
}

// Some students in a row, whom one core has read.
pub type Batch { records: Buffer, sizes: List<u16>, hashes: List<u64>, seed: u64 }

pub fn Batch.new(seed: u64, likely_count: Size) -> Batch {
  var batch = Batch { records: Buffer.new(28 * likely_count), sizes: [], hashes: [], seed }
  batch.sizes.reserve(likely_count)
  batch.hashes.reserve(likely_count)
  batch
}

pub fn Batch.count(self) -> Size { @sizes.size }

// The student's summary is the first `summary_size` of `summary`.
pub inline fn Batch.add(edit self, name: [u8], summary_size: Size, summary: [u8]) {
  require not name.is_empty(), summary_size <= max_summary_size

  is_short = name.size <= max_short_name
  @hashes.push(name_index.hash_of(name, @seed))
  @sizes.push(u16(16 * summary_size + (if is_short { name.size } else { 0 })))
  @records.make_room(buffer.max_leb128_size + name.size + summary_size + buffer.wide_copy_size)
  if not is_short { @records.put_leb128(name.size) }
  @records.put(name)
  @records.put_first(summary, summary_size)
}

// The index leads to a group of this many rows, which are then searched in turn.
const group_size = 8

// Work on the roll is shared out in parts of this many rows.
pub const usual_part_size = 2048

pub type Roll {
  rows: Rows,
  index: NameIndex,
  capacity: Size,  // how many students the index has room for
  seed: u64,
  part_size: Size where it > 0,
}

type Rows { records: List<u8> = [], sizes: List<u16> = [], group_starts: List<Size> = [] }

pub fn Roll.new(seed: u64, part_size: Size = usual_part_size) -> Roll {
  Roll { rows: Rows {}, index: NameIndex.new(0, 0), capacity: 0, seed, part_size }
}

pub inline fn Roll.count(self) -> Size { @rows.sizes.size }

// Returns the size of each student's summary, in words of eight bytes.
pub simd fn Roll.word_counts(self) -> List<u16> { @rows.sizes.map(sizes => sizes / (16 * 8)) }

// A student's position in the roll, and where their record starts.
pub data Place { row: Size, start: Size }

inline fn Rows.record(self, place: Place) -> Record {
  record_at(@records, place.start, @sizes[place.row])
}

pub inline fn Roll.record(self, place: Place) -> Record { @rows.record(place) }

fn Rows.place_of(self, row: Size) -> Place {
  var start = @group_starts[row / group_size]
  for earlier in row - row % group_size..row { start = @record(Place { row: earlier, start }).end }
  Place { row, start }
}

// Visits the rows from `first` up to `end`.
pub inline fn Roll.for_each<E>(self, first: Size, end: Size, visit: fn(Size, Record) fails E) {
  require first <= end <= @count()

  if first == end { return }
  var start = @rows.place_of(first).start
  for row in first..end {
    record = @record(Place { row, start })
    visit(row, record)
    start = record.end
  }
}

pub fn Roll.part_count(self) -> Size { @count().ceil_div(@part_size) }

pub fn Roll.part_start(self, part: Size) -> Size { min(part * @part_size, @count()) }

pub inline fn Roll.for_each_in_part<E>(self, part: Size, visit: fn(Size, Record) fails E) {
  @for_each(@part_start(part), @part_start(part + 1), visit)
}

// Looks for a name from one place on, in the rows before `end`.
inline fn Rows.search(self, from: Place, end: Size, name: [u8]) -> Place? {
  var start = from.start
  for row in from.row..end {
    record = @record(Place { row, start })
    if names.are_same(record.name, name) { return Place { row, start } }
    start = record.end
  }

  none
}

// Looks for a name among those rows of a group that come before `end`.
fn Rows.search_group(self, group: Size, end: Size, name: [u8]) -> Place? {
  first = Place { row: group * group_size, start: @group_starts[group] }
  @search(first, min(first.row + group_size, end), name)
}

pub simd fn Roll.find(self, name: [u8]) -> Place? {
  var found: Place? = none
  _ = @index.has(name_index.hash_of(name, @seed), group => {
    found = @rows.search_group(group, @count(), name)
    found is not none
  })

  found
}

// Finds one name after another. While they come in the roll's order with few rows between them, it
// reads on from the last, which is quicker than the index.
pub type Finder { last: Place, is_in_step: Bool }

const max_step = 16

pub fn Finder.new() -> Finder {
  Finder { last: Place { row: 0, start: 0 }, is_in_step: false }
}

pub inline fn Finder.find(edit self, roll: Roll, name: [u8]) -> Place? {
  end = min(@last.row + max_step, roll.count())
  if @is_in_step {
    next = Place { row: @last.row + 1, start: roll.record(@last).end }
    if roll.rows.search(next, end, name) is some(place) {
      @last = place
      return place
    }
  }

  place = try roll.find(name)
  (@last, @is_in_step) = (place, @last.row < place.row < end)
  place
}

// Frees the memory that `find` and `add` need, and so ends their use.
pub fn Roll.drop_index(edit self) { (@index, @capacity) = (NameIndex.new(0, 0), 0) }

// A student whose name is in the roll already, by their position in their batch.
pub data Repeated { position: Size }

// `likely_total` is a guess at how many students there will be in the end. After a failure, the
// roll is of no further use.
pub simd fn Roll.add(edit self, batch: Batch, likely_total: Size) {
  require batch.seed == @seed

  first = @count()
  needed = first + batch.count()
  if needed > @capacity {
    // An early guess may be far too high, so it's approached in steps.
    @grow((likely_total + likely_total / 16).clamp(needed + needed / 2, 64 * needed))
  }

  var start = @rows.records.size
  @rows.records.extend(batch.records.written())
  @rows.sizes.extend(batch.sizes)
  for row in first..needed {
    if row % group_size == 0 { @rows.group_starts.push(start) }
    start = @rows.record(Place { row, start }).end
  }

  for position, hash in batch.hashes {
    if batch.hashes.get(position + 32) is some(later) { @index.prefetch(later) }
    row = first + position
    is_new = @index.add(hash, row / group_size, group => @rows.has_earlier(row, group))
    if not is_new { fail Repeated { position } }
  }
}

// Says whether a row's name is also that of an earlier row in a group.
fn Rows.has_earlier(self, row: Size, group: Size) -> Bool {
  @search_group(group, row, @record(@place_of(row)).name) is not none
}

simd fn Roll.grow(edit self, capacity: Size) {
  var index = NameIndex.new(capacity, u32(capacity / group_size))
  @for_each(0, @count(), (row, record) => {
    _ = index.add(name_index.hash_of(record.name, @seed), row / group_size, _ => false)
  })

  (@index, @capacity) = (index, capacity)
}
