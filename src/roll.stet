// The students in a register file, in its order, each with a few bytes that summarize their marks.
// They're packed end to end, since a million small values would cost more than reading the file.
//
// A record is two bytes of sizes, the name and the summary. The low four bits hold the name's size,
// or 0 if that's too large and comes next as a LEB128. The other twelve hold the summary's.
import leb128
import ./buffer { Buffer }
import ./name_index { NameIndex }
import ./names
import ./summaries { max_summary_size }

const max_short_name = 15

// `end` is where the next record starts.
pub data Record { name: [u8], summary: [u8], end: Size }

inline fn record_at(records: [u8], start: Size) -> Record {
  sizes = Int(records.load_le16(start))
  var at = start + 2, name_size = sizes % 16
  if name_size == 0 {
    name_size = Int(leb128.read(records, edit at) else panic("a size is missing"))
  }

  name_end = at + name_size
  end = name_end + sizes / 16
  Record { name: records[at..name_end], summary: records[name_end..end], end }
}

// Some students in a row, whom one core has read.
pub type Batch { records: Buffer, starts: List<Size>, hashes: List<u64>, seed: u64 }

pub fn Batch.new(seed: u64, likely_count: Size) -> Batch {
  records = Buffer.new(32 * likely_count)
  var batch = Batch { records, starts: [], hashes: [], seed }
  batch.starts.reserve(likely_count)
  batch.hashes.reserve(likely_count)
  batch
}

pub fn Batch.count(self) -> Size { @starts.size }

// The student's summary is the first `summary_size` of `summary`.
pub inline fn Batch.add(edit self, name: [u8], summary_size: Size, summary: [u8]) {
  require not name.is_empty(), summary_size <= max_summary_size

  @starts.push(@records.size)
  @hashes.push(name_index.hash_of(name, @seed))
  @records.make_room(2 + buffer.max_leb128_size + name.size + summary_size + buffer.wide_copy_size)
  if name.size <= max_short_name {
    @records.put_word(u64(16 * summary_size + name.size), 2)
  } else {
    @records.put_word(u64(16 * summary_size), 2)
    @records.put_leb128(name.size)
  }

  @records.put(name)
  @records.put_first(summary, summary_size)
}

// The index leads to a group of this many rows, which are then searched in turn.
const group_size = 8

pub type Roll {
  records: List<u8>,
  group_starts: List<Size>,
  index: NameIndex,
  capacity: Size,  // how many students the index has room for
  seed: u64,
  pub readonly count: Size,
}

pub fn Roll.new(seed: u64) -> Roll {
  Roll { records: [], group_starts: [], index: NameIndex.new(0, 0), capacity: 0, seed, count: 0 }
}

// A student's position in the roll, and where their record starts.
pub data Place { row: Size, start: Size }

pub inline fn Roll.record(self, place: Place) -> Record { record_at(@records, place.start) }

// Visits the rows from `first` up to `end`.
pub inline fn Roll.for_each<E>(self, first: Size, end: Size, visit: fn(Size, Record) fails E) {
  require first <= end <= @count

  if first == end { return }
  var start = @group_starts[first / group_size]
  for _ in 0..first % group_size { start = record_at(@records, start).end }
  for row in first..end {
    record = record_at(@records, start)
    visit(row, record)
    start = record.end
  }
}

// Frees the memory that `find` and `add` need, and so ends their use.
pub fn Roll.drop_index(edit self) { (@index, @capacity) = (NameIndex.new(0, 0), 0) }

// Work on the roll is shared out in parts of this many rows.
pub const part_size = 2048

pub fn Roll.part_count(self) -> Size { @count.ceil_div(part_size) }

pub inline fn Roll.for_each_in_part<E>(self, part: Size, visit: fn(Size, Record) fails E) {
  @for_each(part * part_size, min((part + 1) * part_size, @count), visit)
}

// Looks for a name among those rows of a group that come before `row_count`.
fn find_in_group(
  records: [u8],
  group_starts: [Size],
  group: Size,
  row_count: Size,
  name: [u8],
) -> Place? {
  var start = group_starts[group]
  for row in group * group_size..min((group + 1) * group_size, row_count) {
    record = record_at(records, start)
    if names.are_same(record.name, name) { return Place { row, start } }
    start = record.end
  }

  none
}

pub simd fn Roll.find(self, name: [u8]) -> Place? {
  var found: Place? = none
  _ = @index.has(name_index.hash_of(name, @seed), group => {
    found = find_in_group(@records, @group_starts, group, @count, name)
    found is not none
  })

  found
}

// A student whose name is in the roll already, by their position in their batch.
pub data Repeated { position: Size }

// `likely_total` is a guess at how many students there will be in the end.
pub simd fn Roll.add(edit self, batch: Batch, likely_total: Size) {
  require batch.seed == @seed

  needed = @count + batch.count()
  if needed > @capacity {
    // An early guess may be far too high, so it's approached in steps.
    @grow((likely_total + likely_total / 16).clamp(needed + needed / 2, 64 * needed))
  }

  for hash in batch.hashes { @index.prefetch(hash) }
  (first, offset) = (@count, @records.size)
  @records.extend(batch.records.written())
  for position, hash in batch.hashes {
    row = first + position
    if row % group_size == 0 { @group_starts.push(offset + batch.starts[position]) }
    is_new = @index.add(hash, row / group_size, group => {
      name = record_at(batch.records.written(), batch.starts[position]).name
      find_in_group(@records, @group_starts, group, row, name) is not none
    })

    if not is_new { fail Repeated { position } }
  }

  @count = needed
}

simd fn Roll.grow(edit self, capacity: Size) {
  var index = NameIndex.new(capacity, u32(capacity / group_size))
  @for_each(0, @count, (row, record) => {
    _ = index.add(name_index.hash_of(record.name, @seed), row / group_size, _ => false)
  })

  (@index, @capacity) = (index, capacity)
}
