// The students in a register file, in its order, each with a few bytes that summarize their marks.
// They're packed end to end, since a million small values would cost more than reading the file.
//
// A record is a name and then a summary, and their sizes are in a list of their own. The low four
// bits hold the name's, or 0 if that's too large and starts the record as a LEB128. The other
// twelve hold the summary's, or `no_summary`.
//
// In a run for one school, another school's student has no summary. They're still in the roll, so
// that they aren't taken to be missing from the file.
import leb128
import masks
import ./buffer { Buffer }
import ./name_index { NameIndex }
import ./names
import ./parts
import ./spells { finding_size }
import ./summaries { max_summary_size }

const max_short_name = 15
const no_summary = 4095

claim max_summary_size < no_summary

// `summary` is none for another school's student. `end` is where the next record starts.
pub data Record { name: [u8], summary: [u8]?, end: Size }

inline fn size_of_summary(sizes: u16) -> u16? {
  if sizes / 16 == no_summary { none } else { sizes / 16 }
}

inline fn record_at(records: [u8], start: Size, sizes: u16) -> Record {
  var at = start, name_size = Int(sizes % 16)
  if name_size == 0 { (name_size, at) = long_name_at(records, start) }
  name_end = at + name_size
  name = records[at..name_end]
  size = size_of_summary(sizes) else return Record { name, summary: none, end: name_end }
  end = name_end + Int(size)
  Record { name, summary: records[name_end..end], end }
}

// Returns the name's size and where it starts.
fn long_name_at(records: [u8], start: Size) -> (Size, Size) {
  var at: Int = start
  size = leb128.read(records, edit at) else panic("a long name has a size")
  (Int(size), at)
}

// The roll is in parts, each written by one core. A student's row is their position in their part,
// plus this many for each part before, so rows are in order but may have gaps.
const max_part_size = 2048

// The index leads to a group of this many rows, which are then searched in turn.
const group_size = 8

pub type Part { records: List<u8>, sizes: List<u16>, group_starts: List<Size>, hashes: List<u32> }

pub fn Part.count(self) -> Size { @sizes.size }

// Makes parts from some students in a row.
pub type Writer {
  parts: List<Part>,
  records: Buffer,
  sizes: [u16; max_part_size],
  hashes: [u32; max_part_size],
  group_starts: [Size; max_part_size / group_size],
  position: Size,
  seed: u64,
}

pub fn Writer.new(seed: u64) -> Writer {
  Writer {
    parts: [],
    records: Buffer.new(),
    sizes: [0; max_part_size],
    hashes: [0; max_part_size],
    group_starts: [0; max_part_size / group_size],
    position: 0,
    seed,
  }
}

pub fn Writer.count(self) -> Size { @parts.size * max_part_size + @position }

// The student's summary is the first `summary_size` of `summary`.
pub inline fn Writer.add(edit self, name: [u8], summary_size: Size, summary: [u8]) {
  require not name.is_empty(), summary_size <= max_summary_size

  if @position == max_part_size { @end_part() }
  (position, is_short) = (@position, name.size <= max_short_name)
  @position += 1
  @hashes[position] = name_index.hash_of(name, @seed)
  @sizes[position] = u16(16 * summary_size + (if is_short { name.size } else { 0 }))
  if position % group_size == 0 { @group_starts[position / group_size] = @records.size }
  @records.make_room(buffer.max_leb128_size + name.size + summary_size + buffer.wide_copy_size)
  if not is_short { @records.put_leb128(name.size) }
  @records.put(name)
  @records.put_first(summary, summary_size)
}

pub fn Writer.add_from_other_school(edit self, name: [u8]) {
  @add(name, 0, [])
  @sizes[@position - 1] |= 16 * no_summary
}

// A part is copied out, so that it takes no more memory than it needs.
fn Writer.end_part(edit self) {
  @parts.push(Part {
    records: copy @records.written(),
    sizes: copy @sizes[..@position],
    group_starts: copy @group_starts[..@position.ceil_div(group_size)],
    hashes: copy @hashes[..@position],
  })

  @records.clear()
  @position = 0
}

pub fn Writer.finish(edit self) -> List<Part> {
  if @position > 0 { @end_part() }
  @parts.take()
}

// The index is in shards, which are built side by side and each fit in a core's cache. A hash's
// lowest bits choose one.
const shard_count = 1 << (32 - name_index.hash_bits)

pub type Roll { parts: List<Part>, shards: List<NameIndex>, seed: u64 }

// The first student whose name is an earlier one's, by how many students come before them.
pub data Repeated { students_before: Size }

// The parts have to have been written with the same seed. `find` needs `keeps_index`.
pub fn Roll.new(take all_parts: List<Part>, seed: u64, keeps_index: Bool) -> Roll {
  var roll = Roll { parts: all_parts, shards: [], seed }
  built = parts.map(shard_count, shard => {
    (index, repeated) = roll.build_shard(u32(shard))
    (if keeps_index { some(index) } else { none }, repeated)
  })

  if built.filter_map(((_, repeated)) => repeated).min() is some(row) {
    earlier = roll.parts[..row / max_part_size].sum(part => part.count())
    fail Repeated { students_before: earlier + row % max_part_size }
  }

  for (index, _) in take built {
    if take index is some(shard) { roll.shards.push(shard) }
  }

  for edit part in roll.parts { part.hashes = [] }
  roll
}

// Stops at the first row whose name is repeated, and returns that too.
simd fn Roll.build_shard(self, shard: u32) -> (NameIndex, Size?) {
  var count = 0
  for part in @parts { count += count_in_shard(part.hashes, shard) }

  var index = NameIndex.new(count, u32(@row_limit() / group_size))
  var positions = [u16(0); max_part_size]
  for number, part in @parts {
    var member_count: Size = 0
    for start in 0..part.hashes.size by 64 {
      var members = members_of_shard(part.hashes[start..], shard)
      while members != 0 {
        positions[member_count] = u16(start + masks.first_set_bit(members))
        index.prefetch(part.hashes[start + masks.first_set_bit(members)] / shard_count)
        member_count += 1
        members = masks.clear_first_set_bit(members)
      }
    }

    for position in positions[..member_count] {
      (row, hash) = (first_row(number) + position, part.hashes[position] / shard_count)
      if not index.add(hash, row / group_size, group => @has_earlier(row, group)) {
        return (index, row)
      }
    }
  }

  (index, none)
}

inline fn count_in_shard(hashes: [u32], shard: u32) -> Size {
  var count: u32 = 0
  for hash in hashes { count +%= u32(hash % shard_count == shard) }
  Int(count)
}

// Returns a bit for each of the first 64 hashes.
inline fn members_of_shard(hashes: [u32], shard: u32) -> u64 {
  if hashes.size >= 64 {
    return masks.bitmask_x64(k => hashes[k] % shard_count == shard)
  }

  var members: u64 = 0
  for k, hash in hashes { members |= u64(hash % shard_count == shard) << k }
  members
}

// Says whether a row's name is also that of an earlier row in a group.
fn Roll.has_earlier(self, row: Size, group: Size) -> Bool {
  var place = @group_place(row / group_size)
  while place.row < row {
    place = Place { row: place.row + 1, start: @record(place).end }
  }

  first = @group_place(group)
  @search(first, min(first.row + group_size, row), @record(place).name) is not none
}

// Frees the memory that `find` needs, and so ends its use.
pub fn Roll.drop_index(edit self) { @shards = [] }

pub fn Roll.part_count(self) -> Size { @parts.size }

pub fn Roll.part_size(self, part: Size) -> Size { @parts[part].count() }

// The rows of earlier parts are below this, and no others are.
pub fn first_row(part: Size) -> Size { part * max_part_size }

pub fn Roll.row_limit(self) -> Size { first_row(@parts.size) }

pub spec fn Roll.is_from_other_school(self, row: Size) -> Bool {
  @parts.get(row / max_part_size) is some(part)
    and part.sizes.get(row % max_part_size) is some(sizes)
    and sizes / 16 == no_summary
}

// Returns how many findings each row's summary has. Another school's student counts as having none,
// so that no case is opened for them.
pub simd fn Roll.finding_counts(self) -> List<u16> {
  var counts = List.filled(@row_limit(), u16(0))
  for number, part in @parts {
    edit in_part = counts[first_row(number)..first_row(number) + part.sizes.size]
    for position, sizes in part.sizes {
      in_part[position] = (size_of_summary(sizes) else 0) / finding_size
    }
  }

  counts
}

// A student's row, and where their record starts in its part.
pub data Place { row: Size, start: Size }

pub inline fn Roll.record(self, place: Place) -> Record {
  claim (result.summary is none) == @is_from_other_school(place.row)

  part = @parts[place.row / max_part_size]
  record_at(part.records, place.start, part.sizes[place.row % max_part_size])
}

// Visits each student in a part, with their row.
pub inline fn Roll.for_each_in_part<E>(self, number: Size, visit: fn(Size, Record) fails E) {
  part = @parts[number]
  var start: Size = 0
  for position, sizes in part.sizes {
    record = record_at(part.records, start, sizes)
    visit(first_row(number) + position, record)
    start = record.end
  }
}

inline fn Roll.group_place(self, group: Size) -> Place {
  row = group * group_size
  Place { row, start: @parts[row / max_part_size].group_starts[row % max_part_size / group_size] }
}

// Looks for a name from one place on, in the rows of its part that come before `end`.
inline fn Roll.search(self, from: Place, end: Size, name: [u8]) -> Place? {
  number = from.row / max_part_size
  part = @parts[number]
  var start = from.start
  for position in from.row % max_part_size..min(end - first_row(number), part.sizes.size) {
    record = record_at(part.records, start, part.sizes[position])
    if names.are_same(record.name, name) {
      return Place { row: first_row(number) + position, start }
    }

    start = record.end
  }

  none
}

pub simd fn Roll.find(self, name: [u8]) -> Place? {
  hash = name_index.hash_of(name, @seed)
  var found: Place? = none
  _ = @shards[hash % shard_count].has(hash / shard_count, group => {
    first = @group_place(group)
    found = @search(first, first.row + group_size, name)
    found is not none
  })

  found
}

// Finds one name after another. While they come in the roll's order with few rows between them, it
// reads on from the last, which is quicker than the index.
pub type Finder { next: Place, is_in_step: Bool }

const max_step = 16

pub fn Finder.new() -> Finder {
  Finder { next: Place { row: 0, start: 0 }, is_in_step: false }
}

// Returns none if the student is missing from the file.
pub inline fn Finder.find(edit self, roll: Roll, name: [u8]) -> (Place, Record)? {
  end = @next.row + max_step
  nearby = if @is_in_step { roll.search(@next, end, name) } else { none }
  place = try (nearby else roll.find(name))
  record = roll.record(place)

  // The row after a full part's last is in another.
  @is_in_step = @next.row <= place.row < end and (place.row + 1) % max_part_size != 0
  @next = Place { row: place.row + 1, start: record.end }
  (place, record)
}
