// A hash table that says where to look for a name. It holds only a few bits of each name's hash,
// with the number of a group of rows, so the caller has to compare the names themselves.
import masks

// A bucket fills one cache line, and is searched by one vector comparison. It fills from the front,
// and spills into the next. A slot is 0 if it's free.
type Bucket = [u32; 16]

const names_per_bucket = 13

// The high bits of a hash choose a bucket, and the low ones are the slot's tag.
pub const hash_bits = 29

pub type Hash = u32 where it < 1 << hash_bits

// A slot has a tag above `group_width` bits that hold one more than its group.
pub type NameIndex { buckets: List<Bucket>, group_width: Int where 0 <= it <= 32 }

// Makes room for at least `names` names, in groups that are numbered below `group_count`.
pub fn NameIndex.new(names: Size, group_count: u32) -> NameIndex {
  NameIndex {
    buckets: List.filled(names / names_per_bucket + 1, [u32(0); 16]),
    group_width: group_count.bit_width(),
  }
}

inline fn NameIndex.home(self, hash: Hash) -> Int { (Int(hash) * @buckets.size) >> hash_bits }

pub inline fn NameIndex.prefetch(self, hash: Hash) { @buckets.prefetch(@home(hash)) }

inline fn NameIndex.tag(self, hash: Hash) -> u32 { u32.wrap(u64(hash) << @group_width) }

inline fn NameIndex.group_bits(self) -> u32 { u32((u64(1) << @group_width) - 1) }

// Offers `is_here` each group that may have the name. Returns none once it accepts one, and
// otherwise the bucket that has room for the name.
inline fn NameIndex.search(self, hash: Hash, is_here: fn(Size) -> Bool) -> Int? {
  var at = @home(hash)
  (tag, group_bits) = (@tag(hash), @group_bits())
  loop {
    bucket = @buckets[at]
    free = masks.bitmask_x16(k => bucket[k] == 0)
    var candidates = u64(masks.bitmask_x16(k => bucket[k] & ~group_bits == tag) & ~free)
    while candidates != 0 {
      slot = @buckets[at][masks.first_set_bit(candidates)]
      if is_here(Int(slot & group_bits) - 1) { return none }
      candidates = masks.clear_first_set_bit(candidates)
    }

    if free != 0 { return at }
    at = if at + 1 == @buckets.size { 0 } else { at + 1 }
  }
}

// Offers `is_here` each group that may have the name, until it accepts one.
pub inline fn NameIndex.has(self, hash: Hash, is_here: fn(Size) -> Bool) -> Bool {
  @search(hash, is_here) is none
}

// Adds a name to a group, unless `is_here` finds it in one already.
pub inline fn NameIndex.add(edit self, hash: Hash, group: Size, is_here: fn(Size) -> Bool) -> Bool {
  slot = @tag(hash) | u32(group + 1)
  edit bucket = @buckets[@search(hash, is_here) else return false]

  // Moving the other slots up means that where the store goes doesn't wait for the bucket's load.
  var moved = [u32(0); 16]
  for k in 0..16 {
    moved[k] = if k == 0 { slot } else { bucket[k - 1] }
  }

  for k in 0..16 { bucket[k] = moved[k] }
  true
}

// Multiplies, and folds the high half of the product into the low.
inline fn mix(a: u64, b: u64) -> u64 { (a *% b) ^ a.mul_high(b) }

// The seed should be random, so that nobody can choose names that collide.
pub inline fn hash_of(name: [u8], seed: u64) -> u32 {
  var state = seed +% u64(name.size), at = 0
  while at + 8 < name.size {
    state = mix(name.load_le64(at) ^ seed, state)
    at += 8
  }

  last = if name.size >= 8 { name.load_le64(name.size - 8) } else { name.load_le64_padded() }
  u32.wrap(mix(mix(last ^ seed, state), 0x9e37_79b9_7f4a_7c15))
}

test "an index that's full finds what was added, however the hashes collide" (hashes: List<Hash>) {
  mask = each(u32.max_value(), 0, 0x1800_0003)
  var index = NameIndex.new(hashes.size, u32(hashes.size))
  for group, hash in hashes {
    expect not index.has(hash & mask, found => found == group)
    expect index.add(hash & mask, group, found => found == group)
  }

  for group, hash in hashes {
    expect index.has(hash & mask, found => found == group)
    expect not index.add(hash & mask, group, found => found == group)
  }
}
