// A hash table of numbers, such as offsets, that finds one by reading a single bucket.
//
// It's only a shortcut. A number that doesn't fit in its bucket is left out and counted, and a
// search there then says that it isn't sure. So colliding hashes can't make it slow.
//
// A bucket has 15 tags of one byte, where 0 is a free lane, then the count, and then 15 numbers.
// They take three bytes each, which makes it one cache line, or more bytes if they need them.
part proofs/hash_index

import masks

const lanes = 15
const header_size = 16

// Up to this average, about one number in a hundred is left out.
const max_per_bucket = 10

// A count that gets this high stays there, since it's no longer exact.
const many: u8 = 255

type Width = Int where 3 <= it <= 8

// `entries` has all that was added and not removed, and `left_out` those of them that have no lane.
pub type HashIndex {
  bytes: List<u8>,
  bucket_count: Size,
  width: Width,
  pub readonly size: Size,
  entries: ProofOnly<List<Entry>>,
  left_out: ProofOnly<List<Entry>>,
}

data Entry { hash: u64, number: Size }

HashIndex is Equal {
  fn equals(self, other: HashIndex) -> Bool {
    (@bucket_count, @width, @size) == (other.bucket_count, other.width, other.size)
      and @bytes == other.bytes
  }
}

// Goes through the numbers in a bucket that have one tag. `matches` has a bit for each that's left.
pub type Candidates { index: read HashIndex, bucket: Size, matches: u16 }

pub spec fn Candidates.has_left(self, number: Size) -> Bool {
  opaque
  any lane in 0..16 {
    has_lane(@matches, lane) and @index.number_in(@bucket, lane) == number
  }
}

pub Candidates is Iterator {
  inline fn next(edit self) -> Size? {
    claim every number: Size {
      (old self).has_left(number) == (@has_left(number) or result == number)
    }

    claim result is not none or every number: Size { not @has_left(number) }

    if @matches == 0 { return none }
    number = @index.number_at(@bucket, @matches.trailing_zeros())
    @matches &= @matches - 1
    number
  }
}

// How many times a number has been added with this hash, and not removed.
pub spec fn HashIndex.count(self, hash: u64, number: Size) -> Int {
  opaque

  claim result >= 0

  @entries.count_of(Entry { hash, number })
}

// Whether each entry has a lane or was left out, and a bucket's count covers all that it left out.
pub spec fn HashIndex.is_valid(self) -> Bool {
  opaque
  @bucket_count > 0 and every hash: u64 {
    @is_counted(hash) and every number: Size { @is_balanced(hash, number) }
  }
}

// Makes an index with room for `capacity` numbers, none of which is over `largest`.
pub fn HashIndex.new(capacity: Size, largest: Size) -> HashIndex {
  claim result.is_valid()
  claim every hash: u64 {
    every number: Size { result.count(hash, number) == 0 }
  }

  bucket_count = capacity / max_per_bucket + 1
  width = max(3, u64(largest).bit_width().ceil_div(8))
  bytes = List.filled(bucket_count * bucket_size(width), u8(0))
  index = HashIndex {
    bytes,
    bucket_count,
    width,
    size: 0,
    entries: proof_only([]),
    left_out: proof_only([]),
  }

  index
}

pub fn HashIndex.has_room_for(self, number: Size) -> Bool {
  @size < @bucket_count * max_per_bucket and u64(number).bit_width() <= 8 * @width
}

pub inline fn HashIndex.prefetch(self, hash: u64) { @bytes.prefetch(@bucket_for(hash)) }

// Returns the numbers that may have been added with this hash.
pub inline fn HashIndex.candidates(self, hash: u64) -> Candidates {
  // It never offers a number that was removed, and only misses one if it says that it may have.
  claim every number: Size {
    if @is_valid() and result.has_left(number) {
      any added: u64 { @count(added, number) > 0 }
    }
  }

  claim every number: Size {
    if @is_valid() and @count(hash, number) > 0 and not result.has_left(number) {
      @has_left_out(hash)
    }
  }

  bucket = @bucket_for(hash)
  candidates = Candidates { index: self, bucket, matches: @lanes_with(bucket, tag_of(hash)) }

  prove every lane in 0..lanes {
    if @is_valid() and @is_tagged(lane, hash) {
      any added: u64 { @count(added, @number_in(bucket, lane)) > 0 }
    }
  } by {
    a_lane_holds_an_entry(self, hash, lane)
  }

  prove every number: Size {
    if @is_valid() and not @has_left_out(hash) and @count(hash, number) > 0 {
      any lane in 0..lanes { @holds(lane, hash, number) }
    }
  } by {
    an_entry_has_a_lane(self, hash, number)
  }

  candidates
}

pub spec fn HashIndex.has_left_out(self, hash: u64) -> Bool { @byte(@bucket_of(hash) + lanes) != 0 }

// Whether this hash's bucket has left nothing out, so that its candidates are all that there are.
pub inline fn HashIndex.is_sure_of(self, hash: u64) -> Bool {
  claim result == not @has_left_out(hash)

  @bytes[@bucket_for(hash) + lanes] == 0
}

pub inline fn HashIndex.add(edit self, hash: u64, number: Size) {
  require u64(number).bit_width() <= 8 * @width
  claim if (old self).is_valid() { @is_valid() }
  claim @differs_by(old self, hash, number, 1)

  bucket = @bucket_for(hash)
  free = @lanes_with(bucket, 0)
  @size += 1
  @entries = proof_only(@entries + [Entry { hash, number }])
  if free == 0 {
    if @bytes[bucket + lanes] < many { @bytes[bucket + lanes] += 1 }
    @left_out = proof_only(@left_out + [Entry { hash, number }])
    proof if (old self).is_valid() { counting_keeps_it_valid(old self, self, hash, number, 1) }
    return
  }

  lane = free.trailing_zeros()
  @bytes[bucket + lane] = tag_of(hash)
  store_number(edit @bytes, @word_for(bucket, lane), @width, number)
  proof if (old self).is_valid() {
    a_lane_change_keeps_it_valid(old self, self, hash, number, lane, 1)
  }
}

// Puts a number in the last `width` of the eight bytes at an offset.
inline fn store_number(edit bytes: [u8], at: Int, width: Width, number: Size) {
  proved require u64(number).bit_width() <= 8 * width
  claim top_of_word(bytes, at, width) == number
  claim every i in 0..bytes.size { at + 8 - width <= i < at + 8 or bytes[i] == (old bytes)[i] }

  word = with_top(bytes.load_le64(at), width, u64(number))
  bytes.store_le64(at, word)
}

inline fn with_top(word: u64, width: Width, top: u64) -> u64 {
  claim if top.bit_width() <= 8 * width { result >> (64 - 8 * width) == top }
  claim every i in 0..5 {
    i >= 8 - width or u8.wrap(result >> (8 * i)) == u8.wrap(word >> (8 * i))
  } by bits

  below = 64 - 8 * width
  (word & ((1 << below) - 1)) | (top <<% below)
}

// Removes a number that was added with this hash.
pub fn HashIndex.remove(edit self, hash: u64, number: Size) {
  spec was_there = (old self).is_valid() and (old self).count(hash, number) > 0

  claim if was_there { @is_valid() and @differs_by(old self, hash, number, -1) }

  bucket = @bucket_for(hash)
  found = @lane_of(hash, bucket, number)
  @size -= 1
  @entries = proof_only(without_first(@entries, Entry { hash, number }))
  if found is some(lane) {
    @bytes[bucket + lane] = 0
    proof if was_there {
      a_lane_change_keeps_it_valid(old self, self, hash, number, lane, -1)
    }

    return
  }

  if @bytes[bucket + lanes] < many { @bytes[bucket + lanes] -= 1 }
  spec twin = @left_out.first_where(entry => @looks_like(entry, hash, number))
  @left_out = proof_only(without_first(@left_out, twin else Entry { hash, number }))
  proof if was_there {
    an_entry_with_no_lane_was_left_out(old self, hash, number)
    counting_keeps_it_valid(old self, self, hash, number, -1)
  }
}

inline fn HashIndex.lane_of(self, hash: u64, bucket: Size, number: Size) -> Int? {
  proved require bucket == @bucket_of(hash)
  claim if result is some(lane) { @holds(lane, hash, number) }
  claim if result is none {
    every lane in 0..lanes { not @holds(lane, hash, number) }
  }

  var matches = @lanes_with(bucket, tag_of(hash))
  while matches != 0 {
    invariant every lane in 0..lanes { has_lane(matches, lane) or not @holds(lane, hash, number) }

    lane = matches.trailing_zeros()
    if @number_at(bucket, lane) == number { return lane }
    matches &= matches - 1
  }

  none
}

// Whether one number's count under one hash has changed by `change`, and no other has.
pub spec fn HashIndex.differs_by(
  self,
  before: HashIndex,
  hash: u64,
  number: Size,
  change: Int,
) -> Bool {
  every any_hash: u64 {
    every any_number: Size {
      @count(any_hash, any_number)
        == before.count(any_hash, any_number)
          + if any_hash == hash and any_number == number { change } else { 0 }
    }
  }
}

inline fn bucket_size(width: Width) -> Size { header_size * (1 + width) }

inline fn tag_of(hash: u64) -> u8 { max(1, u8.wrap(hash)) }

// Returns the offset of a hash's bucket.
inline fn HashIndex.bucket_for(self, hash: u64) -> Size {
  claim result == @bucket_of(hash)

  Int(hash.mul_high(u64(@bucket_count))) * bucket_size(@width)
}

// Returns a bit for each lane that has this tag.
inline fn HashIndex.lanes_with(self, bucket: Size, tag: u8) -> u16 {
  claim every lane in 0..16 {
    has_lane(result, lane) == (lane < lanes and @byte(bucket + lane) == tag)
  }

  tags = @bytes[bucket..bucket + header_size]
  masks.bitmask_x16(lane => tags[lane] == tag) & ((1 << lanes) - 1)
}

inline fn HashIndex.number_at(self, bucket: Size, lane: Int) -> Size {
  claim result == @number_in(bucket, lane)

  Int(@bytes.load_le64(@word_for(bucket, lane)) >> (64 - 8 * @width))
}

// Returns the offset of the eight bytes that end with a lane's number, so stay inside its bucket.
inline fn HashIndex.word_for(self, bucket: Size, lane: Int) -> Size {
  bucket + header_size + (lane + 1) * @width - 8
}
