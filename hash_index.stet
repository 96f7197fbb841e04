// A hash table of numbers, such as offsets, that finds one by reading a single bucket.
//
// It's only a shortcut. A number that doesn't fit in its bucket is left out and counted, and a
// search there then says that it isn't sure. So colliding hashes can't make it slow.
//
// A bucket has 15 tags of one byte, where 0 is a free lane, then the count, and then 15 numbers.
// They take three bytes each, which makes it one cache line, or more bytes if they need them.
import masks

const lanes = 15
const header_size = 16

// Up to this average, about one number in a hundred is left out.
const max_per_bucket = 10

// A count that gets this high stays there, since it's no longer exact.
const many: u8 = 255

type Width = Int where 3 <= it <= 8

pub type HashIndex { bytes: List<u8>, bucket_count: Size, width: Width, pub readonly size: Size }

pub type Search = found(Size) | absent | unsure

// Makes an index with room for `capacity` numbers, none of which is over `largest`.
pub fn HashIndex.new(capacity: Size, largest: Size) -> HashIndex {
  bucket_count = capacity / max_per_bucket + 1
  width = max(3, u64(largest).bit_width().ceil_div(8))
  bytes = List.filled(bucket_count * bucket_size(width), u8(0))
  HashIndex { bytes, bucket_count, width, size: 0 }
}

pub fn HashIndex.has_room_for(self, number: Size) -> Bool {
  @size < @bucket_count * max_per_bucket and u64(number).bit_width() <= 8 * @width
}

pub inline fn HashIndex.prefetch(self, hash: u64) { @bytes.prefetch(@bucket_for(hash)) }

// Returns a number that was added with this hash, and that `is_wanted` accepts.
pub inline fn HashIndex.find(self, hash: u64, is_wanted: fn(Size) -> Bool) -> Search {
  bucket = @bucket_for(hash)
  var matches = @lanes_with(bucket, tag_of(hash))
  while matches != 0 {
    number = @number_at(bucket, matches.trailing_zeros())
    if is_wanted(number) { return :found(number) }
    matches &= matches - 1
  }

  if @bytes[bucket + lanes] == 0 { :absent } else { :unsure }
}

pub inline fn HashIndex.add(edit self, hash: u64, number: Size) {
  require u64(number).bit_width() <= 8 * @width

  bucket = @bucket_for(hash)
  free = @lanes_with(bucket, 0)
  @size += 1
  if free == 0 {
    if @bytes[bucket + lanes] < many { @bytes[bucket + lanes] += 1 }
    return
  }

  lane = free.trailing_zeros()
  @bytes[bucket + lane] = tag_of(hash)
  at = @word_for(bucket, lane)
  below = 64 - 8 * @width
  @bytes.store_le64(at, (@bytes.load_le64(at) & ((1 << below) - 1)) | (u64(number) <<% below))
}

// Removes a number that was added with this hash.
pub fn HashIndex.remove(edit self, hash: u64, number: Size) {
  bucket = @bucket_for(hash)
  @size -= 1
  var matches = @lanes_with(bucket, tag_of(hash))
  while matches != 0 {
    lane = matches.trailing_zeros()
    if @number_at(bucket, lane) == number {
      @bytes[bucket + lane] = 0
      return
    }

    matches &= matches - 1
  }

  if @bytes[bucket + lanes] < many { @bytes[bucket + lanes] -= 1 }
}

inline fn bucket_size(width: Width) -> Size { header_size * (1 + width) }

inline fn tag_of(hash: u64) -> u8 { max(1, u8.wrap(hash)) }

// Returns the offset of a hash's bucket.
inline fn HashIndex.bucket_for(self, hash: u64) -> Size {
  Int(hash.mul_high(u64(@bucket_count))) * bucket_size(@width)
}

// Returns a bit for each lane that has this tag.
inline fn HashIndex.lanes_with(self, bucket: Size, tag: u8) -> u16 {
  tags = @bytes[bucket..bucket + header_size]
  masks.bitmask_x16(lane => tags[lane] == tag) & ((1 << lanes) - 1)
}

inline fn HashIndex.number_at(self, bucket: Size, lane: Int) -> Size {
  Int(@bytes.load_le64(@word_for(bucket, lane)) >> (64 - 8 * @width))
}

// Returns the offset of the eight bytes that end with a lane's number, so stay inside its bucket.
inline fn HashIndex.word_for(self, bucket: Size, lane: Int) -> Size {
  bucket + header_size + (lane + 1) * @width - 8
}
