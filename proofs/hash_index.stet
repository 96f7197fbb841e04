// Why a hash index's bytes agree with what was added to it and removed.
//
// A lane keeps only part of a hash, so entries with the same bucket, tag and number look alike. The
// proof counts those, and doesn't say which of them has which lane.
part of hash_index

spec fn has_lane(mask: u16, lane: Int) -> Bool { 0 <= lane < 16 and (mask >> lane) & 1 == 1 }

spec fn bucket_start(hash: u64, bucket_count: Size, width: Width) -> Int {
  opaque

  claim result >= 0

  Int(hash.mul_high(u64(bucket_count))) * (header_size * (1 + width))
}

spec fn HashIndex.bucket_of(self, hash: u64) -> Int { bucket_start(hash, @bucket_count, @width) }
spec fn HashIndex.byte(self, at: Int) -> u8 { @bytes.get(at) else 0 }

spec fn top_of_word(bytes: [u8], at: Int, width: Width) -> Size {
  opaque
  if at < 0 or at + 8 > bytes.size { return 0 }
  min(Int(bytes.load_le64(at) >> (64 - 8 * width)), 1 << 56)
}

spec fn HashIndex.number_in(self, bucket: Int, lane: Int) -> Size {
  top_of_word(@bytes, bucket + header_size + (lane + 1) * @width - 8, @width)
}

spec fn HashIndex.is_tagged(self, lane: Int, hash: u64) -> Bool {
  0 <= lane < lanes and @byte(@bucket_of(hash) + lane) == tag_of(hash)
}

spec fn HashIndex.holds(self, lane: Int, hash: u64, number: Size) -> Bool {
  @is_tagged(lane, hash) and @number_in(@bucket_of(hash), lane) == number
}

spec fn HashIndex.looks_like(self, entry: Entry, hash: u64, number: Size) -> Bool {
  @bucket_of(entry.hash) == @bucket_of(hash)
    and tag_of(entry.hash) == tag_of(hash)
    and entry.number == number
}

spec fn HashIndex.lookalikes(self, entries: [Entry], hash: u64, number: Size) -> Int {
  entries.count(entry => @looks_like(entry, hash, number))
}

spec fn HashIndex.in_bucket(self, entries: [Entry], hash: u64) -> Int {
  entries.count(entry => @bucket_of(entry.hash) == @bucket_of(hash))
}

spec fn HashIndex.lanes_holding(self, hash: u64, number: Size) -> Int {
  opaque

  claim result >= 0
  claim (result == 0) == every lane in 0..lanes { not @holds(lane, hash, number) }

  range_list(0, lanes).count(lane => @holds(lane, hash, number))
}

spec fn HashIndex.is_balanced(self, hash: u64, number: Size) -> Bool {
  opaque
  @lookalikes(@entries, hash, number)
    == @lanes_holding(hash, number) + @lookalikes(@left_out, hash, number)
}

spec fn HashIndex.is_counted(self, hash: u64) -> Bool {
  opaque
  count = @byte(@bucket_of(hash) + lanes)
  count == many or count == @in_bucket(@left_out, hash)
}

spec fn without_first(entries: [Entry], entry: Entry) -> [Entry] {
  if entries.find(entry) is some(at) { entries.without(at) } else { entries }
}

proof fn a_lane_holds_an_entry(index: HashIndex, hash: u64, lane: Int) {
  spec number = index.number_in(index.bucket_of(hash), lane)

  require index.is_valid(), index.is_tagged(lane, hash)

  claim any added: u64 { index.count(added, number) > 0 }

  prove index.is_balanced(hash, number) and index.holds(lane, hash, number)
  if index.entries.first_where(entry => index.looks_like(entry, hash, number)) is some(entry) {
    prove index.count(entry.hash, number) > 0
  }
}

proof fn an_entry_with_no_lane_was_left_out(index: HashIndex, hash: u64, number: Size) {
  require index.is_valid(), index.count(hash, number) > 0
  require every lane in 0..lanes { not index.holds(lane, hash, number) }
  claim any entry in index.left_out { index.looks_like(entry, hash, number) }

  prove index.is_balanced(hash, number) and index.entries.has(Entry { hash, number })
  prove index.lookalikes(index.entries, hash, number) > 0
}

proof fn an_entry_has_a_lane(index: HashIndex, hash: u64, number: Size) {
  require index.is_valid(),
    index.count(hash, number) > 0,
    index.byte(index.bucket_of(hash) + lanes) == 0
  claim any lane in 0..lanes { index.holds(lane, hash, number) }

  prove index.is_counted(hash) and index.in_bucket(index.left_out, hash) == 0

  if every lane in 0..lanes { not index.holds(lane, hash, number) } {
    an_entry_with_no_lane_was_left_out(index, hash, number)
  }
}

proof fn buckets_are_apart(index: HashIndex, a: u64, b: u64) {
  spec size = header_size * (1 + index.width)

  claim index.bucket_of(a) == index.bucket_of(b)
    or index.bucket_of(a) + size <= index.bucket_of(b)
    or index.bucket_of(b) + size <= index.bucket_of(a)
}

spec fn have_one_shape(a: HashIndex, b: HashIndex) -> Bool {
  a.bucket_count == b.bucket_count and a.width == b.width and a.bytes.size == b.bytes.size
}

// Whether only one lane's tag and number have changed. Lane 15 stands for the bucket's count.
spec fn differ_only_in(before: HashIndex, after: HashIndex, hash: u64, lane: Int) -> Bool {
  bucket = before.bucket_of(hash)
  start = bucket + header_size + lane * before.width
  have_one_shape(before, after) and 0 <= lane <= lanes and every i in 0..before.bytes.size {
    i == bucket + lane
      or (lane < lanes and start <= i < start + before.width)
      or after.bytes[i] == before.bytes[i]
  }
}

proof fn other_lanes_stay(
  before: HashIndex,
  after: HashIndex,
  hash: u64,
  lane: Int,
  other: u64,
  other_lane: Int,
) {
  spec bucket = before.bucket_of(other)

  require differ_only_in(before, after, hash, lane), 0 <= other_lane <= lanes
  require bucket != before.bucket_of(hash) or other_lane != lane

  claim after.byte(bucket + other_lane) == before.byte(bucket + other_lane)
  claim other_lane == lanes
    or after.number_in(bucket, other_lane) == before.number_in(bucket, other_lane)

  buckets_are_apart(before, hash, other)
  width = before.width
  if other_lane < lanes {
    prove lane >= other_lane or lane * width + width <= other_lane * width
  }
}

proof fn lanes_are_recounted(
  before: HashIndex,
  after: HashIndex,
  hash: u64,
  lane: Int,
  other: u64,
  number: Size,
) {
  require differ_only_in(before, after, hash, lane)
  claim after.lanes_holding(other, number) - before.lanes_holding(other, number)
    == if before.bucket_of(other) == before.bucket_of(hash) {
      Int(after.holds(lane, other, number)) - Int(before.holds(lane, other, number))
    } else {
      0
    }

  prove every i in 0..lanes {
    if before.bucket_of(other) != before.bucket_of(hash) or i != lane {
      after.holds(i, other, number) == before.holds(i, other, number)
    }
  } by {
    other_lanes_stay(before, after, hash, lane, other, i)
  }

  if lane < lanes and before.bucket_of(other) == before.bucket_of(hash) {
    count_differs_at(
      range_list(0, lanes),
      lane,
      i => after.holds(i, other, number),
      i => before.holds(i, other, number),
    )
  }
}

// Whether `after` is `before` with one more of an entry, or with `change` at -1, one fewer.
spec fn is_changed(before: [Entry], after: [Entry], entry: Entry, change: Int) -> Bool {
  if change == 1 {
    after == before + [entry]
  } else {
    change == -1 and before.has(entry) and after == without_first(before, entry)
  }
}

proof fn entries_are_recounted(
  before: HashIndex,
  after: HashIndex,
  old_list: [Entry],
  new_list: [Entry],
  entry: Entry,
  change: Int,
  hash: u64,
  number: Size,
) {
  require have_one_shape(before, after), is_changed(old_list, new_list, entry, change)
  claim after.lookalikes(new_list, hash, number)
    == before.lookalikes(old_list, hash, number)
      + if before.looks_like(entry, hash, number) { change } else { 0 }
  claim after.in_bucket(new_list, hash)
    == before.in_bucket(old_list, hash)
      + if before.bucket_of(entry.hash) == before.bucket_of(hash) { change } else { 0 }
}

proof fn a_lane_change_keeps_it_valid(
  before: HashIndex,
  after: HashIndex,
  hash: u64,
  number: Size,
  lane: Int,
  change: Int,
) {
  spec bucket = before.bucket_of(hash)

  require before.is_valid(),
    differ_only_in(before, after, hash, lane),
    after.left_out == before.left_out
  require is_changed(before.entries, after.entries, Entry { hash, number }, change)
  require change != 1 or (before.byte(bucket + lane) == 0 and after.holds(lane, hash, number))
  require change == 1 or (after.byte(bucket + lane) == 0 and before.holds(lane, hash, number))

  claim after.is_valid()

  prove every other: u64 { after.is_counted(other) }

  prove every other: u64 {
    every n: Size { after.is_balanced(other, n) }
  } by {
    prove before.is_balanced(other, n)
    lanes_are_recounted(before, after, hash, lane, other, n)
    entries_are_recounted(
      before,
      after,
      before.entries,
      after.entries,
      Entry { hash, number },
      change,
      other,
      n,
    )
  }
}

proof fn counting_keeps_it_valid(
  before: HashIndex,
  after: HashIndex,
  hash: u64,
  number: Size,
  change: Int,
) {
  spec at = before.bucket_of(hash) + lanes
  spec twin = if change == 1 {
    Entry { hash, number }
  } else {
    before.left_out.first_where(entry => before.looks_like(entry, hash, number))
      else Entry { hash, number }
  }

  require before.is_valid(), differ_only_in(before, after, hash, lanes)
  require is_changed(before.entries, after.entries, Entry { hash, number }, change)
  require is_changed(before.left_out, after.left_out, twin, change)
  require after.byte(at)
    == if before.byte(at) == many { Int(many) } else { before.byte(at) + change }

  claim after.is_valid()

  prove before.looks_like(twin, hash, number)
  prove every other: u64 { after.is_counted(other) } by {
    if before.bucket_of(other) != before.bucket_of(hash) {
      other_lanes_stay(before, after, hash, lanes, other, lanes)
    }
  }

  prove every other: u64 {
    every n: Size { after.is_balanced(other, n) }
  } by {
    prove before.is_balanced(other, n)
    lanes_are_recounted(before, after, hash, lanes, other, n)
    entries_are_recounted(
      before,
      after,
      before.entries,
      after.entries,
      Entry { hash, number },
      change,
      other,
      n,
    )
    entries_are_recounted(before, after, before.left_out, after.left_out, twin, change, other, n)
  }
}
