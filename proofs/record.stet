// The format of a record, as claims read it, and the lemmas about it.
part of record

spec fn digit_in(bytes: [u8], at: Int) -> Int {
  claim 0 <= result < 128

  Int(bytes.get(at) else 0) % 128
}

// The size of the English or the French name, with its flag.
spec fn field_in(bytes: [u8], side: Int) -> Int {
  digit_in(bytes, 1 + 2 * side) + 128 * digit_in(bytes, 2 + 2 * side)
}

spec fn english_end(bytes: [u8]) -> Int { header_size + field_in(bytes, 0) % flag }
spec fn french_end(bytes: [u8]) -> Int { english_end(bytes) + field_in(bytes, 1) % flag }

spec fn node_end(bytes: [u8]) -> Int {
  french_end(bytes) + if field_in(bytes, 1) >= flag { number_size } else { 0 }
}

spec fn size_in(bytes: [u8]) -> Int { node_end(bytes) + number_size }

// The number that the first `count` digits at an offset spell.
spec fn number_in(bytes: [u8], at: Int, count: Int) -> Int {
  claim result >= 0

  if count <= 0 { return 0 }
  number_in(bytes, at, count - 1) + (digit_in(bytes, at + count - 1) << (7 * (count - 1)))
}

spec fn node_in(bytes: [u8]) -> Node {
  if field_in(bytes, 1) < flag { return :unwritten_file }
  number = min(number_in(bytes, french_end(bytes), number_size), 1 << 56)
  if field_in(bytes, 0) >= flag { :folder(number) } else { :file(number) }
}

spec fn starts_with_record(bytes: [u8]) -> Bool {
  size_in(bytes) <= bytes.size and (field_in(bytes, 0) < flag or field_in(bytes, 1) >= flag)
}

spec fn item_in(bytes: [u8]) -> Item {
  if not starts_with_record(bytes) {
    return Item { serial: 0, node: :unwritten_file, english: [], french: [] }
  }

  Item {
    serial: min(number_in(bytes, node_end(bytes), number_size), 1 << 56),
    node: node_in(bytes),
    english: bytes[header_size..english_end(bytes)],
    french: bytes[english_end(bytes)..french_end(bytes)],
  }
}

// What follows a record makes no difference to it.
proof fn same_bytes_are_the_same_record(a: [u8], b: [u8]) {
  require starts_with_record(a), size_in(a) <= b.size, every i in 0..size_in(a) { a[i] == b[i] }
  claim starts_with_record(b) and size_in(b) == size_in(a) and item_in(b) == item_in(a)
}

proof fn a_serial_ends_a_record(start: [u8], whole: [u8], serial: Serial) {
  require node_end(start) == start.size, field_in(start, 0) < flag or field_in(start, 1) >= flag
  require whole.size == start.size + number_size, whole[..start.size] == start
  require every i in 0..number_size { whole[start.size + i] == (serial >> (7 * i)) & 0x7f }

  claim starts_with_record(whole)
  claim item_in(whole) == Item {
    serial,
    node: node_in(start),
    english: start[header_size..english_end(start)],
    french: start[english_end(start)..french_end(start)],
  }

  prove field_in(whole, 0) == field_in(start, 0) and field_in(whole, 1) == field_in(start, 1)
  prove number_in(whole, start.size, number_size) == serial
}

spec fn from_offset(text: [u8], offset: Int) -> [u8] {
  if 0 <= offset <= text.size { text[offset..] } else { [] }
}

spec fn is_record_at(text: [u8], offset: Int) -> Bool {
  opaque
  0 <= offset <= text.size and starts_with_record(text[offset..])
}

spec fn end_of(text: [u8], offset: Int) -> Int {
  opaque

  claim result >= offset + header_size
  claim if is_record_at(text, offset) { 0 <= offset and result <= text.size }

  offset + size_in(from_offset(text, offset))
}

proof fn copying_keeps_a_record(before: Records, source: Size, after: Records, target: Size) {
  spec size = end_of(before.text, source) - source

  require is_record_at(before.text, source), target + size <= after.text.size
  require after.text[target..target + size] == before.text[source..source + size]

  claim is_record_at(after.text, target) and end_of(after.text, target) == target + size
  claim after.matches(target, before, source)

  same_bytes_are_the_same_record(before.text[source..], after.text[target..])
}

proof fn pushing_keeps_the_others(before: Records, after: Records) {
  spec end = before.text.size

  require before.is_valid(), is_record_at(after.text, end), after.text[..end] == before.text
  require after.offsets == before.offsets + [end]

  claim after.is_valid() and not before.has(end)
  claim every offset in before.offsets { after.matches(offset, before, offset) }

  prove every offset in before.offsets {
    is_record_at(after.text, offset)
      and end_of(after.text, offset) == end_of(before.text, offset)
      and after.matches(offset, before, offset)
  } by {
    copying_keeps_a_record(before, offset, after, offset)
  }
}

// The removed records cut the text into runs, and closing up moves each run as a whole.
spec fn start_of_run(text: [u8], removed: [Int], run: Int) -> Int {
  if 0 < run <= removed.size { end_of(text, removed[run - 1]) } else { 0 }
}

spec fn end_of_run(text: [u8], removed: [Int], run: Int) -> Int { removed.get(run) else text.size }

spec fn is_run_kept(text: [u8], removed: [Int], freed: [Int], kept: [u8], run: Int) -> Bool {
  (start, end) = (start_of_run(text, removed, run), end_of_run(text, removed, run))
  0 <= run < freed.size
    and 0 <= freed[run] <= start <= end <= text.size
    and end - freed[run] <= kept.size
    and kept[start - freed[run]..end - freed[run]] == text[start..end]
    and (run == removed.size
      or freed.get(run + 1) == freed[run] + start_of_run(text, removed, run + 1) - end)
}

spec fn Relocation.run_of(self, offset: Int) -> Int {
  @removed.partition_point(gap => gap < offset)
}

spec fn Relocation.survivors(self, offsets: [Size]) -> [Size] {
  offsets.filter(offset => not @removed.has(offset)).map(offset => @destination(offset))
}

spec fn Relocation.has_copied(self, before: Records, after: Records) -> Bool {
  opaque
  before.is_valid()
    and (every offset in @removed { before.has(offset) })
    and (every j in 0..@removed.size {
      every i in 0..j { @removed[i] <= @removed[j] }
    })
    and every run in 0..=@removed.size {
      is_run_kept(before.text, @removed, @freed, after.text, run)
    }
}

proof fn a_survivor_is_in_its_run(
  before: Records,
  after: Records,
  moves: Relocation,
  offset: Size,
) {
  spec run = moves.run_of(offset)
  spec target = moves.destination(offset)

  require moves.has_copied(before, after), before.has(offset), not moves.removed.has(offset)

  claim 0 <= run <= moves.removed.size and run < moves.freed.size
  claim start_of_run(before.text, moves.removed, run) <= offset
  claim end_of(before.text, offset) <= end_of_run(before.text, moves.removed, run)
  claim 0 <= target <= offset and target == offset - moves.freed[run]
  claim is_record_at(after.text, target) and after.matches(target, before, offset)
  claim end_of(after.text, target) - target == end_of(before.text, offset) - offset

  copying_keeps_a_record(before, offset, after, target)
}

proof fn runs_stay_in_order(before: Records, after: Records, moves: Relocation, i: Int, j: Int) {
  require moves.has_copied(before, after), 0 <= i < j <= moves.removed.size, j < moves.freed.size
  decreases j
  claim end_of_run(before.text, moves.removed, i) - moves.freed[i]
    <= start_of_run(before.text, moves.removed, j) - moves.freed[j]

  if i < j - 1 { runs_stay_in_order(before, after, moves, i, j - 1) }
}

proof fn survivors_stay_apart(
  before: Records,
  after: Records,
  moves: Relocation,
  a: Size,
  b: Size,
) {
  require moves.has_copied(before, after), a < b
  require before.has(a), before.has(b), not moves.removed.has(a), not moves.removed.has(b)
  claim end_of(after.text, moves.destination(a)) <= moves.destination(b)

  a_survivor_is_in_its_run(before, after, moves, a)
  prove end_of(before.text, a) <= b
  if moves.run_of(a) < moves.run_of(b) {
    runs_stay_in_order(before, after, moves, moves.run_of(a), moves.run_of(b))
  }
}

proof fn closing_up_keeps_the_others(before: Records, after: Records, moves: Relocation) {
  require moves.has_copied(before, after), after.offsets == moves.survivors(before.offsets)
  claim after.is_valid() and after.are_closed_up(before, moves.removed, moves)

  prove every a in before.offsets {
    if not moves.removed.has(a) {
      0 <= moves.destination(a) <= a
        and is_record_at(after.text, moves.destination(a))
        and after.matches(moves.destination(a), before, a)
    }
  } by {
    a_survivor_is_in_its_run(before, after, moves, a)
  }

  prove every a in before.offsets {
    every b in before.offsets {
      if a < b and not moves.removed.has(a) and not moves.removed.has(b) {
        end_of(after.text, moves.destination(a)) <= moves.destination(b)
      }
    }
  } by {
    survivors_stay_apart(before, after, moves, a, b)
  }
}
