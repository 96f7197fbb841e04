// The format of a record, as claims read it, and the lemmas about it.
part of record

spec fn digit_in(bytes: [u8], at: Int) -> Int {
  claim 0 <= result < 128

  Int(bytes.get(at) else 0) % 128
}

// The size of the English or the French name, with its flag.
spec fn field_in(bytes: [u8], side: Int) -> Int {
  digit_in(bytes, 1 + 2 * side) + 128 * digit_in(bytes, 2 + 2 * side)
}

spec fn english_end(bytes: [u8]) -> Int { header_size + field_in(bytes, 0) % flag }
spec fn french_end(bytes: [u8]) -> Int { english_end(bytes) + field_in(bytes, 1) % flag }

spec fn size_in(bytes: [u8]) -> Int {
  french_end(bytes) + if field_in(bytes, 1) >= flag { number_size } else { 0 }
}

// The number that the first `count` digits at an offset spell.
spec fn number_in(bytes: [u8], at: Int, count: Int) -> Int {
  claim result >= 0

  if count <= 0 { return 0 }
  number_in(bytes, at, count - 1) + (digit_in(bytes, at + count - 1) << (7 * (count - 1)))
}

spec fn node_in(bytes: [u8]) -> Node {
  if field_in(bytes, 1) < flag { return :unwritten_file }
  number = min(number_in(bytes, french_end(bytes), number_size), 1 << 56)
  if field_in(bytes, 0) >= flag { :folder(number) } else { :file(number) }
}

spec fn starts_with_record(bytes: [u8]) -> Bool {
  size_in(bytes) <= bytes.size and (field_in(bytes, 0) < flag or field_in(bytes, 1) >= flag)
}

spec fn item_in(bytes: [u8]) -> Item {
  if not starts_with_record(bytes) {
    return Item { node: :unwritten_file, english: [], french: [] }
  }

  Item {
    node: node_in(bytes),
    english: bytes[header_size..english_end(bytes)],
    french: bytes[english_end(bytes)..french_end(bytes)],
  }
}

// What follows a record makes no difference to it.
proof fn same_bytes_are_the_same_record(a: [u8], b: [u8]) {
  require starts_with_record(a), size_in(a) <= b.size, every i in 0..size_in(a) { a[i] == b[i] }
  claim starts_with_record(b) and size_in(b) == size_in(a) and item_in(b) == item_in(a)

  prove field_in(a, 0) == field_in(b, 0) and field_in(a, 1) == field_in(b, 1)

  if field_in(a, 1) >= flag {
    prove every count in 0..=number_size {
      number_in(a, french_end(a), count) == number_in(b, french_end(a), count)
    }
  }

  prove node_in(a) == node_in(b)
}
