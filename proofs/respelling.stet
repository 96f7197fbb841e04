// Why two paths that are respellings of each other have the same names.
//
// Nothing new is supposed about Unicode. `fast_compare` calls any respelled name the same, so
// `shortcuts_hold` already says that it has the same key. What's left is to show that a respelled
// path is made of respelled names.
part of spelling

// Whether two texts match from start to end, a byte or a character at a time.
pub spec fn respells(a: [u8], b: [u8]) -> Bool {
  opaque

  decreases a.size

  if a.is_empty() or b.is_empty() { return a.is_empty() and b.is_empty() }
  (a_size, b_size) = first_match(a, b) else return false
  respells(a[a_size..], b[b_size..])
}

spec fn first_match(a: [u8], b: [u8]) -> (Size, Size)? {
  opaque

  claim if result is some((a_size, b_size)) { 1 <= a_size <= a.size and 1 <= b_size <= b.size }

  if 0 < a.size <= 1 << 48 and 0 < b.size <= 1 << 48 { matching_sizes(a, b) } else { none }
}

// Whether the bytes at an offset are alike, or one of the texts ends before it.
spec fn agree_at(a: [u8], b: [u8], at: Int) -> Bool {
  if 0 <= at < min(a.size, b.size) { are_alike(a[at], b[at]) }
}

// Whether the bytes at an offset are alike, and so is the rest of any character that they start.
spec fn is_passable(a: [u8], b: [u8], at: Int) -> Bool {
  0 <= at < min(a.size, b.size)
    and agree_at(a, b, at)
    and (a[at] < 0xc0 or (agree_at(a, b, at + 1) and agree_at(a, b, at + 2)))
}

// Whether each byte up to `end` has its bit in each mask that it belongs in.
spec fn are_marked(x: [u8], y: [u8], differences: u64, leads: u64, end: Int) -> Bool {
  every at in 0..min(end, x.size) {
    (agree_at(x, y, at) or has_bit(differences, at)) and (x[at] < 0xc0 or has_bit(leads, at))
  }
}

spec fn has_no_slash_in(text: [u8], size: Int) -> Bool {
  1 <= size <= min(3, text.size) and every at in 0..size { text[at] != '/' }
}

proof fn a_passable_byte_matches(a: [u8], b: [u8]) {
  require a.size <= 1 << 48, b.size <= 1 << 48, is_passable(a, b, 0)
  claim first_match(a, b) == (1, 1)
}

proof fn passable_bytes_can_be_skipped(a: [u8], b: [u8], count: Size) {
  require a.size <= 1 << 48, b.size <= 1 << 48, count <= min(a.size, b.size)
  require every at in 0..count { is_passable(a, b, at) }
  decreases count
  claim respells(a, b) == respells(a[count..], b[count..])

  if count > 0 {
    passable_bytes_can_be_skipped(a, b, count - 1)
    a_passable_byte_matches(a[count - 1..], b[count - 1..])
  }
}

proof fn a_different_letter_is_final(a: [u8], b: [u8], same: Size) {
  require same < min(a.size, b.size), every at in 0..same { a[at] == b[at] }
  require a[same] < 0x80, b[same] < 0x80, not are_alike(a[same], b[same])
  decreases same
  claim not respells(a, b)

  if same > 0 {
    prove first_match(a, b) is none or first_match(a, b) == (1, 1)
    a_different_letter_is_final(a[1..], b[1..], same - 1)
  }
}

// A slash only matches a slash. The prover can find this by itself, but it's why paths split alike.
proof fn a_match_stays_in_its_name(a: [u8], b: [u8], a_size: Size, b_size: Size) {
  require first_match(a, b) == (a_size, b_size)
  claim if a[0] == '/' or b[0] == '/' {
    a[0] == b[0] and a_size == 1 and b_size == 1
  } else {
    not a[..a_size].has('/') and not b[..b_size].has('/')
  }
}

proof fn a_match_ignores_what_follows(a: [u8], b: [u8], a_end: Size, b_end: Size) {
  require a_end <= a.size, b_end <= b.size
  require first_match(a, b) is some((a_size, b_size)) and a_size <= a_end and b_size <= b_end
  claim first_match(a[..a_end], b[..b_end]) == first_match(a, b)
}

pub proof fn a_respelled_path_has_respelled_parts(a: [u8], b: [u8]) {
  require respells(a, b)
  decreases a.size
  claim a.is_empty() == b.is_empty() and a.has('/') == b.has('/')
  claim if a.find_last('/') is some(i) and b.find_last('/') is some(j) {
    respells(a[..i], b[..j]) and respells(a[i + 1..], b[j + 1..])
  }

  if first_match(a, b) is some((a_size, b_size)) {
    a_match_stays_in_its_name(a, b, a_size, b_size)
    a_respelled_path_has_respelled_parts(a[a_size..], b[b_size..])
    if a[a_size..].find_last('/') is some(i) and b[b_size..].find_last('/') is some(j) {
      a_match_ignores_what_follows(a, b, a_size + i, b_size + j)
    }
  }
}

pub proof fn a_respelled_name_has_the_same_key(a: Str, b: Str) {
  require shortcuts_hold(), a.size <= max_name_size, b.size <= max_name_size, respells(a, b)
  claim key(a) == key(b)

  prove fast_compare(a, b) returns _
}
