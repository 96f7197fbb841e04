// Recognizes two spellings of one name, or of one path, without working out any key.
//
// It reads both from the start, and lets them differ in the case of ASCII, and in characters that
// have the same folded form. That covers French. Rarer ways to be the same are left to the keys.
part of spelling

// This many bytes are compared at once.
const stride = 64

// The two differ only in how many bytes they need to fill a vector.
pub inline fn is_respelled_name(a: [u8], b: [u8]) -> Bool { is_respelled<16>(a, b) }
pub inline fn is_respelled_path(a: [u8], b: [u8]) -> Bool { is_respelled<32>(a, b) }

inline fn is_respelled<width>(a: [u8], b: [u8]) -> Bool {
  var i: Size = 0, j: Size = 0
  loop {
    run = alike_size<width>(a, b, i, j)
    i += run
    j += run
    if i == a.size or j == b.size { return i == a.size and j == b.size }
    (a_size, b_size) = matching_sizes(a[i..], b[j..]) else return false
    i += a_size
    j += b_size
  }
}

// Returns a number of bytes from `i` and `j` on that differ only in the case of ASCII. It stops
// before a character whose later bytes may differ.
inline fn alike_size<width>(a: [u8], b: [u8], i: Size, j: Size) -> Size {
  left = min(a.size - i, b.size - j)
  size = min(left, stride)

  // Near the end, a vector is filled with bytes that were already matched.
  back = max(0, width - size)
  if back > min(i, j) { return 0 }
  (x, y) = (a[i - back..i + size], b[j - back..j + size])
  var differences: u64 = 0, leads: u64 = 0
  for block in 0..stride / width {
    at = min(width * block, x.size - width)
    (p, q) = (x[at..][..width], y[at..][..width])
    differences |= mask_of<width>(lane => not are_alike(p[lane], q[lane])) << at
    leads |= mask_of<width>(lane => p[lane] >= 0xc0) << at
  }

  unsure = differences | (u64(left > stride) << 63)
  stops = unsure | (leads & ((unsure >> 1) | (unsure >> 2)))
  min((stops >> back).trailing_zeros(), size)
}

inline fn mask_of<width>(is_set: fn(Int) -> Bool) -> u64 {
  if width == 16 {
    masks.bitmask_x16(lane => is_set(lane))
  } else {
    masks.bitmask_x32(lane => is_set(lane))
  }
}

inline fn are_alike(x: u8, y: u8) -> Bool {
  (x ^ y) & (if (x | 0x20) -% 'a' < 26 { 0xdf } else { 0xff }) == 0
}

// Returns how many bytes at the start of each text match each other, or none if none do.
inline fn matching_sizes(a: [u8], b: [u8]) -> (Size, Size)? {
  require not a.is_empty(), not b.is_empty()

  respelled_sizes(a, b) else if are_alike(a[0], b[0]) { some((1, 1)) } else { none }
}

// If the texts start with different ways to write one character, returns the size of each.
inline fn respelled_sizes(a: [u8], b: [u8]) -> (Size, Size)? {
  require not a.is_empty(), not b.is_empty()

  if (a[0] ^ b[0]) >= 0x80 {
    is_a_wide = a[0] >= 0x80
    (wide, narrow) = if is_a_wide { (a, b) } else { (b, a) }
    form = try folded_form(wide)
    if not form.starts(narrow) { return none }
    return if is_a_wide { (wide_size(a[0]), form.size) } else { (form.size, wide_size(b[0])) }
  }

  if try folded_form(a) != try folded_form(b) { return none }
  size = wide_size(a[0])
  if a[0] == b[0] and a[1] == b[1] and a[size - 1] == b[size - 1] { return none }
  (size, wide_size(b[0]))
}

// Returns the folded form of the character that a text starts with, if it isn't ASCII.
inline fn folded_form(text: [u8]) -> Form? {
  require not text.is_empty()

  size = wide_size(text[0])
  if text[0] < 0xc0 or text.size < size or text[1] < 0x80 or text[size - 1] < 0x80 { return none }
  folded_forms[form_index(text[0], text[1], text[size - 1])]
}

inline fn Form.starts(self, text: [u8]) -> Bool {
  last = @size - 1
  text.size > last
    and are_alike(@bytes[0], text[0])
      & are_alike(@bytes[min(1, last)], text[min(1, last)])
      & are_alike(@bytes[last], text[last])
}
