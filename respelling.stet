// Recognizes two spellings of one name, or of one path, without working out any key.
//
// It reads both from the start, and lets them differ in the case of ASCII, and in characters that
// have the same folded form. That covers French. Rarer ways to be the same are left to the keys.
part of spelling

// This many bytes are compared at once.
const stride = 64

// The two differ only in how many bytes they need to fill a vector.
pub inline fn is_respelled_name(a: [u8], b: [u8]) -> Bool { is_respelled<16>(a, b) }
pub inline fn is_respelled_path(a: [u8], b: [u8]) -> Bool { is_respelled<32>(a, b) }

inline fn is_respelled<width>(a: [u8], b: [u8]) -> Bool {
  claim result == respells(a, b)
  claim never panics
  claim terminates

  var i: Size = 0, j: Size = 0
  loop {
    invariant i <= a.size and j <= b.size and respells(a, b) == respells(a[i..], b[j..])
    decreases a.size - i

    run = alike_size<width>(a, b, i, j)
    proof passable_bytes_can_be_skipped(a[i..], b[j..], run)
    i += run
    j += run
    if i == a.size or j == b.size { return i == a.size and j == b.size }
    (a_size, b_size) = matching_sizes(a[i..], b[j..]) else return false
    i += a_size
    j += b_size
  }
}

// Returns a number of bytes from `i` and `j` on that differ only in the case of ASCII. It stops
// before a character whose later bytes may differ.
inline fn alike_size<width>(a: [u8], b: [u8], i: Size, j: Size) -> Size {
  proved require i <= a.size and j <= b.size
  claim result <= min(a.size - i, b.size - j)
  claim every at in 0..result { is_passable(a[i..], b[j..], at) }
  claim never panics

  left = min(a.size - i, b.size - j)
  size = min(left, stride)

  // Near the end, a vector is filled with bytes that were already matched.
  back = max(0, width - size)
  if back > min(i, j) { return 0 }
  (x, y) = (a[i - back..i + size], b[j - back..j + size])
  (differences, leads) = compare_stride<width>(x, y)
  min(first_stop(differences, leads, back, is_cut_short: left > stride), size)
}

// Returns a bit for each byte of `x` that isn't like `y`'s, and one for each that starts a
// character of several bytes. The last block overlaps the one before it.
inline fn compare_stride<width>(x: [u8], y: [u8]) -> (u64, u64) {
  proved require width <= x.size <= stride and y.size == x.size
  claim are_marked(x, y, result.0, result.1, x.size)
  claim never panics

  var differences: u64 = 0, leads: u64 = 0
  for block in 0..stride / width {
    invariant are_marked(x, y, differences, leads, min(width * block, x.size))

    at = min(width * block, x.size - width)
    masks_here = compare_block<width>(x[at..][..width], y[at..][..width])
    differences = with_bits(differences, masks_here.0, at)
    leads = with_bits(leads, masks_here.1, at)
  }

  (differences, leads)
}

inline fn compare_block<width>(x: [u8], y: [u8]) -> (u64, u64) {
  proved require x.size == width and y.size == width
  claim are_marked(x, y, result.0, result.1, width)
  claim never panics

  if width == 16 {
    (masks.bitmask_x16(k => not are_alike(x[k], y[k])), masks.bitmask_x16(k => x[k] >= 0xc0))
  } else {
    (masks.bitmask_x32(k => not are_alike(x[k], y[k])), masks.bitmask_x32(k => x[k] >= 0xc0))
  }
}

inline fn with_bits(mask: u64, bits: u64, at: Int) -> u64 {
  proved require 0 <= at < 64
  claim every k in 0..64 {
    has_bit(result, k) == (has_bit(mask, k) or has_bit(bits, k - at))
  } by bits

  mask | (bits <<% at)
}

// Counts the bytes from `start` to the first difference, or to a lead just before it. If the texts
// go on past the stride, its last byte counts as one.
inline fn first_stop(differences: u64, leads: u64, start: Int, is_cut_short: Bool) -> Size {
  proved require 0 <= start < 64
  claim every k in 0..64 {
    if start <= k < start + result {
      not has_bit(differences, k)
        and if has_bit(leads, k) {
          not has_bit(differences, k + 1)
            and not has_bit(differences, k + 2)
            and not (is_cut_short and k >= 62)
        }
    }
  } by bits

  unsure = differences | (u64(is_cut_short) << 63)
  stops = unsure | (leads & ((unsure >> 1) | (unsure >> 2)))
  (stops >> start).trailing_zeros()
}

inline fn are_alike(x: u8, y: u8) -> Bool {
  claim result == (x.lower_ascii() == y.lower_ascii())

  (x ^ y) & (if (x | 0x20) -% 'a' < 26 { 0xdf } else { 0xff }) == 0
}

// Returns how many bytes at the start of each text match each other, or none if none do.
inline fn matching_sizes(a: [u8], b: [u8]) -> (Size, Size)? {
  require not a.is_empty(), not b.is_empty()
  claim never panics

  respelled_sizes(a, b) else if are_alike(a[0], b[0]) { some((1, 1)) } else { none }
}

// If the texts start with different ways to write one character, returns the size of each.
inline fn respelled_sizes(a: [u8], b: [u8]) -> (Size, Size)? {
  require not a.is_empty(), not b.is_empty()
  claim result is none or not is_passable(a, b, 0)
  claim if result is some((a_size, b_size)) {
    has_no_slash_in(a, a_size) and has_no_slash_in(b, b_size)
  }

  is_a_wide = a[0] >= 0x80
  if is_a_wide != (b[0] >= 0x80) {
    (wide, narrow) = if is_a_wide { (a, b) } else { (b, a) }
    form = try folded_form(wide)
    if not form.starts(narrow) { return none }
    return if is_a_wide { (wide_size(a[0]), form.size) } else { (form.size, wide_size(b[0])) }
  }

  if try folded_form(a) != try folded_form(b) { return none }
  size = wide_size(a[0])
  if a[0] == b[0] and a[1] == b[1] and a[size - 1] == b[size - 1] { return none }
  (size, wide_size(b[0]))
}

// Returns the folded form of the character that a text starts with, if it isn't ASCII.
inline fn folded_form(text: [u8]) -> Form? {
  require not text.is_empty()
  claim result is none or (text[0] >= 0xc0 and has_no_slash_in(text, wide_size(text[0])))

  size = wide_size(text[0])
  if text[0] < 0xc0 or text.size < size or text[1] < 0x80 or text[size - 1] < 0x80 { return none }
  folded_forms[form_index(text[0], text[1], text[size - 1])]
}

inline fn Form.starts(self, text: [u8]) -> Bool {
  claim if result { has_no_slash_in(text, @size) }

  last = @size - 1
  text.size > last
    and are_alike(@bytes[0], text[0])
      & are_alike(@bytes[min(1, last)], text[min(1, last)])
      & are_alike(@bytes[last], text[last])
}
