// Puts two names in the order of their keys, nearly always without working the keys out.
//
// A key starts with its name's letters, so the first letter that differs settles the order. Only
// names that tie in their letters, or reach an unusual character first, need their whole keys.
part of spelling

// The code of the one letter that a character adds to a key, or 0 if it isn't so simple. The table
// covers the alphabets and syllabaries, and ends where the ideographs start. Those are their own
// letters. UTF-8 sorts as these codes do.
const first_ideograph = 0x3400
const last_ideograph = 0x9fff
const base_letters: List<u16> = List.filled_by(first_ideograph, code => make_base_letter(code))

// The first byte of U+00C0 to U+00FF, which are the accented letters of Latin-1.
const latin_lead = 0xc3

// Returns -1 if `a` comes first, 1 if `b` does, and 0 if they're the same name.
pub inline fn compare(a: Str, b: Str) -> Int {
  require a.size <= max_name_size, b.size <= max_name_size
  claim if shortcuts_hold() { result == order(key(a), key(b)) }

  fast_compare(a, b)
}

inline fn fast_compare(a: Str, b: Str) -> Int {
  require a.size <= max_name_size, b.size <= max_name_size
  tested claim result == order_of(key_of(a), key_of(b))
  claim if respells(a, b) { result == 0 }

  // Where names differ at all, it's usually at a plain letter.
  same = common_size(a.bytes, b.bytes)
  if same < a.size and same < b.size and (a[same] | b[same]) < 0x80 {
    (x, y) = (a[same].lower_ascii(), b[same].lower_ascii())
    if x != y and x != 0 and y != 0 {
      proof a_different_letter_is_final(a, b, same)
      return 2 * Int(x > y) - 1
    }
  }

  if is_respelled_name(a, b) { 0 } else { compare_from(a, b, same) }
}

// Whether two names are the same. It's quicker than `compare` when they are.
pub inline fn are_same(a: Str, b: Str) -> Bool {
  require a.size <= max_name_size, b.size <= max_name_size
  claim if shortcuts_hold() { result == (key(a) == key(b)) }

  is_respelled_name(a, b) or fast_compare(a, b) == 0
}

// Returns the first byte of a name's key, or 0 if that's empty.
pub inline fn initial(name: Str) -> u8 {
  require name.size <= max_name_size
  claim if shortcuts_hold() { result == first_byte(key(name)) }

  fast_initial(name)
}

inline fn fast_initial(name: Str) -> u8 {
  require name.size <= max_name_size
  tested claim result == (key_of(name).first() else 0)

  (letter, _) = base_letter_at(name, 0)
  if 0 < letter < 0x80 { u8(letter) } else { initial_by_key(name) }
}

fn initial_by_key(name: Str) -> u8 {
  require name.size <= max_name_size

  with_key(name, key => key.first() else 0)
}

inline fn common_size(a: [u8], b: [u8]) -> Size {
  claim result <= min(a.size, b.size) and every i in 0..result { a[i] == b[i] }
  claim result == min(a.size, b.size) or a[result] != b[result]
  claim never panics
  claim terminates

  limit = min(a.size, b.size)
  var at: Size = 0
  while at + 8 <= limit {
    if a.load_le64(at) != b.load_le64(at) { return at + common_in_word(a, b, at) }
    at += 8
  }

  while at < limit and a[at] == b[at] { at += 1 }
  at
}

// Returns how many bytes are the same, at the start of two words that differ.
inline fn common_in_word(a: [u8], b: [u8], at: Size) -> Size {
  claim if a.load_le64(at) != b.load_le64(at) {
    result < 8 and a[at + result] != b[at + result] and every i in at..at + result { a[i] == b[i] }
  }

  (x, y) = (a.load_le64(at), b.load_le64(at))
  count = (x ^ y).trailing_zeros() / 8

  prove every i in 0..8 {
    i > count or (u8.wrap(x >> (8 * i)) == u8.wrap(y >> (8 * i))) == (i < count)
  } by bits

  count
}

// The names' first `same` bytes are equal.
fn compare_from(a: Str, b: Str, same: Size) -> Int {
  require a.size <= max_name_size, b.size <= max_name_size

  if same == a.size and same == b.size { return 0 }
  var i = same
  while not a.is_boundary(i) { i -= 1 }
  var j = i
  while i < a.size or j < b.size {
    (x, x_size) = base_letter_at(a, i)
    (y, y_size) = base_letter_at(b, j)
    if x == 0 or y == 0 { break }
    if x != y { return 2 * Int(x > y) - 1 }
    i += x_size
    j += y_size
  }

  with_key(a, a_key => with_key(b, b_key => order_of(a_key, b_key)))
}

// Returns a character's base letter and its size. The end of the name is -1, which sorts first.
inline fn base_letter_at(name: Str, at: Int) -> (Int, Int) {
  byte = name.get(at) else return (-1, 0)
  if byte < 0x80 { return (base_letters[byte], 1) }
  if byte == latin_lead { return (base_letters[name[at + 1] | 0x40], 2) }
  (c, size) = name.bytes.decode_char(at) else panic("a name is valid UTF-8")
  if Int(c) < first_ideograph { return (base_letters[Int(c)], size) }
  (if Int(c) <= last_ideograph { Int(c) } else { 0 }, size)
}

fn order_of(a: [u8], b: [u8]) -> Int {
  if a == b { 0 } else if a.less(b) { -1 } else { 1 }
}

fn make_base_letter(code: Int) -> u16 {
  c = Char.of(u32(code)) else return 0
  parts = fold("{c}").char_list()
  letter = take_apart(parts.first() else return 0).0 else return 0
  if not parts[1..].all(accent => accent_number(accent) is not none) or is_mark(c) { return 0 }
  u16.of(Int(letter)) else 0
}

// Whether a character is an accent, or anything else that Unicode would sort among accents. It puts
// all of those before the iota subscript.
fn is_mark(c: Char) -> Bool {
  accent_number(c) is not none or not unicode.nfd("\u{345}{c}").starts_with("\u{345}")
}
