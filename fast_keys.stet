// Works out the same keys as `spelling.key_of`, without its passes and allocations.
//
// ASCII goes eight bytes at a time. The other characters of French, and the rest of Latin, come
// from a table that's filled in from the plain version at build time. Letters without a case or an
// accent are copied, and any other name takes the plain version.
part of spelling

// What one character adds to a key: up to four bytes of letters, and then perhaps an accent.
type Piece { letters: u32, size: u8, accent: u8? }

// The table covers every character up to the last accent, and then punctuation and currency signs.
const punctuation_start = 0x2000
const punctuation_end = 0x20d0
const pieces: List<Piece?> = make_pieces()

const each_byte: u64 = 0x0101_0101_0101_0101
const high_bits: u64 = 0x80 * each_byte

// Calls `use` with a name's key, which is on the stack unless the name is over 124 bytes.
pub inline fn with_key<R: Owned>(name: Str, use: fn([u8]) -> R) -> R {
  require name.size <= max_name_size

  var stack = [u8(0); 512], heap = List<u8>()
  room = room_for_key(name)
  if room > stack.size { heap.grow_to(room, 0) }
  edit buffer = if room > stack.size { heap[..] } else { stack[..] }
  size = write_key(name, edit buffer)
  use(buffer[..size])
}

// Returns a name's key, to be stored.
pub inline fn owned_key(name: Str) -> List<u8> {
  require name.size <= max_name_size
  claim if fast_keys_hold() { result == key(name) }

  fast_key(name)
}

fn fast_key(name: Str) -> List<u8> {
  require name.size <= max_name_size
  tested claim result == key_of(name)

  with_key(name, key => copy key)
}

// The extra bytes are for `accents_follow`, and for a store of eight bytes that's partly unused.
fn room_for_key(name: Str) -> Int { 4 * name.size + 16 }

// Writes a name's key at the start of `out`, and returns the key's size.
fn write_key(name: Str, edit out: [u8]) -> Size {
  require name.size <= max_name_size, out.size >= room_for_key(name)
  tested claim out[..result] == key_of(name)

  write_common_key(name, edit out) else {
    key = key_of(name)
    out[..key.size].copy_from(key)
    key.size
  }
}

// Returns none for a name that needs the plain version.
fn write_common_key(name: Str, edit out: [u8]) -> Size? {
  require name.size <= max_name_size, out.size >= room_for_key(name)

  // Accents are stacked down from the end of `out`, which leaves the last one first.
  var at = 0, size = 0, accents_start = out.size, last_accented = -1
  while at < name.size {
    word = name.bytes[at..].load_le64_padded()
    ascii_size = min(Int((word & high_bits).trailing_zeros()) / 8, name.size - at)
    out.store_le64(size, lower_each(word & ~high_bits))
    at += ascii_size
    size += ascii_size
    if ascii_size == 8 or at == name.size { continue }

    (c, char_size) = name.bytes.decode_char(at) else panic("a name is valid UTF-8")
    piece = try (piece_for(c) else own_piece(name, at))
    out.store_le32(size, piece.letters)
    at += char_size
    size += piece.size
    if piece.accent is some(accent) {
      // Two accents on one letter have to be put in Unicode's order.
      if size == last_accented { return none }
      last_accented = size
      accents_start -= 3
      out.store_be16(accents_start, u16(size))
      out[accents_start + 2] = accent
    }
  }

  accents_size = out.size - accents_start
  if accents_size == 0 { return size }
  out[size..size + 2].copy_from(accents_follow)
  out.copy_items(accents_start, size + 2, accents_size)
  size + 2 + accents_size
}

// Puts eight ASCII characters in lower case. Each sum sets a byte's high bit if it's past a letter.
fn lower_each(word: u64) -> u64 {
  claim if word & high_bits == 0 {
    every i in 0..8 {
      u8.wrap(result >> (8 * i)) == u8.wrap(word >> (8 * i)).lower_ascii()
    }
  } by bits

  from_a = word +% (0x80 - 'A') * each_byte
  past_z = word +% (0x7f - 'Z') * each_byte
  word | ((from_a & ~past_z & high_bits) >> 2)
}

fn piece_for(c: Char) -> Piece? {
  code = Int(c)
  if code <= last_accent { return pieces[code] }
  if not punctuation_start <= code < punctuation_end { return none }
  pieces[last_accent + 1 + code - punctuation_start]
}

// Returns the piece of a character that's its own letter, as most outside Latin are.
fn own_piece(name: Str, at: Int) -> Piece? {
  (c, size) = try name.bytes.decode_char(at)
  if base_letter_at(name, at).0 != Int(c) { return none }
  Piece { letters: u32.wrap(name.bytes[at..].load_le64_padded()), size: u8(size), accent: none }
}

fn make_pieces() -> List<Piece?> {
  var table = List<Piece?>()
  for code in 0..=last_accent { table.push(make_piece(code)) }
  for code in punctuation_start..punctuation_end { table.push(make_piece(code)) }
  table
}

fn make_piece(code: Int) -> Piece? {
  c = try Char.of(u32(code))
  var letters = "", accent: u8? = none
  for part in fold("{c}").chars {
    if accent is not none { return none }
    (letter, its_accent) = take_apart(part)
    if letter is some(given) { letters.push_char(given) }
    accent = its_accent
  }

  // The Greek iota subscript becomes a letter, but only after it's been sorted among the accents.
  if letters.size > 4 or (accent_number(c) is not none and not letters.is_empty()) { return none }
  Piece { letters: u32(letters.bytes.load_le64_padded()), size: u8(letters.size), accent }
}
