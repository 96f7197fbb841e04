// Gives every spelling of a name one hash, without slowing down the usual spelling.
//
// A name's standard spelling is made from its key, by putting back the accents that Latin-1 has. A
// *simple* name differs from that only in case bits, so it can be hashed as it stands.
part of spelling

// For each accent and ASCII letter, the second byte of the two together in Latin-1, or else 0.
const accented_letters: List<[u8; 128]> = make_accented_letters()

// A longer name is hashed by way of its key.
const max_respelled_size = 128

// A name that's being respelled. It's kept in whole words, since a load that spans two recent
// stores has to wait until each earlier cache miss is over.
type Respelled { words: [u64; max_respelled_size / 8 + 2], size: Size }

// A name whose standard hash was worked out early, while the processor was waiting for memory.
pub type StandardName { pub readonly text: Str, pub readonly hash: u64 }
  claim @text.size <= max_name_size
  claim if shortcuts_hold() { @hash == key_hash(key(@text)) }

pub inline fn StandardName.new(text: Str) -> StandardName {
  require text.size <= max_name_size

  StandardName { text, hash: standard_hash(text) }
}

// Returns the hash of a name's standard spelling, which all names with the same key share.
pub inline fn standard_hash(name: Str) -> u64 {
  require name.size <= max_name_size
  claim if shortcuts_hold() { result == key_hash(key(name)) }

  fast_hash(name)
}

// Returns the standard hash of a name whose own hash is known, which is often the same.
pub inline fn standard_hash_of(name: HashedName) -> u64 {
  require name.text.size <= max_name_size
  claim if shortcuts_hold() { result == key_hash(key(name.text)) }

  if is_simple(name.text) { name.hash } else { standard_hash(name.text) }
}

inline fn fast_hash(name: Str) -> u64 {
  require name.size <= max_name_size
  tested claim result == hash_of_key(key_of(name))

  if is_simple(name) { hashing.of_name(name) } else { hash_unusual(name) }
}

// Whether a name has only printable ASCII, and Latin-1 letters other than æ and ß.
pub inline fn is_simple(bytes: [u8]) -> Bool {
  claim result == is_simple_before(bytes, bytes.size)

  if bytes.size < 16 { return bytes.all(byte => not is_unusual(byte)) }

  var found: u16 = 0
  last = bytes.size - 16
  for start in 0..bytes.size by 64 {
    for i in 0..4 {
      invariant (found == 0) == is_simple_before(bytes, start + 16 * i)

      found |= unusual_lanes(bytes, min(start + 16 * i, last))
    }
  }

  found == 0
}

// A quick guess that a name isn't simple, from its first 64 bytes. It only decides when work is
// done.
pub inline fn looks_unusual(name: [u8]) -> Bool {
  if name.size < 16 { return not is_simple(name) }

  // Flipping the low bit puts Latin-1's letters below the first byte of any other character.
  var highest = [u8(0); 16]
  for i in 0..4 {
    block = name[min(16 * i, name.size - 16)..][..16]
    for lane in 0..16 { highest[lane] = max(highest[lane], block[lane] ^ 1) }
  }

  masks.bitmask_x16(lane => highest[lane] >= latin_lead) != 0
}

// Returns a bit for each of the 16 bytes at an offset that's unusual.
inline fn unusual_lanes(bytes: [u8], at: Int) -> u16 {
  claim (result == 0) == every i in at..at + 16 { not is_unusual(bytes[i]) }

  block = bytes[at..][..16]
  masks.bitmask_x16(lane => is_unusual(block[lane]))
}

spec fn is_simple_before(bytes: [u8], end: Int) -> Bool {
  every i in 0..min(end, bytes.size) { not is_unusual(bytes[i]) }
}

// Æ, æ and ß are known by their second bytes.
inline fn is_unusual(byte: u8) -> Bool {
  (byte < ' ')
    | (byte == 0x7f)
    | (byte == latin_lead - 1)
    | (byte > latin_lead)
    | (byte | 0x20 == 0xa6)
    | (byte == 0x9f)
}

simd fn hash_unusual(name: Str) -> u64 {
  require name.size <= max_name_size

  hash_respelled(name) else with_key(name, key => hash_of_key(key))
}

// Returns none if the name is too long, or has a character that the tables can't respell.
inline fn hash_respelled(name: [u8]) -> u64? {
  if name.size > max_respelled_size { return none }
  var spelled = Respelled { words: [0; max_respelled_size / 8 + 2], size: 0 }, at: Size = 0
  while at < name.size {
    word = word_at(name, at)
    ascii_size = min((word & high_bits).trailing_zeros() / 8, name.size - at)
    spelled.add(word, ascii_size)
    at += ascii_size
    if word & high_bits == 0 { continue }

    size = wide_size(name[at])
    index = form_index(name[at], name[at + 1], name[at + size - 1])
    if standard_forms[index] is some(form) {
      spelled.add(form.bytes.load_le32(0), form.size)
    } else {
      second = try with_accent(try name.get(at - 1), index)
      spelled.size -= 1
      spelled.add(u64(latin_lead) | (u64(second) << 8), 2)
    }

    at += size
  }

  // The only word that's read across two is the last, so it takes the place of the second.
  last = max(0, spelled.size - 8)
  spelled.words[last.ceil_div(8)] = spelled.word_at(last)
  hashing.of_words(spelled.size, offset => spelled.words[(offset + 7) / 8])
}

// Returns the eight bytes at an offset, with zeros for any past the end.
inline fn word_at(bytes: [u8], at: Size) -> u64 {
  if bytes.size < 8 { return bytes[at..].load_le64_padded() }
  start = min(at, bytes.size - 8)
  bytes.load_le64(start) >> (8 * (at - start))
}

// Adds the first `count` bytes of a word. Its others stay there until the next are added.
inline fn Respelled.add(edit self, word: u64, count: Size) {
  (at, shift) = (@size / 8, 8 * (@size % 8))
  @words[at] = (@words[at] & ((1 << shift) - 1)) | (word <<% shift)
  @words[at + 1] = (word >> 1) >> (63 - shift)
  @size += count
}

inline fn Respelled.word_at(self, offset: Size) -> u64 {
  (at, shift) = (offset / 8, 8 * (offset % 8))
  (@words[at] >> shift) | ((@words[at + 1] <<% 1) <<% (63 - shift))
}

// Returns the second byte of the Latin-1 letter that an ASCII letter and an accent make.
inline fn with_accent(letter: u8, code: Int) -> u8? {
  accent = try accent_number(try Char.of(u32(code)))
  second = try accented_letters[accent].get(letter | 0x20)
  if second == 0 { none } else { second }
}

// Calls `use` with a name spelled with ' for ’ and oe for œ, which is all that most French needs.
// Returns none if that doesn't make it simple, or it's too long for the stack.
inline fn with_simple_spelling<R: Owned>(name: Str, use: fn([u8]) -> R) -> R? {
  var buffer = [u8(0); 128], size: Size = name.size
  if size > buffer.size { return none }
  buffer[..size].copy_from(name)
  while buffer[..size].find("’"[0]) is some(at) {
    if not buffer[at..].starts_with("’") { return none }
    buffer[at] = '\''
    buffer.copy_items(at + 3, at + 1, size - at - 3)
    size -= 2
  }

  while buffer[..size].find("œ"[0]) is some(at) {
    if not buffer[at..].starts_with("œ") and not buffer[at..].starts_with("Œ") { return none }
    buffer[at..at + 2].copy_from("oe")
  }

  if is_simple(buffer[..size]) { use(buffer[..size]) } else { none }
}

fn hash_of_key(key: [u8]) -> u64 {
  if not key.has(accents_follow[1]) { return hashing.of_name(key) }
  hashing.of_name(standard_spelling(key))
}

fn standard_spelling(key: [u8]) -> List<u8> {
  marker = key.find(accents_follow[1]) else return copy key
  letters = key[..marker - 1]
  var spelled = List<u8>(), copied = 0
  spelled.reserve(key.size)

  // The key ends with the first accent.
  for i in 1..=(key.size - marker) / 3 {
    position = Int(key.load_be16(key.size - 3 * i))
    if position == copied { continue }
    second = accented_letters[key[key.size - 3 * i + 2]].get(letters[position - 1]) else 0
    if second == 0 { continue }
    spelled.extend(letters[copied..position - 1])
    spelled.extend([latin_lead, second])
    copied = position
  }

  spelled.extend(letters[copied..])
  spelled
}

fn make_accented_letters() -> List<[u8; 128]> {
  var table = List.filled(Int(stroke) + 1, [u8(0); 128])
  for code in 0xe0..=0xff {
    if make_piece(code) is some(piece) and piece.accent is some(accent) {
      table[accent][piece.letters] = u8(code - 0x40)
    }
  }

  table
}
