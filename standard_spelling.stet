// Gives every spelling of a name one hash, without slowing down the usual spelling.
//
// A name's standard spelling is made from its key, by putting back the accents that Latin-1 has. A
// *simple* name differs from that only in case bits, so it can be hashed as it stands.
part of spelling

// For each accent and ASCII letter, the second byte of the two together in Latin-1, or else 0.
const accented_letters: List<[u8; 128]> = make_accented_letters()

// Returns the hash of a name's standard spelling, which all names with the same key share.
pub inline fn standard_hash(name: Str) -> u64 {
  require name.size <= max_name_size
  claim if shortcuts_hold() { result == key_hash(key(name)) }

  fast_hash(name)
}

// Returns the standard hash of a name whose own hash is known, which is often the same.
pub inline fn standard_hash_of(name: HashedName) -> u64 {
  require name.text.size <= max_name_size
  claim if shortcuts_hold() { result == key_hash(key(name.text)) }

  if is_simple(name.text) { name.hash } else { standard_hash(name.text) }
}

inline fn fast_hash(name: Str) -> u64 {
  require name.size <= max_name_size
  tested claim result == hash_of_key(key_of(name))

  if is_simple(name) { hashing.of_name(name) } else { hash_unusual(name) }
}

// Whether a name has only printable ASCII, and Latin-1 letters other than æ and ß.
pub inline fn is_simple(bytes: [u8]) -> Bool {
  claim result == is_simple_before(bytes, bytes.size)

  if bytes.size < 16 { return bytes.all(byte => not is_unusual(byte)) }

  var found: u16 = 0
  last = bytes.size - 16
  for start in 0..bytes.size by 64 {
    for i in 0..4 {
      invariant (found == 0) == is_simple_before(bytes, start + 16 * i)

      found |= unusual_lanes(bytes, min(start + 16 * i, last))
    }
  }

  found == 0
}

// Returns a bit for each of the 16 bytes at an offset that's unusual.
inline fn unusual_lanes(bytes: [u8], at: Int) -> u16 {
  claim (result == 0) == every i in at..at + 16 { not is_unusual(bytes[i]) }

  block = bytes[at..][..16]
  masks.bitmask_x16(lane => is_unusual(block[lane]))
}

spec fn is_simple_before(bytes: [u8], end: Int) -> Bool {
  every i in 0..min(end, bytes.size) { not is_unusual(bytes[i]) }
}

// Æ, æ and ß are known by their second bytes.
inline fn is_unusual(byte: u8) -> Bool {
  (byte < ' ')
    | (byte == 0x7f)
    | (byte == latin_lead - 1)
    | (byte > latin_lead)
    | (byte | 0x20 == 0xa6)
    | (byte == 0x9f)
}

simd fn hash_unusual(name: Str) -> u64 {
  require name.size <= max_name_size

  with_simple_spelling(name, spelled => hashing.of_name(spelled))
    else with_key(name, key => hash_of_key(key))
}

// Calls `use` with a name spelled with ' for ’ and oe for œ, which is all that most French needs.
// Returns none if that doesn't make it simple, or it's too long for the stack.
inline fn with_simple_spelling<R: Owned>(name: Str, use: fn([u8]) -> R) -> R? {
  var buffer = [u8(0); 128], size: Size = name.size
  if size > buffer.size { return none }
  buffer[..size].copy_from(name)
  while buffer[..size].find("’"[0]) is some(at) {
    if not buffer[at..].starts_with("’") { return none }
    buffer[at] = '\''
    buffer.copy_items(at + 3, at + 1, size - at - 3)
    size -= 2
  }

  while buffer[..size].find("œ"[0]) is some(at) {
    if not buffer[at..].starts_with("œ") and not buffer[at..].starts_with("Œ") { return none }
    buffer[at..at + 2].copy_from("oe")
  }

  if is_simple(buffer[..size]) { use(buffer[..size]) } else { none }
}

fn hash_of_key(key: [u8]) -> u64 {
  marker = key.find(accents_follow[1]) else return hashing.of_name(key)
  letters = key[..marker - 1]
  var spelled = List<u8>(), copied = 0
  spelled.reserve(key.size)

  // The key ends with the first accent.
  for i in 1..=(key.size - marker) / 3 {
    position = Int(key.load_be16(key.size - 3 * i))
    if position == copied { continue }
    second = accented_letters[key[key.size - 3 * i + 2]].get(letters[position - 1]) else 0
    if second == 0 { continue }
    spelled.extend(letters[copied..position - 1])
    spelled.extend([latin_lead, second])
    copied = position
  }

  spelled.extend(letters[copied..])
  hashing.of_name(spelled)
}

fn make_accented_letters() -> List<[u8; 128]> {
  var table = List.filled(last_accent - first_accent + 1, [u8(0); 128])
  for code in 0xe0..=0xff {
    if make_piece(code) is some(piece) and piece.accent is some(accent) {
      table[accent][piece.letters] = u8(code - 0x40)
    }
  }

  table
}
