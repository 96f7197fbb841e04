// Decides which names are allowed, which are the same, and what order they're listed in.
//
// All three come from a name's key. Two names are the same if their keys are equal, and keys sort
// byte by byte. A key holds:
//
//   the name's letters, in lower case and without their accents
//   the bytes 00 FF, if it has any accents
//   3 bytes for each accent, from the last to the first: where it is in the letters, and which it is
//
// So accents only break ties, and do so in the order of a Canadian French dictionary: cote, côte,
// coté, côté. The stroke of ø, ł, đ, ħ or ŧ counts as an accent.
part character_forms, fast_keys, fast_order, respelling, standard_spelling
part proofs/respelling

import masks
import unicode
import ./hashing { HashedName }

// A record has 13 bits for a name's size, and a key has 16 for an accent's position.
pub const max_name_size = 4096

// The 00 sorts before any letter. No text contains FF, so none can pass for a list of accents.
const accents_follow: [u8; 2] = [0x00, 0xff]

const first_accent = 0x300
const last_accent = 0x36f

// The number of a stroke, which is after that of every accent. So "ø" is neither "o" nor an "o"
// with Unicode's slash over it.
const stroke: u8 = last_accent - first_accent + 1

// A name that's allowed on the volume.
pub type Name { pub readonly text: Str }
  // A slash would break a translated path, and an empty name would read as a missing translation.
  claim not @text.has('/') and not @text.is_empty() and @text.size <= max_name_size

pub spec fn is_allowed(text: [u8]) -> Bool {
  text.size <= max_name_size and is_utf8(text) and Name.of(text) is not none
}

pub simd fn Name.of(text: Str) -> Name? {
  claim if result is some(name) { name.text == text }

  if text.is_empty() or text.size > max_name_size or text.has('/') { return none }
  is_allowed = if is_simple(text) { is_allowed_simple(text) } else { is_allowed_unusual(text) }
  if is_allowed { Name { text } } else { none }
}

simd fn is_allowed_unusual(text: Str) -> Bool {
  require text.size <= max_name_size

  if with_simple_spelling(text, spelled => is_allowed_simple(spelled)) is some(answer) {
    return answer
  }

  if text.chars.any(c => c.is_unsafe_to_print()) { return false }

  // Testing the key means that an invisible character can't hide a blank name or a stray space.
  with_key(text, key => {
    (letters, _) = key.cut(accents_follow[0])
    has_visible_ends(letters) and not is_dots(key)
  })
}

// A simple name has spaces and dots just where its key does.
inline fn is_allowed_simple(name: [u8]) -> Bool { has_visible_ends(name) and not is_dots(name) }

inline fn has_visible_ends(letters: [u8]) -> Bool {
  not letters.is_empty() and not letters[0].is_space() and not letters[letters.size - 1].is_space()
}

inline fn is_dots(key: [u8]) -> Bool { key == ".".bytes or key == "..".bytes }

// A name's key, for claims. It has a value even if `key_of` were to panic, because slots hold keys
// as proof-only values, and a program that adds the package doesn't suppose that `key_of` returns.
pub spec fn key(name: [u8]) -> [u8] {
  opaque
  if name.size <= max_name_size and is_utf8(name) and key_of(name) returns bytes { return bytes }
  []
}

// What most of the package's proofs suppose: the three fast functions that stand in for keys
// keep their tested claims. That depends on Unicode's tables, which a proof can't see into.
pub spec fn shortcuts_hold() -> Bool {
  opaque
  every a: Str {
    if a.size <= max_name_size {
      (if fast_initial(a) returns byte { byte == first_byte(key(a)) })
        and (if fast_hash(a) returns hash { hash == key_hash(key(a)) })
        and every b: Str {
          if b.size <= max_name_size and fast_compare(a, b) returns sign {
            sign == order(key(a), key(b))
          }
        }
    }
  }
}

// What the proofs about old paths suppose as well: `fast_key` keeps its tested claim.
pub spec fn fast_keys_hold() -> Bool {
  opaque
  every name: Str {
    if name.size <= max_name_size and fast_key(name) returns bytes { bytes == key(name) }
  }
}

pub spec fn first_byte(bytes: [u8]) -> u8 { bytes.first() else 0 }

pub spec fn order(a: [u8], b: [u8]) -> Int {
  if a == b { 0 } else if a.less(b) { -1 } else { 1 }
}

pub spec fn key_hash(bytes: [u8]) -> u64 {
  opaque
  if bytes.size <= 1 << 48 { hash_of_key(bytes) } else { 0 }
}

// This is the plain version, which defines a key. `with_key` is faster.
pub fn key_of(name: Str) -> List<u8> {
  require name.size <= max_name_size

  var letters = "", accents = List<(u16, u8)>()
  for c in fold(name).chars {
    (letter, accent) = take_apart(c)
    if letter is some(given) { letters.push_char(given) }
    if accent is some(given) { accents.push((u16(letters.size), given)) }
  }

  var key = letters.into_bytes()
  if not accents.is_empty() { key.extend(accents_follow) }
  for (position, accent) in reverse accents {
    key.put_be16(position)
    key.push(accent)
  }

  key
}

// Removes the differences that a reader wouldn't notice, or that depend on the keyboard. Each
// accent ends up as a character of its own, after its letter.
fn fold(name: Str) -> Text {
  var visible = ""
  for c in name.chars {
    if not unicode.is_default_ignorable(c) { visible.push_char(c) }
  }

  var folded = ""
  for c in unicode.nfd(unicode.fold_full(unicode.nfd(visible))).chars {
    match c {
      'œ' => folded.add("oe")
      'æ' => folded.add("ae")
      '‘' | '’' | '\u{2bc}' => folded.push('\'')  // The last is the modifier apostrophe.
      '“' | '”' => folded.push('"')
      '\u{2010}' | '\u{2011}' => folded.push('-')  // The hyphen, and the non-breaking one.
      '\u{2800}' => folded.push(' ')               // The blank Braille cell.
      else => folded.push_char(if Int(c) >= 0x80 and c.is_space() { ' ' } else { c })
    }
  }

  folded
}

// Returns the letter and the accent that a folded character adds to a key. Unicode doesn't take a
// stroke off its letter, so only those letters have both.
fn take_apart(c: Char) -> (Char?, u8?) {
  match c {
    'ø' => ('o', stroke)
    'ł' => ('l', stroke)
    'đ' => ('d', stroke)
    'ħ' => ('h', stroke)
    'ŧ' => ('t', stroke)
    else => if accent_number(c) is some(accent) { (none, accent) } else { (c, none) }
  }
}

// Accents sort by these numbers. They follow Unicode's codes, except that a dictionary has the
// acute accent before the grave.
fn accent_number(c: Char) -> u8? {
  if not first_accent <= Int(c) <= last_accent { return none }
  match c {
    '\u{301}' => 0
    '\u{300}' => 1
    else => u8(Int(c) - first_accent)
  }
}
