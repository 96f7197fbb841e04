// Tables of other ways to write a character, which let the fast code respell a name in one pass.
//
// They cover the same characters as `pieces`, and are also filled in from the plain version.
part of spelling

// One to three bytes that can stand for a character, and then zeros.
type Form { bytes: [u8; 4], size: u8 } where 1 <= size <= 3 and not bytes.has('/')

// These are never longer than their characters.
const standard_forms: List<Form?> = make_forms(c => standard_form(c))

// These are in lower case, with any accent apart from its letter.
const folded_forms: List<Form?> = make_forms(c => Form.of(fold("{c}")))

// Returns the size of a character that isn't ASCII, from its first byte.
inline fn wide_size(lead: u8) -> Size { 2 + Int(lead >= 0xe0) }

// Returns where the tables have the character that starts with these bytes, and takes no branch.
// It's 0, which has no forms, for ASCII and for anything else that they don't cover.
inline fn form_index(lead: u8, second: u8, last: u8) -> Size {
  letter = (Int(lead & 0x1f) << 6) | Int(second & 0x3f)
  punctuation = (Int(second & 0x3f) << 6) | Int(last & 0x3f)
  is_letter = (0xc0 <= lead) & (lead < 0xe0) & (letter <= last_accent)
  is_punctuation = (lead == "’"[0]) & (punctuation < punctuation_end - punctuation_start)
  Int(is_letter) * letter + Int(is_punctuation) * (last_accent + 1 + punctuation)
}

fn make_forms(form_of: fn(Char) -> Form?) -> List<Form?> {
  var table = List.filled<Form?>(0x80, none)
  for (start, end) in [(0x80, last_accent + 1), (punctuation_start, punctuation_end)] {
    for code in start..end {
      c = Char.of(u32(code)) else panic("these are all characters")
      table.push(if make_piece(code) is none { none } else { form_of(c) })
    }
  }

  table
}

// An accent has none, since it depends on the letter before it.
fn standard_form(c: Char) -> Form? {
  spelled = standard_spelling(key_of("{c}"))
  if is_mark(c) or spelled.size > c.utf8_size() { none } else { Form.of(spelled) }
}

fn Form.of(text: [u8]) -> Form? {
  if not 1 <= text.size <= 3 or text.has('/') { return none }
  Form { bytes: u32(text.load_le64_padded()).le_bytes(), size: u8(text.size) }
}
