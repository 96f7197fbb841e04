import ./plain

fn is_same(a: Str, b: Str) -> Bool { key_of(a) == key_of(b) }

test is_same {
  "Budget", "BUDGET"                   => true
  "Été", "éTÉ"                         => true
  "été", "e\u{301}te\u{301}"           => true
  "Œuvres", "oeuvres"                  => true
  "d’hiver", "d'hiver"                 => true
  "Note\u{a0}1", "Note 1"              => true
  "Bud\u{200b}get", "Budget"           => true
  "a\u{323}\u{302}", "a\u{302}\u{323}" => true
  "résumé", "resume"                   => false
  "côte", "coté"                       => false
  "pêche", "pèche"                     => false
  "Łódź", "łÓDŹ"                       => true
  "ǿ", "Ø\u{301}"                      => true
  "ø", "o\u{338}"                      => false
  "đ", "d\u{335}"                      => false
  "Note 1", "Note1"                    => false
  "é", "e\u{0}\u{0}\u{1}\u{0}"         => false
  "è", "e\u{0}\u{0}\u{1}\u{1}"         => false
}

test "a key, worked by hand" {
  expect key_of("Côté") == ['c', 'o', 't', 'e', 0x00, 0xff, 0, 4, 0, 0, 2, 2]
}

test "names sort as they do in a Canadian dictionary" {
  names = ["cote", "côte", "coté", "côté", "cote 2", "Eau", "École", "effet", "Œil", "or", "Zèbre"]
  for i in 1..names.size { expect key_of(names[i - 1]).less(key_of(names[i])) }
}

// Each letter that French accents, in the dictionary's order: plain, acute, grave, circumflex and
// diaeresis.
const accented_forms: List<Text> = ["aàâä", "cç", "eéèêë", "iîï", "oôö", "uùûü", "yÿ"]

test "words that tie in their letters sort by their accents, from the last letter back" {
  (first, last) = (each(accented_forms), each(accented_forms))
  var words = List<Text>()
  for ending in last.chars {
    for start in first.chars { words.push("{start}t{ending}") }
  }

  expect words.reversed().sorted_by(word => key_of(word)) == words
}

test "ordinary names are allowed" {
  expect Name.of(each("a", ".profile", "...", "Plan d’été (2027).pdf", "ᐃᓄᒃᑎᑐᑦ")) is not none
  expect Name.of("a".repeat(max_name_size)) is not none
}

test "a name that would confuse a path or a reader is refused" {
  for text in ["", ".", "..", "a/b", " a", "a ", "a\u{a0}", "a\nb", "a\u{0}", "a\u{202e}b"] {
    expect Name.of(text) is none
  }

  for text in ["\u{200b}", ".\u{200b}.", "a \u{200b}", "\u{301}", "a".repeat(max_name_size + 1)] {
    expect Name.of(text) is none
  }
}

test "the fast check of a name is the plain one, for each character in and around the table" {
  for code in 0..punctuation_end + 0x40 {
    c = try Char.of(u32(code))
    for name in ["{c}", ".{c}", "{c}’", "œ{c}", "Procès-verbal {c} du comité"] {
      expect (Name.of(name) is not none) == plain.is_allowed(name)
    }
  }
}

test "an apostrophe has the same hash either way, in a name of any size" {
  for size in 0..140 {
    expect standard_hash("{"a".repeat(size)}’") == standard_hash("{"A".repeat(size)}'")
  }
}

// max_name_size relies on this. No character past U+2FFFF has a case or an accent.
test "no character makes a key of more than four times its size" {
  set_time_limit(120s)
  for code in 0..0x30000 {
    c = Char.of(u32(code)) else continue
    expect key_of("{c}").size <= 4 * c.utf8_size() + accents_follow.size
  }
}

fn expect_plain_order(a: Str, b: Str) {
  (a_key, b_key) = (key_of(a), key_of(b))
  expect compare(a, b) == Int(b_key.less(a_key)) - Int(a_key.less(b_key))
  expect are_same(a, b) == (a_key == b_key)
}

test "the fast order is the plain one, for each pair of Latin-1 characters" {
  set_time_limit(120s)
  for x in 0..256 {
    for y in 0..256 { expect_plain_order("é{Char(u8(x))}b", "é{Char(u8(y))}a") }
    for ending in ["", "e", "\u{301}"] { expect_plain_order("e{Char(u8(x))}", "É{ending}") }
  }
}

test "the fast order is the plain one, for each character in and past its table" {
  set_time_limit(120s)
  for code in 0..last_ideograph + 0x40 {
    c = try Char.of(u32(code))
    next = try Char.of(u32(code + 1))
    expect initial("{c}a") == key_of("{c}a")[0]
    expect_plain_order("{c}b", "{next}a")

    // If c is a mark, it's sorted in front of these two, which both stay among a key's letters.
    for start in ["a\u{1dcd}", "a\u{345}"] { expect_plain_order("{start}{c}", "{start}z") }
  }
}

test "the fast order is the plain one, for any mix of characters" (
  start: List<Fragment>,
  endings: List<List<Fragment>>,
) {
  names = endings.map(ending => text_of(start + ending.first_items(4)))
  for a in names {
    for b in names { expect_plain_order(a, b) }
  }
}

test "each spelling of a name has the same hash" {
  for code in 0..punctuation_end + 0x40 {
    c = try Char.of(u32(code))
    for name in ["{c}", "Procès-verbal {c} du comité", "L’Œuvre {c} d’œil’"] {
      for other in [unicode.nfd(name), unicode.fold_full(name), "\u{200b}{name}"] {
        if is_same(name, other) { expect standard_hash(name) == standard_hash(other) }
      }
    }
  }
}

test "an unusual character is noticed wherever it is" {
  for size in 1..140 {
    expect is_simple("a".repeat(size))
    for at in 0..size {
      expect not is_simple("{"a".repeat(at)}\t{"a".repeat(size - at - 1)}")
    }
  }
}

test "a usual name only looks unusual if it isn't simple" {
  for size in 0..60 {
    expect not looks_unusual("{"a".repeat(size)}é")
    for c in "’œ\u{a0}\u{301}".chars { expect looks_unusual("{"a".repeat(size)}{c}") }
  }
}

fn text_of(fragments: [Fragment]) -> Text { fragments.map(fragment => "{fragment.text}").join("") }

fn expect_plain_key(name: Str) { expect with_key(name, key => key.list()) == key_of(name) }

test "the fast key is the plain one, for each character in and around the tables" {
  set_time_limit(120s)
  for code in 0..last_ideograph + 0x40 {
    c = try Char.of(u32(code))
    for name in ["{c}", "É{c}\u{327}", "Seven Z{c}A{c}"] { expect_plain_key(name) }
  }
}

table Fragment | text: Str {
  letter       | "Q"
  run          | "@AZ[`az\{"
  plain_e      | "e"
  acute        | "É"
  ligature     | "Œ"
  apostrophe   | "’"
  invisible    | "\u{200b}"
  circumflex   | "\u{302}"
  cedilla      | "\u{327}"
  iota         | "\u{345}"
  ideograph    | "报"
  cyrillic     | "Й"
  hebrew_point | "\u{5b4}"
  syllabic     | "ᐃ"
  plain_o      | "o"
  stroked      | "Ø"
  slash_accent | "\u{338}"
}

// So no rule about the order can change which names clash.
test "two names have the same key only if they fold to the same text" (
  names: List<List<Fragment>>,
) {
  texts = names.map(name => text_of(name.first_items(3)))
  expect Set.of(texts.map(text => key_of(text))).size == Set.of(texts.map(text => fold(text))).size
}

test "the fast key is the plain one, for any mix of characters" (names: List<List<Fragment>>) {
  for name in names { expect_plain_key(text_of(name)) }
}

test "the fast key is the plain one, for the longest names on the stack and off it" {
  expect_plain_key(each("Aa", "É", "ǽ", "ΐ").repeat(each(62, 63, max_name_size / 2)))
}

const all_of_french = "àâæçéèêëîïôœùûüÿ ÀÂÆÇÉÈÊËÎÏÔŒÙÛÜŸ «\u{a0}l’an\u{202f}» nº 1 – 5 € …"

test "no French name needs the plain version, however its accents were typed" {
  var out = [u8(0); 1000]
  expect write_common_key(each(all_of_french, unicode.nfd(all_of_french)), edit out) is not none
}

test "no French name needs its key to be hashed, however it was typed" {
  name = each(all_of_french, unicode.nfd(all_of_french)) + " “l\u{2bc}ex\u{2011}chef”"
  for part in name.split(' ') { expect hash_respelled(part) == hash_of_key(key_of(part)) }
}

test "no two spellings of a French name need their keys to be compared" {
  spellings: List<Text> = [
    all_of_french,
    unicode.nfd(all_of_french),
    unicode.lower(all_of_french),
    fold(all_of_french),
  ]

  (a, b) = (each(spellings), each(spellings))
  expect is_respelled_name(a, b) and is_respelled_path(a, b)
}

test "a character is only taken for a respelling of what has its key" {
  set_time_limit(120s)
  for code in 0..punctuation_end + 0x40 {
    c = "{try Char.of(u32(code))}"
    for other in [fold(c), fold("{try Char.of(u32(code + 1))}"), "{fold(c)}\u{301}", "e", ""] {
      for (before, after) in [("", ""), ("Procès-verbal e", "\u{327} du comité")] {
        expect_plain_order(before + c + after, before + other + after)
      }
    }
  }
}

test "a respelling is recognized wherever it is, and so is a difference" {
  set_time_limit(120s)
  (written, typed, other) = each(("é", "E\u{301}", "è"), ("’", "‘", "“"), ("A", "a", "b"))
  for size in [0, 1, 13, 14, 15, 16, 29, 30, 31, 32, 61, 62, 63, 64, 65, 140] {
    for at in 0..=size {
      (before, after) = ("x".repeat(at), "X".repeat(size - at))
      name = before + written + after
      for (middle, is_alike) in [(typed, true), (other, false), ("", false)] {
        expect is_respelled_name(name, before + middle + after) == is_alike
        expect is_respelled_path(before + middle + after, name) == is_alike
      }
    }
  }
}

test "the fast hash is the plain one, for any mix of characters" (names: List<List<Fragment>>) {
  for fragments in names {
    name = text_of(fragments.first_items(6))
    expect standard_hash(name) == hash_of_key(key_of(name))
  }
}

test "the fast hash is the plain one, for each letter of the table with each accent after it" {
  set_time_limit(120s)
  for code in 0..=last_accent {
    for accent in "\u{300}\u{301}\u{302}\u{303}\u{308}\u{30a}\u{30c}\u{327}\u{341}".chars {
      name = "{try Char.of(u32(code))}{accent}"
      expect standard_hash(name) == hash_of_key(key_of(name))
    }
  }
}
