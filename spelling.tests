fn is_same(a: Str, b: Str) -> Bool { key_of(a) == key_of(b) }

test is_same {
  "Budget", "BUDGET"                   => true
  "Été", "éTÉ"                         => true
  "été", "e\u{301}te\u{301}"           => true
  "Œuvres", "oeuvres"                  => true
  "d’hiver", "d'hiver"                 => true
  "Note\u{a0}1", "Note 1"              => true
  "Bud\u{200b}get", "Budget"           => true
  "a\u{323}\u{302}", "a\u{302}\u{323}" => true
  "résumé", "resume"                   => false
  "côte", "coté"                       => false
  "pêche", "pèche"                     => false
  "Note 1", "Note1"                    => false
  "é", "e\u{0}\u{0}\u{1}\u{1}"         => false
}

test "a key, worked by hand" {
  expect key_of("Côté") == ['c', 'o', 't', 'e', 0x00, 0xff, 0, 4, 1, 0, 2, 2]
}

test "names sort as they do in a Canadian dictionary" {
  names = ["cote", "côte", "coté", "côté", "cote 2", "Eau", "École", "effet", "Œil", "or", "Zèbre"]
  for i in 1..names.size { expect key_of(names[i - 1]).less(key_of(names[i])) }
}

test "ordinary names are allowed" {
  expect Name.of(each("a", ".profile", "...", "Plan d’été (2027).pdf", "ᐃᓄᒃᑎᑐᑦ")) is not none
  expect Name.of("a".repeat(max_name_size)) is not none
}

test "a name that would confuse a path or a reader is refused" {
  for text in ["", ".", "..", "a/b", " a", "a ", "a\u{a0}", "a\nb", "a\u{0}", "a\u{202e}b"] {
    expect Name.of(text) is none
  }

  for text in ["\u{200b}", ".\u{200b}.", "a \u{200b}", "\u{301}", "a".repeat(max_name_size + 1)] {
    expect Name.of(text) is none
  }
}

// max_name_size relies on this. No character past U+2FFFF has a case or an accent.
test "no character makes a key of more than four times its size" {
  set_time_limit(120s)
  for code in 0..0x30000 {
    c = Char.of(u32(code)) else continue
    expect key_of("{c}").size <= 4 * c.utf8_size() + accents_follow.size
  }
}
