// Tests what the proofs suppose, in `spelling.shortcuts_hold`: that the fast ways to compare and
// hash names agree with their keys. It tries every character, which is too slow for a .tests file.
import random
import unicode
import ../spelling { key_of }

const code_count = 0x11_0000
const mixes = 300_000

// An invisible character leaves a name's key alone, but turns off each shortcut to its hash.
const invisible = "\u{200b}"

fn check(is_true: Bool, what: Str, name: Str) {
  if not is_true {
    panic("{what} is wrong for {name.char_list().map(c => Int(c).hex(4))}")
  }
}

fn check_name(name: Str) {
  key = key_of(name)
  check(spelling.with_key(name, fast => fast == key), "the key", name)
  check(spelling.initial(name) == (key.first() else 0), "the initial", name)
  check(spelling.standard_hash(name) == spelling.standard_hash(invisible + name), "the hash", name)
}

fn check_pair(a: Str, b: Str) {
  (a_key, b_key) = (key_of(a), key_of(b))
  order = Int(b_key.less(a_key)) - Int(a_key.less(b_key))
  check(
    spelling.compare(a, b) == order and spelling.compare(b, a) == -order,
    "the order",
    "{a}/{b}",
  )
  check(order != 0 or spelling.standard_hash(a) == spelling.standard_hash(b), "the hash", "{a}/{b}")
}

// A character that's out of place in the fast order is out of place beside one of its neighbors.
fn try_each_character(characters: [Text]) {
  for i, c in characters {
    for name in [c, "É{c}\u{327}"] { check_name(name) }
    check_pair("a\u{345}{c}", "a\u{345}z")
    if i > 0 {
      check_pair("{characters[i - 1]}b", "{c}a")
      check_pair("{characters[i - 1]}a", "{c}b")
    }
  }
}

// Sorts the characters by what could make them behave differently, so that rare kinds are drawn
// too.
fn kinds_of(characters: [Text]) -> List<List<Text>> {
  var kinds = Map<(Size, Size, Bool, Bool, Bool), List<Text>>()
  for c in characters {
    is_mark = not unicode.nfd("\u{345}{c}").starts_with("\u{345}")
    kind = (c.size, key_of(c).size, is_mark, unicode.nfd(c) == c, unicode.fold_full(c) == c)
    kinds.get_or_insert(kind, []).push(c)
  }

  kinds.values()
}

// Half of the characters are from French, and most names are short, so that pairs often tie.
fn any_text(kinds: [List<Text>], edit rng: random.Rng) -> Text {
  french = [
    "e",
    "E",
    "é",
    "È",
    "\u{301}",
    "œ",
    "Œ",
    "oe",
    "’",
    "'",
    "\u{2bc}",
    "\u{2011}",
    "-",
    "\u{a0}",
    " ",
    "Procès-verbal du comité ",
  ]
  var text = ""
  for _ in 0..rng.below(if rng.chance(0.02) { 60 } else { 4 }) {
    kind = kinds[rng.below(kinds.size)]
    text.add(
      if rng.chance(0.5) { french[rng.below(french.size)] } else { kind[rng.below(kind.size)] }
    )
  }

  text
}

fn try_mixes(kinds: [List<Text>]) {
  var rng = random.new(1)
  for _ in 0..mixes {
    start = any_text(kinds, edit rng)
    name = start + any_text(kinds, edit rng)
    check_name(name)
    check_pair(name, start + any_text(kinds, edit rng))
    check_pair(name, unicode.nfd(name))
    check_pair(name, unicode.fold_full(name))
    check_pair(name, unicode.nfd(start) + any_text(kinds, edit rng))
  }
}

fn main() {
  var characters = List<Text>()
  for code in 0..code_count {
    if Char.of(u32(code)) is some(c) { characters.push("{c}") }
  }

  try_each_character(characters.sorted_by(c => key_of(c)))
  try_mixes(kinds_of(characters))
}
