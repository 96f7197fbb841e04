// Characters that a reader can't tell apart count as one, wherever a name is matched, checked or
// sorted. The sets are written out from NOTES.md, and share no code with the package.
import bilingual { Language, Volume }
import ./sample { listing }

// The first of each set is the one that a keyboard gives. The last few only look a little like the
// others, so each is a set by itself.
const sets: List<List<Text>> = [
  ["-", "\u{2010}", "\u{2011}"],
  ["'", "‘", "’", "\u{2bc}"],
  ["\"", "“", "”"],
  [" ", "\u{a0}", "\u{202f}", "\u{2800}"],
  ["a"],
  ["é"],
  ["\u{2013}"],
  ["\u{2014}"],
  ["«"],
  ["»"],
  ["\u{430}"],
]

// One character of a name. Each number picks from its list by its remainder.
data Pick { set: u8, member: u8 }

type Picks = List<Pick> where 1 <= it.size <= 4
type Names = List<Picks> where it.size <= 12

fn Pick.members(self) -> [Text] { sets[Int(@set) % sets.size] }

fn fancy(picks: [Pick]) -> Text {
  picks.map(pick => "{pick.members()[Int(pick.member) % pick.members().size]}").join("")
}

fn typed(picks: [Pick]) -> Text { picks.map(pick => "{pick.members()[0]}").join("") }

// Gives a new file this name in one language. The other has a name of its own, or else falls back.
fn try_to_create(edit volume: Volume, language: Language, name: Str, other: Str?) -> Str {
  volume.create_file(language, "/{name}", other) catch problem {
    return if problem is :bad_name(_) { "bad name" } else { "clash" }
  }

  "created"
}

test "a word processor's hyphens count as a plain one, and a name keeps its own" {
  var volume = Volume.new()
  volume.create_file(:english, "/Minutes", "Procès\u{2011}verbal")
  expect volume.create_file(:english, "/Procès-verbal") fails :clash(
    :french,
    "Procès\u{2011}verbal",
  )
  expect volume.lookup(:french, "/procès\u{2010}verbal")?.name(:english) == "Minutes"
  expect volume.translate(:french, "/Procès-verbal") fails :spelled_differently(
    "/Procès\u{2011}verbal"
  )
  expect volume.spell(:french, "/Procès-verbal") == "/Procès\u{2011}verbal"
}

test "a modifier apostrophe and curly quotes count as straight ones, but « » don't" {
  var volume = Volume.new()
  for path in ["/l'été", "/Le \"plan\""] { volume.create_file(:french, path) }
  expect volume.create_file(:french, "/l\u{2bc}été") fails :clash(_, "l'été")
  expect volume.create_file(:french, "/Le “plan”") fails :clash(_, "Le \"plan\"")
  expect volume.create_file(:french, "/Le «plan»") succeeds
}

test "a blank Braille cell counts as a space" {
  var volume = Volume.new()
  for name in ["\u{2800}", "a\u{2800}", "\u{2800}a"] {
    expect volume.create_file(:english, "/{name}") fails :bad_name(name)
  }

  volume.create_file(:english, "/a\u{2800}b")
  expect volume.create_file(:english, "/a b") fails :clash(_, "a\u{2800}b")
  expect volume.create_file(:english, "/a  b") succeeds
}

test "a non-breaking hyphen sorts as a plain one, and a dash doesn't" {
  var volume = Volume.new()
  for name in ["cool", "co\u{2011}op", "co-ed", "co\u{2013}op"] {
    volume.create_file(:english, "/{name}")
  }

  expect listing(volume, :english, "/") == "co-ed, co\u{2011}op, cool, co\u{2013}op"
}

test "two characters clash only if they're in the same set, even as a fallback" {
  language = each(Language.all)
  characters = sets.flat_map(set => set)
  for first in characters {
    for second in characters {
      var volume = Volume.new()
      volume.create_file(language, "/Other", "x{first}y")
      are_alike = sets.any(set => set.has(first) and set.has(second))
      expect try_to_create(edit volume, language, "x{second}y", none)
        == if are_alike { "clash" } else { "created" }
    }
  }
}

test "names are refused, found and listed as their typed forms would be" (
  language: Language,
  names: Names,
) {
  var volume = Volume.new(), plain = Volume.new()
  for i, picks in names {
    other: Text? = if i % 2 == 0 { "{i}" } else { none }
    expect try_to_create(edit volume, language, fancy(picks), other)
      == try_to_create(edit plain, language, typed(picks), other)
  }

  for view in Language.all {
    found = plain.list(view, "/").map(entry => volume.spell(view, "/{entry.name(view)}"))
    expect found == volume.list(view, "/").map(entry => "/{entry.name(view)}")
  }
}
