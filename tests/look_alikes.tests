// Characters that a reader can't tell apart count as one, wherever a name is matched, checked or
// sorted. The sets are written out from NOTES.md, and share no code with the package.
import bilingual { Language, Volume }

// The first of each set is the one that a keyboard gives. The last few only look a little like the
// others, so each is a set by itself.
const sets: List<List<Text>> = [
  ["-", "\u{2010}", "\u{2011}"],
  ["'", "‘", "’", "\u{2bc}"],
  ["\"", "“", "”"],
  [" ", "\u{a0}", "\u{202f}", "\u{2800}"],
  ["a"],
  ["é"],
  ["\u{2013}"],
  ["\u{2014}"],
  ["«"],
  ["»"],
  ["\u{430}"],
]

// One character of a name. Each number picks from its list by its remainder.
data Pick { set: u8, member: u8 }

type Picks = List<Pick> where 1 <= it.size <= 4
type Names = List<Picks> where it.size <= 12

fn Pick.members(self) -> [Text] { sets[Int(@set) % sets.size] }

fn fancy(picks: [Pick]) -> Text {
  picks.map(pick => "{pick.members()[Int(pick.member) % pick.members().size]}").join("")
}

fn typed(picks: [Pick]) -> Text { picks.map(pick => "{pick.members()[0]}").join("") }

// Gives a new file this name in one language. The other has a name of its own, or else falls back.
fn try_to_create(edit volume: Volume, language: Language, name: Str, other: Str?) -> Str {
  volume.create_file(language, "/{name}", other) catch problem {
    return if problem is :bad_name(_) { "bad name" } else { "clash" }
  }

  "created"
}

test "two characters clash only if they're in the same set, even as a fallback" {
  language = each(Language.all)
  characters = sets.flat_map(set => set)
  for first in characters {
    for second in characters {
      var volume = Volume.new()
      volume.create_file(language, "/Other", "x{first}y")
      are_alike = sets.any(set => set.has(first) and set.has(second))
      expect try_to_create(edit volume, language, "x{second}y", none)
        == if are_alike { "clash" } else { "created" }
    }
  }
}

test "names are refused, found and listed as their typed forms would be" (
  language: Language,
  names: Names,
) {
  var volume = Volume.new(), plain = Volume.new()
  for i, picks in names {
    other: Text? = if i % 2 == 0 { "{i}" } else { none }
    expect try_to_create(edit volume, language, fancy(picks), other)
      == try_to_create(edit plain, language, typed(picks), other)
  }

  for view in Language.all {
    found = plain.list(view, "/").map(entry => volume.spell(view, "/{entry.name(view)}"))
    expect found == volume.list(view, "/").map(entry => "/{entry.name(view)}")
  }
}
