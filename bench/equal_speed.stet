// Compares the languages' lookups, for each way of writing a path, on a drive of many folders.
//
// The drive has two halves. In one, each name is in its own language, and in the other the two are
// swapped. Looking up the same words as French and as English shows whether the code favors either
// language. Looking up the two names of the same files shows what a reader would notice.
import bilingual { Language, Volume }
import random
import unicode

const folder_count = 10_000
const file_count = 200_000
const rounds = 301
const lookups_per_round = 500

// How much longer one language may take than the other, in percent.
const margin_for_same_words = 8

// `margin` is for each language's own names, since French ones are longer and have more to respell.
// The last two are no kept style, so their French paths go by the loose index. With plain spaces,
// the English ones are all still exact.
// `margin_if_apart` is for a drive whose names were stored with each accent apart from its letter.
table Typing   | margin: Int | margin_if_apart: Int? {
  exact        | 15          | 50
  missing      | 25          | 50
  lower_case   | 30          | none
  typewriter   | 30          | 50
  decomposed   | 50          | none
  plain_spaces | 165         | none
  any_mix      | 60          | none
}

// How the drive's names were sent to it. Each typing starts from a path with its accents joined.
type Storage = joined | apart

const plain_words: List<[Text; 2]> = [
  ["Minutes", "Procès-verbal"],
  ["Committee", "Comité"],
  ["Budget", "Budget"],
  ["Operating", "Frais d’exploitation"],
  ["Briefing", "Breffage"],
  ["Assessment", "Évaluation"],
  ["Staffing", "Dotation"],
  ["Fisheries", "Pêches"],
  ["Rollout", "Mise en œuvre"],
  ["Report", "Rapport"],
  ["Forecast", "Prévisions"],
  ["Policy", "Politique"],
  ["Training", "Formation"],
  ["Deputy’s", "Sous-ministre"],
  ["Research", "Recherche"],
  ["Guidelines", "Directives"],
]

// The same, except that three of the French ones have no-break spaces, « » and º.
const punctuated_words: List<[Text; 2]> = plain_words.map(word => match word[0] {
  "Briefing" => [word[0], "Note nº\u{a0}2"]
  "Report" => [word[0], "Rapport\u{a0}: bilan"]
  "Policy" => [word[0], "«\u{a0}Cap\u{a0}»"]
  else => word
})

// One way to look a file up: the language of the call, and that of the words in its path.
data View { language: Language, words: Language }

// `paths` has each item's path below its half of the drive, by the language of its words.
type Drive { volume: Volume, paths: List<[Text; 2]> }

fn View.path(self, paths: [Text; 2]) -> Text {
  "{if @language == @words { "/Natural" } else { "/Swapped" }}{paths[Int(@words)]}"
}

fn Storage.apply(self, text: Str) -> Text {
  if self == :apart { unicode.nfd(text) } else { text }
}

fn Drive.new(words: [[Text; 2]], storage: Storage, edit rng: random.Rng) -> Drive {
  var volume = Volume.new(), paths: List<[Text; 2]> = [["", ""]]
  for half in ["/Natural", "/Swapped"] { volume.create_folder(:english, half) }
  for number in 1..folder_count + file_count {
    is_folder = number < folder_count
    parent = paths[if is_folder { (number - 1) / 6 } else { rng.below(folder_count) }]
    (a, b) = (words[rng.below(words.size)], words[rng.below(words.size)])
    names = ["{a[0]} {b[0]} {number}", "{a[1]} {b[1]} {number}"]
    item = ["{parent[0]}/{names[0]}", "{parent[1]}/{names[1]}"]
    for words_language in Language.all {
      path = storage.apply(View { language: :english, words: words_language }.path(item))
      other = storage.apply(names[Int(words_language.other())])
      if is_folder {
        volume.create_folder(:english, path, other)
      } else {
        volume.create_file(:english, path, other)
      }
    }

    paths.push(item)
  }

  Drive { volume, paths }
}

fn Typing.apply(self, path: Str, edit rng: random.Rng) -> Text {
  match self {
    :exact => path
    :missing => "{path}.pdf"
    :lower_case => unicode.lower(path)
    :typewriter => path.replace("’", "'").replace("œ", "oe")
    :decomposed => unicode.nfd(path)
    :plain_spaces => path.replace("\u{a0}", " ")
    :any_mix => {
      var typed = ""
      for c in path.chars { typed.add(any_spelling(c, edit rng)) }
      typed
    }
  }
}

// Draws one of the ways that a keyboard or a word processor could give a character.
fn any_spelling(c: Char, edit rng: random.Rng) -> Text {
  spellings: List<Text> = match c {
    '’' => ["’", "'", "\u{2bc}"]
    'œ' => ["œ", "oe", "Œ"]
    '\u{a0}' => ["\u{a0}", " ", "\u{202f}"]
    '-' => ["-", "\u{2011}"]
    _ if Int(c) < 0x80 => return if rng.chance(0.5) { "{c}" } else { "{c.lower_ascii()}" }
    else => ["{c}", unicode.nfd("{c}"), unicode.upper("{c}")]
  }

  spellings[rng.below(spellings.size)]
}

// Returns the nanoseconds that a batch of lookups took.
fn Drive.time(self, view: View, typing: Typing, edit rng: random.Rng) -> Int {
  paths = List.filled_by(lookups_per_round, _ => {
    path = view.path(@paths[folder_count + rng.below(file_count)])
    typing.apply(path, edit rng)
  })

  start = Clock.monotonic()
  for path in paths {
    if (@volume.lookup(view.language, path) is none) != (typing == :missing) {
      panic("the lookup of {path} was wrong")
    }
  }

  (Clock.monotonic() - start).micros() * 1000
}

// Returns the time of `second` as a percentage of `first`'s. The two take turns at going first in
// short rounds, and the middle result is kept, so that a busy machine doesn't matter.
fn Drive.compare(self, first: View, second: View, typing: Typing, edit rng: random.Rng) -> Int {
  var percentages = List<Int>()
  for round in 0..rounds {
    var times = [0, 0]
    for turn in 0..2 {
      side = (round + turn) % 2
      times[side] = @time([first, second][side], typing, edit rng)
    }

    percentages.push((100 * times[1] + times[0] / 2) / times[0])
  }

  percentages.sorted()[rounds / 2]
}

// Checks that a name which is found has the spelling that was stored.
fn Drive.check_spellings(self, storage: Storage) {
  for paths in @paths.last_items(lookups_per_round) {
    path = View { language: :french, words: :french }.path(paths)
    if @volume.lookup(:french, path)?.name(:french) != storage.apply(path).cut_last('/').1 {
      panic("{path} was found with another spelling")
    }
  }
}

fn is_within(percentage: Int, margin: Int) -> Bool {
  percentage <= 100 + margin and percentage * (100 + margin) >= 100 * 100
}

// Prints each comparison on a drive with these words, and returns whether all are within limits.
fn check(title: Str, words: [[Text; 2]], storage: Storage) -> Bool {
  var rng = random.new(1), is_equal = true
  drive = Drive.new(words, storage, edit rng)
  drive.check_spellings(storage)
  Console.print("{title}, stored with accents {storage}")
  for typing in Typing.all {
    own_margin = if storage == :joined {
      typing.margin
    } else {
      typing.margin_if_apart else continue
    }

    var percentages = List<Int>()
    for (in_english, in_french) in [
      (Language.english, Language.english),
      (:french, :french),
      (:english, :french),
    ] {
      percentage = drive.compare(
        View { language: :english, words: in_english },
        View { language: :french, words: in_french },
        typing,
        edit rng,
      )
      margin = if in_english == in_french { margin_for_same_words } else { own_margin }
      if not is_within(percentage, margin) { is_equal = false }
      percentages.push(percentage)
    }

    Console.print("  {typing}: {percentages}")
  }

  is_equal
}

fn main() -> u8 {
  Console.print("French as a percentage of English: with English words, French words, and its own")
  results = Storage.all.flat_map(storage => [
    check("Plain words", plain_words, storage),
    check("Punctuated words", punctuated_words, storage),
  ])

  if results.has(false) { 1 } else { 0 }
}
