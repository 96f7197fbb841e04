// The order of listings and of the report.
import bilingual { Language, Volume }
import ./sample { listing, mixed_drive }

fn with_files(names: [Str]) -> Volume {
  var volume = Volume.new()
  for name in names { volume.create_file(:english, "/{name}") }
  volume
}

fn expect_order(volume: Volume, names: [Str]) {
  for language in Language.all {
    expect volume.list(language, "/").map(entry => entry.name(language)) == names
  }

  expect volume.untranslated(:french) == names.map(name => "/{name}")
}

test "each view is in its own alphabetical order" {
  expect listing(mixed_drive(), :english, "/") == "Ébauches, Reports"
  expect listing(mixed_drive(), :english, "/Reports") == "Draft.txt, Summer"
  expect listing(mixed_drive(), :french, "/Rapports") == "Draft.txt, Été"
  expect listing(mixed_drive(), :french, "/Ébauches") == ""
  expect mixed_drive().list(:french, "/Rapports/Draft.txt") fails :not_a_folder(
    "/Rapports/Draft.txt"
  )
}

test "an acute accent is listed before a grave one" {
  var volume = Volume.new()
  for name in ["dès", "des", "dés"] { volume.create_file(:french, "/{name}") }
  expect listing(volume, :french, "/") == "des, dés, dès"
}

test "a name that starts with a stroked letter is listed under the plain letter" {
  volume =
    with_files(["Zone", "Øresund", "Łutselk’e", "Đông", "Oslo", "Lyon", "Lac", "Dene", "Ottawa"])

  expect_order(volume, [
    "Dene", "Đông", "Lac", "Łutselk’e", "Lyon", "Øresund", "Oslo", "Ottawa", "Zone",
  ])

  expect volume.lookup(:english, "/øresund")?.name(:english) == "Øresund"
  expect volume.lookup(:english, "/Oresund") is none
}

test "a stroke breaks a tie after every other accent, and makes a different name" {
  var volume = with_files(["Bø", "Bon", "Bô", "Bo"])
  expect_order(volume, ["Bo", "Bô", "Bø", "Bon"])
  expect volume.create_file(:english, "/BØ") fails :clash(_, "Bø")
}

test "ǿ sorts by its acute accent, and is the same name with that accent apart" {
  var volume = with_files(["ø", "ò", "ǿ", "9", "ó", "o", "10"])
  expect_order(volume, ["10", "9", "o", "ó", "ǿ", "ò", "ø"])
  expect volume.create_file(:english, "/Ø\u{301}") fails :clash(_, "ǿ")
}

// A dictionary's view of some letters, which shares no code with the package. It files a word by
// its plain letters, and breaks a tie by the ranks of their accents, from the last letter back.
table Letter | small: Str | capital: Str | plain: Str | accent: Int {
  d          | "d"        | "D"          | "d"        | 0
  d_caron    | "ď"        | "Ď"          | "d"        | 3
  d_stroke   | "đ"        | "Đ"          | "d"        | 9
  h          | "h"        | "H"          | "h"        | 0
  h_hat      | "ĥ"        | "Ĥ"          | "h"        | 2
  h_stroke   | "ħ"        | "Ħ"          | "h"        | 9
  l          | "l"        | "L"          | "l"        | 0
  l_acute    | "ĺ"        | "Ĺ"          | "l"        | 1
  l_stroke   | "ł"        | "Ł"          | "l"        | 9
  o          | "o"        | "O"          | "o"        | 0
  o_hat      | "ô"        | "Ô"          | "o"        | 2
  o_slashed  | "o\u{338}" | "O\u{338}"   | "o"        | 5
  o_stroke   | "ø"        | "Ø"          | "o"        | 9
  t          | "t"        | "T"          | "t"        | 0
  t_cedilla  | "ţ"        | "Ţ"          | "t"        | 4
  t_stroke   | "ŧ"        | "Ŧ"          | "t"        | 9
  z          | "z"        | "Z"          | "z"        | 0
  eth        | "ð"        | "Ð"          | "ð"        | 0
  b_stroke   | "ƀ"        | "Ƀ"          | "ƀ"        | 0
}

data Typed { letter: Letter, is_capital: Bool }

type Word = List<Typed> where 1 <= it.size <= 3

fn text_of(word: [Typed]) -> Text {
  word.map(each => if each.is_capital { each.letter.capital } else { each.letter.small }).join("")
}

fn place_of(word: [Typed]) -> (Text, List<Int>) {
  (word.map(each => each.letter.plain).join(""), word.reversed().map(each => each.letter.accent))
}

// Creates a file for each word. Only one with the very letters of an earlier word may clash.
fn expect_dictionary_order(words: [Word]) {
  var volume = Volume.new(), names = Map<(Text, List<Int>), Text>()
  for word in words {
    if names.get(place_of(word)) is some(taken) {
      expect volume.create_file(:english, "/{text_of(word)}") fails :clash(_, taken)
    } else {
      volume.create_file(:english, "/{text_of(word)}")
      names[place_of(word)] = text_of(word)
    }
  }

  expect_order(volume, names.keys().sorted().map(place => names[place][..]))
}

test "any words are listed as a dictionary has them" (words: List<Word>) {
  expect_dictionary_order(words)
}

// Drawn words seldom tie.
test "every word of two letters, in either case, is listed as a dictionary has it" {
  capitals = each([false, true], [true, false])
  var words = List<Word>()
  for is_capital in capitals {
    for first in Letter.all {
      for last in Letter.all {
        words.push([Typed { letter: first, is_capital }, Typed { letter: last, is_capital }])
      }
    }
  }

  expect_dictionary_order(words)
}

test "a stroke comes after each accent that Unicode can put on its letter" {
  letter = each(Letter.all.filter(each => each.accent == 9))
  var volume = with_files([letter.small, "{letter.plain}a"])
  for code in 0x300..=0x36f {
    // The iota subscript counts as a letter, and a few of the others are ways to write one accent.
    if code == 0x345 { continue }
    accented = "/{letter.plain}{try Char.of(u32(code))}"
    if volume.lookup(:english, accented) is none { volume.create_file(:english, accented) }
  }

  names = volume.list(:english, "/").map(entry => entry.name(:english))
  expect names.size > 100 and names.last_items(2) == [letter.small, "{letter.plain}a"]
}
