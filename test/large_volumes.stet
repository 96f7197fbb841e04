// Runs each call on a very wide volume and on a very deep one, and compares the languages' speeds.
// It also follows the old paths of a large folder that was renamed many times, and translates and
// follows very long paths that nothing has.
import bilingual { Language, Problem, Volume }

const width = 1_000_000
const depth = 200_000

fn check(is_true: Bool, what: Str) {
  if not is_true { panic("expected that {what}") }
}

fn check_time(what: Str, limit: Duration, work: fn() fails Problem) {
  start = Clock.monotonic()
  work()
  spent = Clock.monotonic() - start
  Console.print("{what} took {spent}")
  check(spent < limit, "that takes under {limit}")
}

// Returns the reason that following a path is refused, or none if it isn't.
fn refusal_to_follow(volume: Volume, language: Language, path: Str) -> Problem? {
  _ = volume.follow(language, path) catch problem { return problem }
  none
}

fn name_of(language: Language, number: Int) -> Text {
  "{if language == :english { "Committee minutes" } else { "Procès-verbal du comité" }} {number}.pdf"
}

// Visits every number below `width` once, in a scattered order.
fn scattered(i: Int) -> Int { i * 7919 % width }

fn try_wide_volume() {
  var volume = Volume.new()
  volume.create_folder(:english, "/New", "Nouveautés")
  volume.create_folder(:english, "/Done", "Terminé")
  for i in 0..width {
    volume.create_file(:english, "/New/{name_of(:english, scattered(i))}")
  }

  check(volume.untranslated(:french).size == width, "every file needs translating")

  for i in 0..width {
    path = "/New/{name_of(:english, scattered(i))}"
    volume.set_translation(:english, path, name_of(:french, scattered(i)))
    volume.move(:english, path, "/Done")
  }

  check(volume.untranslated(:french).is_empty(), "no file needs translating")
  for language in Language.all {
    check(volume.list(language, folder_in(language)).size == width, "each view has every file")
  }

  compare_speeds(volume)
  for i in 0..width {
    english = "/Done/{name_of(:english, i)}"
    french = "/Terminé/{name_of(:french, i)}"
    check(volume.translate(:english, english) == french, "a path translates")
    check(volume.translate(:french, french) == english, "a path translates back")
    check(volume.follow(:french, "/Nouveautés/{name_of(:english, i)}") == french, "a link is kept")
    volume.remove(:french, french)
  }

  volume.remove(:english, "/New")
  volume.remove(:english, "/Done")
  check(volume.list(:french, "/").is_empty(), "the volume is empty")
  link = "/New/{name_of(:english, 0)}"
  check(refusal_to_follow(volume, :english, link) == :removed(link), "a removal is remembered")
  volume.forget_old_paths()
  check(refusal_to_follow(volume, :english, link) == :missing(link), "a removal is forgotten")
}

fn folder_in(language: Language) -> Str {
  if language == :english { "/Done" } else { "/Terminé" }
}

// The languages take turns and keep their best round, so that a busy machine doesn't matter. The
// margin is for the French paths, which are longer and have three accents.
fn compare_speeds(volume: Volume) {
  paths = Language.all.map(language => {
    List.filled_by(5000, i => "{folder_in(language)}/{name_of(language, scattered(i))}")
  })

  var best = [1h; 2]
  for _ in 0..100 {
    for side, language in Language.all {
      start = Clock.monotonic()
      for path in paths[side] {
        check(volume.lookup(language, path) is not none, "a file is found")
      }

      best[side] = min(best[side], Clock.monotonic() - start)
    }
  }

  Console.print("5,000 lookups took {best[0]} in English and {best[1]} in French")
  check(max(best[0], best[1]) * 4 < min(best[0], best[1]) * 5, "neither takes a quarter longer")
}

// It's built from the bottom up, so that each step has a short path.
fn try_deep_volume() {
  var volume = Volume.new()
  volume.create_folder(:english, "/in", "dans")
  volume.create_file(:english, "/in/leaf")
  for _ in 1..depth {
    volume.create_folder(:english, "/new", "neuf")
    volume.move(:english, "/in", "/new")
    volume.set_translation(:english, "/new", "dans")
    volume.rename(:english, "/new", "in")
  }

  english = "/in".repeat(depth) + "/leaf"
  french = "/dans".repeat(depth) + "/leaf"
  check(volume.untranslated(:french) == [english], "the report reaches the bottom")
  check(volume.translate(:english, english) == french, "a long path translates")
  check(volume.translate(:english, "{english}let") == "{french}let", "so does a new one beside it")
  volume.write_file(:english, english, "found")
  check(volume.read_file(:french, french) == "found".bytes, "a long path leads to its file")

  check(volume.follow(:french, "/dans/leaf") == french, "the oldest path leads to the bottom")
  volume.rename(:english, "/in", "top")
  check(volume.follow(:english, english) == "/top{english[3..]}", "a long path is followed")

  volume.create_folders(:english, "/out".repeat(depth), "/hors".repeat(depth))
  check(volume.lookup(:french, "/hors".repeat(depth)) is not none, "a long path is created at once")
}

// If remembering a rename took any time for each file, this would take far longer.
fn try_many_renames() {
  check_time("Filling a folder, renaming it 10,000 times and following it", 10s, () => {
    var volume = Volume.new()
    volume.create_folder(:english, "/v0")
    for i in 1..=200_000 { volume.create_file(:english, "/v0/f{i}") }
    for i in 0..10_000 { volume.rename(:english, "/v{i}", "v{i + 1}") }
    check(volume.follow(:english, "/v0/f1") == "/v10000/f1", "the first name is remembered")
    check(volume.follow(:french, "/v5000/f200000") == "/v10000/f200000", "a fallback is remembered")
  })
}

fn try_many_new_names() {
  var volume = Volume.new()
  volume.create_folder(:english, "/Reports", "Rapports")
  names = "/x".repeat(100_000)
  check_time("Translating a path with 100,000 new names", 10s, () => {
    check(volume.translate(:english, "/Reports{names}") == "/Rapports{names}", "new names are kept")
  })
}

fn check_missing_at_once(volume: Volume, path: Str) {
  for language in Language.all {
    check_time("Following a deep path that nothing had in {language}", 1s, () => {
      check(refusal_to_follow(volume, language, path) == :missing(path), "the path is missing")
    })
  }
}

fn try_deep_missing_path() {
  var volume = Volume.new()
  path = "/d".repeat(100_000)
  volume.create_folders(:english, path)
  check_missing_at_once(volume, "{path}/x")
  volume.rename(:english, "/d", "e")
  check_missing_at_once(volume, "{path}/x")
  check(volume.follow(:english, path) == "/e" + "/d".repeat(99_999), "the old path is followed")
}

fn main() {
  try_deep_missing_path()
  try_many_new_names()
  try_many_renames()
  try_wide_volume()
  try_deep_volume()
}
