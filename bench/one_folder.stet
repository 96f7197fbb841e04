// Times the package on one folder of each size, where the French names have their usual accents.
// To untranslate a file is to remove its translation.
import bilingual { Language, Volume }
import random

const subjects: List<(Text, Text)> = [
  ("Committee minutes", "Procès-verbal du comité"),
  ("Operating budget", "Budget d’exploitation"),
  ("Briefing note", "Note de breffage"),
  ("Risk assessment", "Évaluation des risques"),
  ("Staffing request", "Demande de dotation"),
  ("Fisheries survey", "Relevé des pêches"),
  ("Travel expense claim", "Frais de déplacement"),
  ("Implementation plan", "Plan de mise en œuvre"),
]

const lookups = 100_000
const rounds = 15

fn name_of(language: Language, number: Int) -> Text {
  (english, french) = subjects[number % subjects.size]
  "{if language == :english { english } else { french }} {number}.pdf"
}

fn path_of(language: Language, number: Int) -> Text {
  folder = if language == :english { "/Regions/Quebec" } else { "/Régions/Québec" }
  "{folder}/{name_of(language, number)}"
}

// Returns the nanoseconds that each of `count` calls took.
fn time_each(count: Int, call: fn(Int) fails bilingual.Problem) -> Int {
  start = Clock.monotonic()
  for i in 0..count { call(i) }
  (Clock.monotonic() - start).micros() * 1000 / count
}

fn measure(size: Size) {
  var rng = random.new(1), numbers = List.filled_by(size, i => i)
  rng.shuffle(edit numbers)
  paths = numbers.map(number => path_of(:english, number))
  translations = numbers.map(number => name_of(:french, number))

  var volume = Volume.new()
  volume.create_folder(:english, "/Regions", "Régions")
  volume.create_folder(:english, "/Regions/Quebec", "Québec")
  create = time_each(size, i => volume.create_file(:english, paths[i], translations[i]))

  // The languages take turns and keep their best round, so that noise falls on both alike.
  picks = List.filled_by(lookups, _ => rng.below(size))
  wanted = Language.all.map(language => picks.map(number => path_of(language, number)))
  var best = [Int.max_value(); 2]
  for _ in 0..rounds {
    for side, language in Language.all {
      best[side] = min(best[side], time_each(lookups, i => {
        if volume.lookup(language, wanted[side][i]) is none { panic("every path was created") }
      }))
    }
  }

  translate = time_each(lookups, i => { _ = volume.translate(:english, wanted[0][i]) })
  untranslate = time_each(size, i => volume.set_translation(:english, paths[i], none))
  report = time_each(1, _ => { _ = volume.untranslated(:french) }) / size
  remove = time_each(size, i => volume.remove(:english, paths[i]))
  print_row(
    [size, best[0], best[1], translate, create, untranslate, remove, report].map(n => "{n}")
  )
}

fn print_row(cells: [Text]) {
  Console.print(cells.map(cell => cell.pad_start(12)).join(""))
}

fn main() {
  Console.print("Nanoseconds for each call, or in a report for each entry")
  print_row([
    "entries", "English", "French", "translate", "create", "untranslate", "remove", "report",
  ])
  for size in [100, 10_000, 1_000_000] { measure(size) }
}
