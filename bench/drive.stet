// Times the package on a department's shared drive of 2,000,000 files in 100,000 folders.
//
// A name is worked out from its item's number whenever it's needed, so nearly all of this program's
// memory is the volume's. Paths are written out a batch at a time, with the clock stopped. Each
// line ends with a checksum of the answers, for comparing two builds.
import bilingual { Language, Problem, Volume }
import random

const folder_count = 100_000
const file_count = 2_000_000
const large_folders = 4
const large_folder_size = 50_000
const max_depth = 8
const batch_size = 200_000

const words: List<[Text; 2]> = [
  ["Minutes", "Procès-verbal"],
  ["Committee", "Comité"],
  ["Budget", "Budget"],
  ["Operating", "Frais d’exploitation"],
  ["Briefing", "Breffage"],
  ["Assessment", "Évaluation"],
  ["Staffing", "Dotation"],
  ["Fisheries", "Pêches"],
  ["Travel", "Déplacements"],
  ["Rollout", "Mise en œuvre"],
  ["Report", "Rapport"],
  ["Annual", "Annuel"],
  ["Forecast", "Prévisions"],
  ["Contract", "Contrat"],
  ["Security", "Sécurité"],
  ["Policy", "Politique"],
  ["Audit", "Vérification"],
  ["Training", "Formation"],
  ["Costs", "Coûts"],
  ["Draft", "Ébauche"],
  ["Request", "Demande"],
  ["Regional", "Régional"],
  ["Agenda", "Ordre du jour"],
  ["Grants", "Subventions"],
  ["Review", "Examen"],
  ["Lessons", "Leçons"],
  ["Inventory", "Inventaire"],
  ["Action plan", "Plan d'action"],
  ["Research", "Recherche"],
  ["Guidelines", "Directives"],
  ["Deputy", "Sous-ministre"],
  ["Project", "Projet"],
]

const extensions: List<Text> = [".pdf", ".docx", ".xlsx", ".pptx"]

// The items that are numbered below `folder_count` are folders, and item 0 is the root.
type Item { parent: u32, versions: [u8; 2] = [0, 0], is_named: [Bool; 2], is_removed: Bool = false }

type Drive { items: List<Item>, folders_at_depth: List<List<Int>>, rng: random.Rng }

// One call's arguments. `other` is a second name or a second path.
data Call { language: Language, path: Text, other: Text? = none }

// Both names have the same words. The English one is cut off near a random size, and the French one
// has to stay within 60 characters.
fn name_of(number: Int, version: Int, language: Language) -> Text {
  var rng = random.new(number * 256 + version), name = ""
  ending = "{number}{if number < folder_count { "" } else { extensions[number % 4][..] }}"
  target = rng.between(10, 48)
  var english_size = ending.size, french_size = ending.size
  loop {
    word = words[rng.below(words.size)]
    french_size += word[1].char_count() + 1
    if english_size >= target or french_size > 60 { return name + ending }
    english_size += word[0].size + 1
    name.add("{word[Int(language)]} ")
  }
}

fn Drive.name(self, number: Int, language: Language) -> Text {
  item = @items[number]
  source = if item.is_named[Int(language)] { language } else { language.other() }
  name_of(number, item.versions[Int(source)], source)
}

fn Drive.path(self, number: Int, language: Language) -> Text {
  if number == 0 { return "/" }
  var names = List<Text>(), at = number
  while at != 0 {
    names.push(@name(at, language))
    at = @items[at].parent
  }

  var path = ""
  for name in reverse names { path.add("/{name}") }
  path
}

fn Drive.depth(self, number: Int) -> Int {
  var depth = 0, at = number
  while at != 0 {
    depth += 1
    at = @items[at].parent
  }

  depth
}

fn Drive.add(edit self, parent: Int) {
  kind = @rng.below(10)
  @items.push(Item { parent: u32(parent), is_named: [kind != 0, kind != 1] })
}

// Each level has more folders than the last, up to the sixth.
fn Drive.new() -> Drive {
  var drive = Drive {
    items: [Item { parent: 0, is_named: [true, true] }],
    folders_at_depth: [[0]],
    rng: random.new(1),
  }

  var sizes = List.filled(folder_count, 0)
  for count in [19, 180, 1_800, 10_000, 26_000, 32_000, 20_000, 10_000] {
    above = copy drive.folders_at_depth[drive.folders_at_depth.size - 1]
    drive.folders_at_depth.push(List.filled_by(count, i => drive.items.size + i))
    for _ in 0..count {
      parent = above[drive.rng.below(above.size)]
      sizes[parent] += 1
      drive.add(parent)
    }
  }

  // Files are created a folder at a time, as when a drive is copied in.
  for folder in 0..folder_count {
    is_large = folder % (folder_count / large_folders) == 12_345
    spread = drive.rng.float()
    size = if is_large {
      large_folder_size
    } else {
      5 + (45.9 * spread.pow(2.2)).to_int_clamped(0, 45)
    }

    for _ in sizes[folder]..size {
      if drive.items.size < folder_count + file_count { drive.add(folder) }
    }
  }

  while drive.items.size < folder_count + file_count { drive.add(drive.rng.below(folder_count)) }
  drive
}

fn Drive.any_language(edit self) -> Language { Language.all[@rng.below(2)] }

fn Drive.any_item(edit self, first: Int = 1) -> Int {
  loop {
    number = @rng.between(first, @items.size - 1)
    if not @items[number].is_removed { return number }
  }
}

fn Drive.creation(self, number: Int) -> Call {
  is_named = @items[number].is_named
  language: Language = if is_named[0] and (number % 2 == 0 or not is_named[1]) {
    :english
  } else {
    :french
  }

  other: Text? = if is_named[0] and is_named[1] { @name(number, language.other()) } else { none }
  Call { language, path: @path(number, language), other }
}

// One path in ten leads nowhere, because of its last name or, less often, one of its folders.
fn Drive.lookup(edit self, language: Language) -> Call {
  number = @any_item()
  if @rng.below(10) > 0 { return Call { language, path: @path(number, language) } }
  folder = @items[number].parent
  wrong = if @rng.below(4) > 0 or folder == 0 { number } else { Int(folder) }
  versions = @items[wrong].versions
  @items[wrong].versions = [255, 255]
  path = @path(number, language)
  @items[wrong].versions = versions
  Call { language, path }
}

fn Drive.any_path(edit self, number: Int) -> Call {
  language = @any_language()
  Call { language, path: @path(number, language) }
}

// A folder keeps its depth, so it never goes inside itself.
fn Drive.move(edit self) -> Call {
  number = @any_item()
  call = @any_path(number)
  level = if number < folder_count { @depth(number) - 1 } else { @rng.between(4, max_depth) }
  target = @folders_at_depth[level][@rng.below(@folders_at_depth[level].size)]
  @items[number].parent = u32(target)
  Call { ..call, other: @path(target, call.language) }
}

fn Drive.rename(edit self) -> Call {
  number = @any_item()
  call = @any_path(number)
  @items[number].versions[Int(call.language)] += 1
  @items[number].is_named[Int(call.language)] = true
  Call { ..call, other: @name(number, call.language) }
}

fn Drive.translation(edit self) -> Call {
  var number = @any_item()
  while @items[number].is_named == [true, true] { number = @any_item() }
  language: Language = if @items[number].is_named[0] { :english } else { :french }
  path = @path(number, language)
  @items[number].is_named = [true, true]
  Call { language, path, other: @name(number, language.other()) }
}

fn Drive.removal(edit self) -> Call {
  number = @any_item(first: folder_count)
  @items[number].is_removed = true
  @any_path(number)
}

// Returns a path from before the changes, which the thing that had it no longer has.
fn Drive.old_path(edit self, original: Drive, language: Language) -> Call {
  loop {
    number = @rng.between(1, @items.size - 1)
    path = original.path(number, language)
    if @items[number].is_removed or path != @path(number, language) {
      return Call { language, path }
    }
  }
}

fn Call.second(self) -> Str { @other else panic("this call has a second argument") }

// Returns how long the calls took. Each returns a number for the checksum.
fn time(
  what: Str,
  count: Int,
  prepare: fn(Int) -> Call,
  run: fn(Call) -> Int fails Problem,
) -> Duration {
  var spent = 0s, checksum = 0
  for first in 0..count by batch_size {
    calls = List.filled_by(min(batch_size, count - first), i => prepare(first + i))
    start = Clock.monotonic()
    for call in calls { checksum += run(call) }
    spent += Clock.monotonic() - start
  }

  cells = ["{count}", "{spent.ms()} ms", "{spent.micros() * 1000 / count} ns", "{checksum}"]
  Console.print("{what.pad_end(18)}{cells.map(cell => cell.pad_start(14)).join("")}")
  spent
}

fn main() {
  var drive = Drive.new(), volume = Volume.new(), total = 0s
  total += time(
    "create folder",
    folder_count - 1,
    i => drive.creation(i + 1),
    call => {
      volume.create_folder(call.language, call.path, call.other)
      1
    },
  )

  total += time(
    "create file",
    file_count,
    i => drive.creation(folder_count + i),
    call => {
      volume.create_file(call.language, call.path, call.other)
      1
    },
  )

  for language in Language.all {
    total += time(
      "lookup, {language}",
      5_000_000,
      _ => drive.lookup(language),
      call => {
        if volume.lookup(language, call.path) is some(entry) { 1 + Int(entry.kind()) } else { 0 }
      },
    )
  }

  total += time(
    "translate",
    1_000_000,
    _ => drive.any_path(drive.any_item()),
    call => { volume.translate(call.language, call.path).size },
  )

  total += time(
    "list",
    100_000,
    _ => drive.any_path(drive.rng.below(folder_count)),
    call => {
      var sum = 0
      for i, entry in volume.list(call.language, call.path) {
        sum += i * entry.name(call.language).size
      }

      sum
    },
  )

  original = copy drive
  total += time(
    "move",
    100_000,
    _ => drive.move(),
    call => {
      volume.move(call.language, call.path, call.second())
      1
    },
  )

  total += time(
    "rename",
    100_000,
    _ => drive.rename(),
    call => {
      volume.rename(call.language, call.path, call.second())
      1
    },
  )

  total += time(
    "set translation",
    100_000,
    _ => drive.translation(),
    call => {
      volume.set_translation(call.language, call.path, call.other)
      1
    },
  )

  total += time(
    "remove",
    100_000,
    _ => drive.removal(),
    call => {
      volume.remove(call.language, call.path)
      1
    },
  )

  total += time(
    "report",
    2,
    i => Call { language: Language.all[i], path: "" },
    call => {
      var sum = 0
      for i, path in volume.untranslated(call.language) { sum += i % 100 * path.size }
      sum
    },
  )

  for language in Language.all {
    total += time(
      "follow, {language}",
      500_000,
      _ => drive.old_path(original, language),
      call => {
        volume.follow(language, call.path).size catch :removed(_) { 0 }
      },
    )
  }

  total += time(
    "forget old paths",
    1,
    _ => Call { language: :english, path: "" },
    _ => {
      volume.forget_old_paths()
      1
    },
  )

  Console.print("In all, {total.ms()} ms")
}
