// Times the package on a department's shared drive of 2,000,000 files in 100,000 folders.
//
// A name is worked out from its item's number whenever it's needed, so nearly all of this program's
// memory is the volume's. Paths are written out a batch at a time, with the clock stopped. Each
// line ends with a checksum of the answers, for comparing two builds.
import bilingual { Entry, Language, Volume }
import random

const folder_count = 100_000
const file_count = 2_000_000
const large_folders = 4
const large_folder_size = 50_000
const max_depth = 8
const batch_size = 200_000

// What's timed, in the order that it's run.
table Phase       | title: Str         | count: Int {
  create_folder   | "create folder"    | folder_count - 1
  create_file     | "create file"      | file_count
  english_lookup  | "lookup, english"  | 5_000_000
  french_lookup   | "lookup, french"   | 5_000_000
  translate       | "translate"        | 1_000_000
  list            | "list"             | 100_000
  move            | "move"             | 100_000
  rename          | "rename"           | 100_000
  set_translation | "set translation"  | 100_000
  remove          | "remove"           | 100_000
  report          | "report"           | 2
  english_follow  | "follow, english"  | 500_000
  french_follow   | "follow, french"   | 500_000
  forget          | "forget old paths" | 1
}

const words: List<[Text; 2]> = [
  ["Minutes", "Procès-verbal"],
  ["Committee", "Comité"],
  ["Budget", "Budget"],
  ["Operating", "Frais d’exploitation"],
  ["Briefing", "Breffage"],
  ["Assessment", "Évaluation"],
  ["Staffing", "Dotation"],
  ["Fisheries", "Pêches"],
  ["Travel", "Déplacements"],
  ["Rollout", "Mise en œuvre"],
  ["Report", "Rapport"],
  ["Annual", "Annuel"],
  ["Forecast", "Prévisions"],
  ["Contract", "Contrat"],
  ["Security", "Sécurité"],
  ["Policy", "Politique"],
  ["Audit", "Vérification"],
  ["Training", "Formation"],
  ["Costs", "Coûts"],
  ["Draft", "Ébauche"],
  ["Request", "Demande"],
  ["Regional", "Régional"],
  ["Agenda", "Ordre du jour"],
  ["Grants", "Subventions"],
  ["Review", "Examen"],
  ["Lessons", "Leçons"],
  ["Inventory", "Inventaire"],
  ["Action plan", "Plan d'action"],
  ["Research", "Recherche"],
  ["Guidelines", "Directives"],
  ["Deputy", "Sous-ministre"],
  ["Project", "Projet"],
]

const extensions: List<Text> = [".pdf", ".docx", ".xlsx", ".pptx"]

// The items that are numbered below `folder_count` are folders, and item 0 is the root.
type Item { parent: u32, versions: [u8; 2] = [0, 0], is_named: [Bool; 2], is_removed: Bool = false }

type Drive { items: List<Item>, folders_at_depth: List<List<Int>>, rng: random.Rng }

// One call's arguments. `other` is a second name or a second path.
data Call { language: Language, path: Text, other: Text? = none }

// Both names have the same words. The English one is cut off near a random size, and the French one
// has to stay within 60 characters.
fn name_of(number: Int, version: Int, language: Language) -> Text {
  var rng = random.new(number * 256 + version), name = ""
  ending = "{number}{if number < folder_count { "" } else { extensions[number % 4][..] }}"
  target = rng.between(10, 48)
  var english_size = ending.size, french_size = ending.size
  loop {
    word = words[rng.below(words.size)]
    french_size += word[1].char_count() + 1
    if english_size >= target or french_size > 60 { return name + ending }
    english_size += word[0].size + 1
    name.add("{word[Int(language)]} ")
  }
}

fn Drive.name(self, number: Int, language: Language) -> Text {
  item = @items[number]
  source = if item.is_named[Int(language)] { language } else { language.other() }
  name_of(number, item.versions[Int(source)], source)
}

fn Drive.path(self, number: Int, language: Language) -> Text {
  if number == 0 { return "/" }
  var names = List<Text>(), at = number
  while at != 0 {
    names.push(@name(at, language))
    at = @items[at].parent
  }

  var path = ""
  for name in reverse names { path.add("/{name}") }
  path
}

fn Drive.depth(self, number: Int) -> Int {
  var depth = 0, at = number
  while at != 0 {
    depth += 1
    at = @items[at].parent
  }

  depth
}

fn Drive.add(edit self, parent: Int) {
  kind = @rng.below(10)
  @items.push(Item { parent: u32(parent), is_named: [kind != 0, kind != 1] })
}

// Each level has more folders than the last, up to the sixth.
fn Drive.new() -> Drive {
  var drive = Drive {
    items: [Item { parent: 0, is_named: [true, true] }],
    folders_at_depth: [[0]],
    rng: random.new(1),
  }

  var sizes = List.filled(folder_count, 0)
  for count in [19, 180, 1_800, 10_000, 26_000, 32_000, 20_000, 10_000] {
    above = copy drive.folders_at_depth[drive.folders_at_depth.size - 1]
    drive.folders_at_depth.push(List.filled_by(count, i => drive.items.size + i))
    for _ in 0..count {
      parent = above[drive.rng.below(above.size)]
      sizes[parent] += 1
      drive.add(parent)
    }
  }

  // Files are created a folder at a time, as when a drive is copied in.
  for folder in 0..folder_count {
    is_large = folder % (folder_count / large_folders) == 12_345
    spread = drive.rng.float()
    size = if is_large {
      large_folder_size
    } else {
      5 + (45.9 * spread.pow(2.2)).to_int_clamped(0, 45)
    }

    for _ in sizes[folder]..size {
      if drive.items.size < folder_count + file_count { drive.add(folder) }
    }
  }

  while drive.items.size < folder_count + file_count { drive.add(drive.rng.below(folder_count)) }
  drive
}

fn Drive.any_language(edit self) -> Language { Language.all[@rng.below(2)] }

fn Drive.any_item(edit self, first: Int = 1) -> Int {
  loop {
    number = @rng.between(first, @items.size - 1)
    if not @items[number].is_removed { return number }
  }
}

fn Drive.creation(self, number: Int) -> Call {
  is_named = @items[number].is_named
  language: Language = if is_named[0] and (number % 2 == 0 or not is_named[1]) {
    :english
  } else {
    :french
  }

  other: Text? = if is_named[0] and is_named[1] { @name(number, language.other()) } else { none }
  Call { language, path: @path(number, language), other }
}

// One path in ten leads nowhere, because of its last name or, less often, one of its folders.
fn Drive.lookup(edit self, language: Language) -> Call {
  number = @any_item()
  if @rng.below(10) > 0 { return Call { language, path: @path(number, language) } }
  folder = @items[number].parent
  wrong = if @rng.below(4) > 0 or folder == 0 { number } else { Int(folder) }
  versions = @items[wrong].versions
  @items[wrong].versions = [255, 255]
  path = @path(number, language)
  @items[wrong].versions = versions
  Call { language, path }
}

fn Drive.any_path(edit self, number: Int) -> Call {
  language = @any_language()
  Call { language, path: @path(number, language) }
}

// A folder keeps its depth, so it never goes inside itself.
fn Drive.move(edit self) -> Call {
  number = @any_item()
  call = @any_path(number)
  level = if number < folder_count { @depth(number) - 1 } else { @rng.between(4, max_depth) }
  target = @folders_at_depth[level][@rng.below(@folders_at_depth[level].size)]
  @items[number].parent = u32(target)
  Call { ..call, other: @path(target, call.language) }
}

fn Drive.rename(edit self) -> Call {
  number = @any_item()
  call = @any_path(number)
  @items[number].versions[Int(call.language)] += 1
  @items[number].is_named[Int(call.language)] = true
  Call { ..call, other: @name(number, call.language) }
}

fn Drive.translation(edit self) -> Call {
  var number = @any_item()
  while @items[number].is_named == [true, true] { number = @any_item() }
  language: Language = if @items[number].is_named[0] { :english } else { :french }
  path = @path(number, language)
  @items[number].is_named = [true, true]
  Call { language, path, other: @name(number, language.other()) }
}

fn Drive.removal(edit self) -> Call {
  number = @any_item(first: folder_count)
  @items[number].is_removed = true
  @any_path(number)
}

// Returns a path from before the changes, which the thing that had it no longer has.
fn Drive.old_path(edit self, original: Drive, language: Language) -> Call {
  loop {
    number = @rng.between(1, @items.size - 1)
    path = original.path(number, language)
    if @items[number].is_removed or path != @path(number, language) {
      return Call { language, path }
    }
  }
}

fn Call.second(self) -> Str { @other else panic("this call has a second argument") }

// Returns the arguments of a phase's call number `i`. `original` is the drive before any change.
fn Drive.prepare(edit self, phase: Phase, i: Int, original: Drive) -> Call {
  match phase {
    :create_folder => @creation(i + 1)
    :create_file => @creation(folder_count + i)
    :english_lookup => @lookup(:english)
    :french_lookup => @lookup(:french)
    :translate => @any_path(@any_item())
    :list => @any_path(@rng.below(folder_count))
    :move => @move()
    :rename => @rename()
    :set_translation => @translation()
    :remove => @removal()
    :report => Call { language: Language.all[i], path: "" }
    :english_follow => @old_path(original, :english)
    :french_follow => @old_path(original, :french)
    :forget => Call { language: :english, path: "" }
  }
}

// Makes a call, and returns a number for the checksum. For a change, that's 1.
inline fn run(edit volume: Volume, phase: Phase, call: Call) -> Int {
  (language, path) = (call.language, call.path[..])
  match phase {
    :create_folder => volume.create_folder(language, path, call.other)
    :create_file => volume.create_file(language, path, call.other)
    :english_lookup | :french_lookup => return if volume.lookup(language, path) is some(entry) {
      1 + Int(entry.kind())
    } else {
      0
    }
    :translate => return volume.translate(language, path).size
    :list => return listing_checksum(volume.list(language, path), language)
    :move => volume.move(language, path, call.second())
    :rename => volume.rename(language, path, call.second())
    :set_translation => volume.set_translation(language, path, call.other)
    :remove => volume.remove(language, path)
    :report => return report_checksum(volume.untranslated(language))
    :english_follow | :french_follow => return volume.follow(
      language, path,
    ).size catch :removed(_) {
      0
    }
    :forget => volume.forget_old_paths()
  }

  1
}

fn listing_checksum(entries: [Entry], language: Language) -> Int {
  var sum = 0
  for i, entry in entries { sum += i * entry.name(language).size }
  sum
}

fn report_checksum(paths: [Text]) -> Int {
  var sum = 0
  for i, path in paths { sum += i % 100 * path.size }
  sum
}

// Prints a phase's line, and returns how long its calls took.
fn time(phase: Phase, edit volume: Volume, edit drive: Drive, original: Drive) -> Duration {
  count = phase.count
  var spent = 0s, checksum = 0
  for first in 0..count by batch_size {
    size = min(batch_size, count - first)
    calls = List.filled_by(size, i => drive.prepare(phase, first + i, original))
    start = Clock.monotonic()
    for call in calls { checksum += run(edit volume, phase, call) }
    spent += Clock.monotonic() - start
  }

  cells = ["{count}", "{spent.ms()} ms", "{spent.micros() * 1000 / count} ns", "{checksum}"]
  Console.print("{phase.title.pad_end(18)}{cells.map(cell => cell.pad_start(14)).join("")}")
  spent
}

fn main() {
  original = Drive.new()
  var drive = copy original, volume = Volume.new(), total = 0s
  for phase in Phase.all { total += time(phase, edit volume, edit drive, original) }
  Console.print("In all, {total.ms()} ms")
}
