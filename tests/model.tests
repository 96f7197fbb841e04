// Runs the same changes on a Volume and on a plain list of items, and compares them after each one.
//
// The model is written from SPEC.md and shares no code with the package. It makes each change
// without looking, and then searches the whole list for a clash.
import bilingual { Kind, Language, Problem, Volume }
import random

// Words with the same rank are the same name, and ranks are in alphabetical order.
table Word | text: Str           | rank: Int {
  budget   | "Budget"            | 0
  ete      | "ete"               | 1
  summer   | "Été"               | 2
  shouted  | "E\u{301}TE\u{301}" | 2
  work     | "Œuvre d’art"       | 3
  typed    | "oeuvre d'art"      | 3
  pain     | "Pain"              | 4
  zone     | "zone"              | 5
}

// `names` has the English name and then the French one.
data Item { parent: Int, kind: Kind, names: [Word?; 2], contents: Text = "" }

// The root has this id, and isn't among the items.
const root = 0

// `last_holders` has every path that was ever seen, by its language and its words' ranks.
type Model {
  items: Map<Int, Item> = Map(),
  next_id: Int = 1,
  last_holders: Map<(Language, List<Int>), Int> = Map(),
}

type Action = create_file | create_folder | rename | set_translation | move | remove | write

// `subject` and `folder` pick among the things that exist.
data Step { action: Action, language: Language, subject: u8, folder: u8, word: Word, other: Word? }

type Outcome = done | clash | into_itself | not_empty | only_name | not_a_file | is_root

fn side(language: Language) -> Int {
  if language == :english { 0 } else { 1 }
}

fn Item.shown(self, language: Language) -> Word {
  @names[side(language)] else @names[1 - side(language)] else panic("an item has a name")
}

fn Model.path(self, language: Language, id: Int) -> Text {
  item = @items.get(id) else return "/"
  parent = if item.parent == root { "" } else { @path(language, item.parent) }
  "{parent}/{item.shown(language).text}"
}

fn Model.ranks(self, language: Language, id: Int) -> List<Int> {
  item = @items.get(id) else return []
  @ranks(language, item.parent) + [item.shown(language).rank]
}

// Looks at every path on the volume, and notes what has it.
fn Model.look_around(edit self) {
  for language in Language.all {
    for id in @items.keys() { @last_holders[(language, @ranks(language, id))] = id }
  }
}

fn Model.children(self, language: Language, folder: Int) -> List<Int> {
  ids = @items.filter_map((id, item) => if item.parent == folder { id } else { none })
  ids.sorted_by(id => @items[id].shown(language).rank)
}

fn Model.is_within(self, id: Int, folder: Int) -> Bool {
  id == folder or (id != root and @is_within(@items[id].parent, folder))
}

fn Model.has_clash(self, language: Language) -> Bool {
  var seen = Set<(Int, Int)>()
  @items.any((_, item) => not seen.add((item.parent, item.shown(language).rank)))
}

// Makes a change whether or not it causes a clash.
fn Model.force(edit self, step: Step, subject: Int, folder: Int) -> Outcome {
  own = side(step.language)
  if step.action is :create_file | :create_folder {
    kind: Kind = if step.action == :create_file { :file } else { :folder }
    var item = Item { parent: folder, kind, names: [step.other; 2] }
    item.names[own] = step.word
    @items[@next_id] = item
    @next_id += 1
    return :done
  }

  if subject == root {
    return if step.action == :write { :not_a_file } else { :is_root }
  }

  match step.action {
    :rename => @items[subject].names[own] = step.word
    :set_translation if @items[subject].names[own] is none => return :only_name
    :set_translation => @items[subject].names[1 - own] = step.other
    :move if @is_within(folder, subject) => return :into_itself
    :move => @items[subject].parent = folder
    :remove if @items.any((_, item) => item.parent == subject) => return :not_empty
    :remove => _ = @items.swap_remove(subject)
    :write if @items[subject].kind == :folder => return :not_a_file
    :write => @items[subject].contents = "{subject} {step.word.text}"
    :create_file | :create_folder => panic("creating was handled above")
  }

  :done
}

fn apply(edit volume: Volume, model: Model, step: Step, subject: Int, folder: Int) {
  language = step.language
  path = model.path(language, subject)
  folder_path = model.path(language, folder)
  new_path = "{folder_path.trim_suffix("/")}/{step.word.text}"
  match step.action {
    :create_file => volume.create_file(language, new_path, step.other?.text)
    :create_folder => volume.create_folder(language, new_path, step.other?.text)
    :rename => volume.rename(language, path, step.word.text)
    :set_translation => volume.set_translation(language, path, step.other?.text)
    :move => volume.move(language, path, folder_path)
    :remove => volume.remove(language, path)
    :write => volume.write_file(language, path, "{subject} {step.word.text}")
  }
}

fn take_step(edit volume: Volume, edit model: Model, step: Step) -> Outcome {
  subjects = model.items.keys() + [root]
  folders = subjects.filter(id => id == root or model.items[id].kind == :folder)
  subject = subjects[Int(step.subject) % subjects.size]
  folder = folders[Int(step.folder) % folders.size]

  var changed = copy model
  var outcome = changed.force(step, subject, folder)
  if Language.all.any(language => changed.has_clash(language)) { outcome = :clash }

  before = copy volume
  apply(edit volume, model, step, subject, folder) catch problem {
    expect outcome == outcome_of(problem)
    if problem is :clash(language, _) { expect changed.has_clash(language) }
    expect volume == before
    return outcome
  }

  expect outcome == :done
  model = changed
  model.look_around()
  for language in Language.all { expect_same_view(volume, model, language) }
  outcome
}

fn outcome_of(problem: Problem) -> Outcome? {
  match problem {
    :clash(_, _) => :clash
    :into_itself(_) => :into_itself
    :not_empty(_) => :not_empty
    :only_name(_) => :only_name
    :not_a_file(_) => :not_a_file
    :is_root => :is_root
    else => none
  }
}

fn expect_same_view(volume: Volume, model: Model, language: Language) {
  other: Language = if language == :english { :french } else { :english }
  var untranslated = List<Text>(), pending: List<Int> = [root]
  while pending.pop() is some(id) {
    path = model.path(language, id)
    expect volume.translate(language, path) == model.path(other, id)
    expect volume.translate(other, volume.translate(language, path)) == path
    if model.items.get(id) is some(item) {
      expect volume.lookup(language, path)?.kind() == item.kind
      if item.names[side(other)] is none { untranslated.push(path) }
      if item.kind == :file {
        expect volume.read_file(language, path) == item.contents.bytes
        continue
      }
    }

    children = model.children(language, id)
    shown = children.map(child => model.items[child].shown(language))
    expect volume.list(language, path).map(entry => entry.name(language))
      == shown.map(word => word.text)
    for word in Word.all {
      found = volume.lookup(language, "{path.trim_suffix("/")}/{word.text}")
      expect found?.name(language) == shown.first_where(each => each.rank == word.rank)?.text
    }

    pending.append(children.reversed())
  }

  expect volume.untranslated(other) == untranslated
}

fn expect_to_follow(volume: Volume, model: Model, language: Language, ranks: List<Int>) {
  words = ranks.map(rank => Word.all.last_where(word => word.rank == rank)?.text else "")
  path = "/{words.join("/")}"
  match model.last_holders.get((language, ranks)) {
    none => expect volume.follow(language, path) fails :missing(path)
    some(id) if model.items.has(id) =>
      expect volume.follow(language, path) == model.path(language, id)
    some(_) => expect volume.follow(language, path) fails :removed(path)
  }
}

// Follows, in both languages, each path that `seen` has, and each that's one name longer.
fn expect_same_links(volume: Volume, model: Model, seen: Model) {
  for ranks in Set.of(seen.last_holders.keys().map(key => key.1)) {
    for language in Language.all {
      expect_to_follow(volume, model, language, ranks)
      for rank in 0..=Word.zone.rank { expect_to_follow(volume, model, language, ranks + [rank]) }
    }
  }
}

// Whatever path is translated comes back, and creating it gives just that translation. Only one
// that can't be created is refused.
fn expect_to_keep_its_word(volume: Volume, language: Language, path: Str) {
  var later = copy volume
  there = volume.translate(language, path) catch problem {
    if problem is :spelled_differently(mended) {
      expect mended != path
      expect_to_keep_its_word(volume, language, mended)
    } else {
      expect later.create_folders(language, path) fails :clash(_, _) | :not_a_folder(_)
    }

    return
  }

  expect volume.translate(language.other(), there) == path
  if volume.lookup(language, path) is none {
    (above, _) = path.cut_last('/')
    if not above.is_empty() { later.create_folders(language, above) }
    later.create_file(language, path)
    expect_to_be_reported(volume, language, path, there)
  }

  expect later.spell(language.other(), there) == there
  expect later.translate(language, path) == there
}

// Nobody has translated a new path's names, so creating its folders with the answer that
// `translate` gave adds each of them to the report.
fn expect_to_be_reported(volume: Volume, language: Language, path: Str, there: Str) {
  var later = copy volume
  later.create_folders(language, path, there)
  expect later.spell(language.other(), there) == there
  expect later.untranslated(language) == volume.untranslated(language)

  var wanted = volume.untranslated(language.other()), folder = path
  while not folder.is_empty() and volume.lookup(language, folder) is none {
    wanted.push(folder)
    folder = folder.cut_last('/').0
  }

  expect later.untranslated(language.other()).sorted() == wanted.sorted()
}

fn forget(edit volume: Volume, edit model: Model) {
  before = copy model
  volume.forget_old_paths()
  model.last_holders.clear()
  model.look_around()
  expect_same_links(volume, model, before)
}

test "a volume agrees with a plain list" (steps: List<Step>) {
  var volume = Volume.new(), model = Model {}
  for step in steps { _ = take_step(edit volume, edit model, step) }
  expect_same_links(volume, model, model)
}

fn random_step(edit rng: random.Rng) -> Step {
  Step {
    action: Action.all[rng.below(Action.all.size)],
    language: Language.all[rng.below(2)],
    subject: u8(rng.below(256)),
    folder: u8(rng.below(256)),
    word: Word.all[rng.below(Word.all.size)],
    other: if rng.chance(0.5) { rng.choice(Word.all) } else { none },
  }
}

// Generated lists are short, so they seldom build a deep tree or compact a folder twice.
test "a volume agrees with a plain list through long runs, which meet every refusal" {
  set_time_limit(120s)
  var outcomes = Set<Outcome>()
  for seed in 0..8 {
    var rng = random.new(seed), volume = Volume.new(), model = Model {}
    for _ in 0..250 {
      outcomes.add(take_step(edit volume, edit model, random_step(edit rng)))
    }
  }

  expect outcomes.size == Outcome.all.size
}

// With so few words and so few things, each path passes through many hands.
test "old paths lead to their last holders, on a small volume that keeps changing" {
  set_time_limit(120s)
  var rng = random.new(each(0..6)), volume = Volume.new(), model = Model {}
  for round in 1..=8 {
    for _ in 0..50 {
      var step = random_step(edit rng)
      step.word = Word.all[rng.below(4)]
      if model.items.size > 8 and step.action is :create_file | :create_folder {
        step.action = :remove
      }

      _ = take_step(edit volume, edit model, step)
    }

    expect_same_links(volume, model, model)
    if round == 5 { forget(edit volume, edit model) }
  }

  expect model.last_holders.size > 2 * model.items.size
}

test "a new path comes back from its translation, and has that translation once it's created" {
  set_time_limit(120s)
  var rng = random.new(each(0..6)), volume = Volume.new(), model = Model {}
  for _ in 0..60 {
    _ = take_step(edit volume, edit model, random_step(edit rng))
  }

  for id in model.items.keys() + [root] {
    for language in Language.all {
      for word in Word.all {
        path = "{model.path(language, id).trim_suffix("/")}/{word.text}"
        expect_to_keep_its_word(volume, language, path)
        expect_to_keep_its_word(
          volume,
          language,
          "{path}/{Word.all[rng.below(Word.all.size)].text}",
        )
      }
    }
  }
}
