// Makes the same calls on a Volume and on the plain version, and compares every answer and refusal.
import random
import unicode
import ./bilingual { Entry, Language, Problem, Volume }
import ./plain { Item, PlainVolume, root }

// The weights say how often each is chosen.
pub table Action  | weight: F64 {
  create_file     | 8.0
  create_folder   | 4.0
  create_folders  | 1.0
  move            | 4.0
  rename          | 3.0
  set_translation | 3.0
  remove          | 4.0
  write_file      | 2.0
  read_file       | 2.0
  lookup          | 4.0
  list            | 1.0
  translate       | 3.0
  spell           | 1.0
  follow          | 2.0
  forget          | 0.05
}

// `other` is the second name or path, for a call that takes one.
pub data Call { action: Action, language: Language, path: Text, other: Text? = none }

pub data Trial {
  volume: Volume = Volume.new(),
  plain: PlainVolume = PlainVolume {},
  rng: random.Rng,
}

fn Entry.describe(self) -> Text {
  "{@kind()} {Language.all.map(language => "{@name(language)} {@has_name(language)}")}"
}

fn Item.describe(self) -> Text {
  names = Language.all.map(language => "{@name(language)} {@names[Int(language)] is not none}")
  "{@kind} {names}"
}

fn Volume.answer(edit self, call: Call) -> Text fails Problem {
  Call { action, language, path, other } = call
  match action {
    :create_file => @create_file(language, path, other)
    :create_folder => @create_folder(language, path, other)
    :create_folders => @create_folders(language, path, other)
    :move => @move(language, path, other else "/")
    :rename => @rename(language, path, other else "")
    :set_translation => @set_translation(language, path, other)
    :remove => @remove(language, path)
    :write_file => @write_file(language, path, other else "")
    :read_file => return @read_file(language, path).utf8_lossy()
    :lookup => return @lookup(language, path)?.describe() else "nothing"
    :list => return @list(language, path).map(entry => entry.describe()).join("\n")
    :translate => return @translate(language, path)
    :spell => return @spell(language, path)
    :follow => return @follow(language, path)
    :forget => @forget_old_paths()
  }

  "done"
}

fn PlainVolume.answer(edit self, call: Call) -> Text fails Problem {
  Call { action, language, path, other } = call
  match action {
    :create_file => @create(language, path, other, :file)
    :create_folder => @create(language, path, other, :folder)
    :create_folders => @create_folders(language, path, other)
    :move => @move(language, path, other else "/")
    :rename => @set_name(language, path, language, other else "")
    :set_translation => @set_name(language, path, language.other(), other)
    :remove => @remove(language, path)
    :write_file => @items[@find_kind(language, path, :file)].contents = other else ""
    :read_file => return @items[@find_kind(language, path, :file)].contents
    :lookup => return @items[@lookup(language, path) else return "nothing"].describe()
    :list => {
      children = @list(language, @find_kind(language, path, :folder))
      return children.map(child => @items[child].describe()).join("\n")
    }
    :translate => return @translate(language, path)
    :spell => return @path(language, @find(language, path))
    :follow => return @follow(language, path)
    :forget => @forget_old_paths()
  }

  "done"
}

// Spells the longest part of a path that exists, and leaves the rest as it is.
fn Volume.mend(self, language: Language, path: Str) -> Text fails Problem {
  var part = path
  while not part.is_empty() and @lookup(language, part) is none { part = part.cut_last('/').0 }
  if part.is_empty() { path } else { "{@spell(language, part)}{path[part.size..]}" }
}

// Expects what a refusal says to be so. It asks the volume, since the plain version could share a
// mistake. A clash doesn't say which folder it's in, so that's left to the comparison.
fn Volume.expect_fair_refusal(self, call: Call, problem: Problem) {
  language = call.language
  match problem {
    :bad_path(path) => expect @lookup(language, path) fails :bad_path(_)
    :bad_name(name) => expect not plain.is_allowed(name)
    :missing(path) => expect @lookup(language, path) is none
    :not_a_folder(path) => expect @lookup(language, path)?.kind() == :file
    :not_a_file(path) | :into_itself(path) => expect @lookup(language, path)?.kind() == :folder
    :spelled_differently(path) => expect path != call.path and path == @mend(language, call.path)
    :not_empty(path) => expect not @list(language, path).is_empty()
    :is_root => expect call.path == "/"
    :only_name(path) => expect @lookup(language, path)?.has_name(language) == false
    :wrong_translation(path) => expect path == call.other
    :removed(path) => expect path == call.path and @lookup(language, path) is none
    :clash(_, _) => {}
  }
}

pub fn Trial.compare(edit self, call: Call) {
  fast = @volume.answer(call) catch problem {
    @volume.expect_fair_refusal(call, problem)
    "refused: {problem}"
  }

  plain = @plain.answer(call) catch problem { "refused: {problem}" }
  expect (call, fast) == (call, plain)
}

// This includes the items that were removed, by the paths that they had, and every old path.
pub fn Trial.compare_everything(edit self) {
  for language in Language.all {
    expect @volume.untranslated(language) == @plain.untranslated(language)
    for number in 0..@plain.items.size {
      path = @plain.path(language, number)
      contents: Action = if @plain.items[number].kind == :file { :read_file } else { :list }
      for action in [Action.translate, contents] { @compare(Call { action, language, path }) }
    }

    for path in @plain.seen.keys() { @compare(Call { action: :follow, language, path }) }
  }
}

// Many of these are other spellings of each other, or sort differently from their bytes.
const words: List<Text> = [
  "Budget",
  "budget ",
  "Été",
  "ÉTÉ",
  "e\u{301}te\u{301}",
  "ete",
  "Œuvre",
  "oeuvre",
  "d’art",
  "d'art",
  "d\u{2bc}art",
  "co-op",
  "co\u{2011}op",
  "“x”",
  "\"x\"",
  "\u{2800}x",
  "côte",
  "coté",
  "Straße",
  "strasse",
  "æ",
  "AE",
  "[",
  "\{",
  "1",
  "10",
  "9",
  ".",
  "ᐃᓄᒃ",
  "Ω",
  "ω",
  "\u{200b}",
  "\u{a0}x",
  " x",
  "\u{323}",
  "Procès-verbal du comité de vérification ",
]

const bad_names: List<Text> = ["", "..", " a", "a\u{0}", "a\u{7f}", "a\u{85}", "a/b", "\u{301}"]

fn Trial.any_name(edit self) -> Text {
  if @rng.chance(0.03) { return bad_names[@rng.below(bad_names.size)] }
  name = List.filled_by(@rng.between(1, 3), _ => words[@rng.below(words.size)]).join("")
  if @rng.chance(0.02) { name.repeat(@rng.between(2, 60)) } else { name }
}

// Returns the path of something that exists or once did, usually as the volume spells it.
fn Trial.any_path(edit self, language: Language, wants_folder: Bool) -> Text {
  var number = @rng.below(@plain.items.size)
  if wants_folder and @plain.items[number].kind == :file and @rng.chance(0.9) {
    number = @plain.items[number].parent
  }

  path = @plain.path(language, number)
  match @rng.below(40) {
    0 | 1 => unicode.lower(path)
    2 | 3 => unicode.nfd(path)
    4 => path.replace("’", "'").replace("Œ", "OE")
    5 => @plain.path(language.other(), number)
    6 => "{path}/{@any_name()}"
    7 => "/{@any_name()}{path}"
    8 => [path[1..], "/{path}", "{path}/"][@rng.below(3)]
    9 => unicode.nfd(unicode.lower(path)).replace("'", "\u{2bc}").replace(" ", "\u{a0}")
    10 => path.replace("é", "è").replace("o", "a")
    else => path
  }
}

fn Trial.retype(edit self, path: Str) -> Text {
  match @rng.below(4) {
    0 => unicode.nfd(unicode.upper(path))
    1 => path.replace("’", "'").replace("Œ", "OE").replace("-", "\u{2010}")
    2 => path.replace("é", "è")
    else => path
  }
}

pub fn Trial.any_call(edit self) -> Call {
  action = Action.all[@rng.weighted(Action.all.map(each => each.weight)) else panic("weights")]
  language = Language.all[@rng.below(2)]
  is_new = action is :create_file | :create_folder | :create_folders
  var path = @any_path(language, wants_folder: is_new or action == :list), other = @any_name()
  if action == :follow and not @plain.seen.is_empty() and @rng.chance(0.7) {
    path = @retype(@plain.seen.key_at(@rng.below(@plain.seen.size)))
  }

  if action == :translate and @rng.chance(0.5) {
    for _ in 0..@rng.between(1, 3) { path = "{path.trim_suffix("/")}/{@any_name()}" }
  }

  if action == :move { other = @any_path(language, wants_folder: true) }
  if action == :create_folders {
    above = @plain.translate(language, path) catch _ { path }
    path = path.trim_suffix("/")
    other = above.trim_suffix("/")
    for _ in 0..2 {
      name = @any_name()
      path.add("/{name}")
      other.add("/{if @rng.chance(0.6) { @retype(name) } else { @any_name() }}")
    }
  } else if is_new {
    path = "{path.trim_suffix("/")}/{@any_name()}"
  }

  Call { action, language, path, other: if @rng.chance(0.8) { other } else { none } }
}

test "short runs of generated calls" (seed: u32) {
  var trial = Trial { rng: random.new(seed) }
  for _ in 0..100 { trial.compare(trial.any_call()) }
  trial.compare_everything()
}

test "a long run of generated calls, which makes hundreds of folders" {
  set_time_limit(120s)
  var trial = Trial { rng: random.new(1) }
  for _ in 0..6000 { trial.compare(trial.any_call()) }
  expect trial.plain.items.count(item => item.kind == :folder) > 300
  trial.compare_everything()
}

test "a large folder of real names, as it fills, changes and empties" {
  set_time_limit(120s)
  subjects = [
    ("Committee minutes", "Procès-verbal du comité"),
    ("Operating budget", "Budget d’exploitation"),
    ("Risk assessment", "Évaluation des risques"),
    ("Implementation plan", "Plan de mise en œuvre"),
  ]

  var trial = Trial { rng: random.new(2) }
  trial.compare(Call {
    action: :create_folder,
    language: :english,
    path: "/Files",
    other: "Dossiers",
  })

  for i in 0..1500 {
    (english, french) = subjects[trial.rng.below(subjects.size)]
    other: Text? = if i % 5 == 0 { none } else { "{french} {i * 7 % 1500}.pdf" }
    trial.compare(Call {
      action: :create_file,
      language: :english,
      path: "/Files/{english} {i}.pdf",
      other,
    })
  }

  for _ in 0..500 { trial.compare(trial.any_call()) }
  trial.compare_everything()
  for number in reverse root + 1..trial.plain.items.size {
    if number % 8 == 0 { continue }
    trial.compare(Call {
      action: :remove,
      language: :french,
      path: trial.plain.path(:french, number),
    })
  }

  trial.compare_everything()
}
