// A plain version of Volume, which gives the same answers and refusals with no thought for speed.
// It shares only the definition of a key with the package.
import ./bilingual { Kind, Language, Problem, max_name_size }
import ./spelling { key_of }

// `names` and `children` are by language, and `children` goes from a key to an item's number.
pub data Item {
  parent: Int,
  kind: Kind,
  names: [Text?; 2],
  contents: Text = "",
  is_removed: Bool = false,
  children: [Map<List<u8>, Int>; 2] = [Map(), Map()],
}

pub const root = 0

// An item that's removed stays in the list, but in no folder. `last_holders` goes from the keys of
// each path that's remembered to an item's number, and `seen` has forgotten paths too.
pub data PlainVolume {
  items: List<Item> = [Item { parent: root, kind: :folder, names: [none, none] }],
  last_holders: Map<(Language, List<List<u8>>), Int> = Map(),
  seen: Set<Text> = Set(),
}

pub fn Item.name(self, language: Language) -> Text {
  @names[Int(language)] else @names[1 - Int(language)] else ""
}

pub fn is_allowed(name: Str) -> Bool {
  if name.size > max_name_size or name.chars.any(c => c == '/' or c.is_unsafe_to_print()) {
    return false
  }

  key = key_of(name)
  (letters, _) = key.cut(0)
  not letters.is_empty() and letters.trim() == letters and key != ".".bytes and key != "..".bytes
}

fn check_name(name: Str?) fails Problem {
  if name is some(given) and not is_allowed(given) { fail :bad_name(given) }
}

fn names_in(path: Str) -> List<Str> fails Problem {
  if path == "/" { return [] }
  names = path.split('/').list()
  if names.size < 2 or names[0] != "" or names[1..].has("") { fail :bad_path(path) }
  copy names[1..]
}

fn pair(language: Language, name: Str?, other: Str?) -> [Text?; 2] {
  if language == :english { [name, other] } else { [other, name] }
}

fn PlainVolume.child(self, folder: Int, language: Language, name: Str) -> Int? {
  if name.size > max_name_size { return none }
  @items[folder].children[Int(language)].get(key_of(name))
}

pub fn PlainVolume.lookup(self, language: Language, path: Str) -> Int? fails Problem {
  var number = root
  for name in names_in(path) { number = try @child(number, language, name) }
  number
}

pub fn PlainVolume.find(self, language: Language, path: Str) -> Int fails Problem {
  @lookup(language, path) else fail :missing(path)
}

pub fn PlainVolume.find_kind(self, language: Language, path: Str, kind: Kind) -> Int fails Problem {
  number = @find(language, path)
  if @items[number].kind == kind { return number }
  if kind == :file { fail :not_a_file(path) }
  fail :not_a_folder(path)
}

fn PlainVolume.find_changeable(self, language: Language, path: Str) -> Int fails Problem {
  if path == "/" { fail :is_root }
  @find(language, path)
}

pub fn PlainVolume.path(self, language: Language, number: Int) -> Text {
  var path = "", at = number
  while at != root {
    path = "/{@items[at].name(language)}{path}"
    at = @items[at].parent
  }

  if number == root { "/" } else { path }
}

pub fn PlainVolume.list(self, language: Language, folder: Int) -> List<Int> {
  entries = @items[folder].children[Int(language)].entry_list()
  entries.sorted_by(entry => entry.key).map(entry => entry.value)
}

pub fn PlainVolume.untranslated(self, missing: Language, folder: Int = root) -> List<Text> {
  var paths = List<Text>()
  for child in @list(missing.other(), folder) {
    if @items[child].names[Int(missing)] is none { paths.push(@path(missing.other(), child)) }
    paths.append(@untranslated(missing, child))
  }

  paths
}

pub fn PlainVolume.translate(self, language: Language, path: Str) -> Text fails Problem {
  names = names_in(path)
  var number = root, depth = 0
  while depth < names.size and @child(number, language, names[depth]) is some(child) {
    (number, depth) = (child, depth + 1)
  }

  new_names = names[depth..]
  if new_names.any(name => @items[number].kind == :file or not is_allowed(name)) {
    fail :missing(path)
  }

  spelled = extended(@path(language, number), new_names)
  if spelled != path { fail :spelled_differently(spelled) }
  if new_names.first() is some(name) and @child(number, language.other(), name) is not none {
    fail :missing(path)
  }

  extended(@path(language.other(), number), new_names)
}

fn extended(path: Str, names: [Str]) -> Text {
  if names.is_empty() { path } else { "{path.trim_suffix("/")}/{names.join("/")}" }
}

pub fn PlainVolume.follow(self, language: Language, path: Str) -> Text fails Problem {
  names = names_in(path)
  if names.is_empty() { return "/" }
  if names.any(name => name.size > max_name_size) { fail :missing(path) }
  number = @last_holders.get((language, names.map(name => key_of(name)))) else fail :missing(path)
  if @items[number].is_removed { fail :removed(path) }
  @path(language, number)
}

// Notes the paths of an item, and of all that's under it.
fn PlainVolume.remember(edit self, number: Int) {
  for language in Language.all {
    path = @path(language, number)
    @last_holders[(language, path[1..].split('/').map(name => key_of(name)))] = number
    @seen.add(path)
  }

  for child in @list(:english, number) { @remember(child) }
}

pub fn PlainVolume.forget_old_paths(edit self) {
  @last_holders.clear()
  for child in @list(:english, root) { @remember(child) }
}

fn PlainVolume.unlink(edit self, number: Int) {
  parent = @items[number].parent
  for language in Language.all {
    _ = @items[parent].children[Int(language)].swap_remove(key_of(@items[number].name(language)))
  }
}

// Puts an item in a folder under these names. It's a new one if its number is the list's size.
fn PlainVolume.put(edit self, number: Int, parent: Int, kind: Kind, take names: [Text?; 2])
    fails Problem {
  wanted = Item { parent, kind, names }
  for language in Language.all {
    if @child(parent, language, wanted.name(language)) is some(other) and other != number {
      fail :clash(language, @items[other].name(language))
    }
  }

  if number == @items.size { @items.push(wanted) } else { @unlink(number) }
  @items[number].parent = parent
  @items[number].names = wanted.names
  for language in Language.all {
    @items[parent].children[Int(language)][key_of(wanted.name(language))] = number
  }

  @remember(number)
}

pub fn PlainVolume.create(edit self, language: Language, path: Str, other: Str?, kind: Kind)
    fails Problem {
  name = names_in(path).last() else ""
  check_name(name)
  above = path[..path.size - name.size - 1]
  parent = @find_kind(language, if above == "" { "/" } else { above }, :folder)
  check_name(other)
  @put(@items.size, parent, kind, pair(language, name, other))
}

pub fn PlainVolume.create_folders(edit self, language: Language, path: Str, translation: Str?)
    fails Problem {
  names = names_in(path)
  for name in names { check_name(name) }
  others = names_in(translation else "/")
  for name in others { check_name(name) }
  if translation is some(given) and others.size != names.size { fail :wrong_translation(given) }

  var folder = root, is_translated: Bool? = none
  for i, name in names {
    if @child(folder, language, name) is some(found) {
      if @items[found].kind == :file { fail :not_a_folder("/{names[..i + 1].join("/")}") }
      if translation is some(given) and @child(folder, language.other(), others[i]) != found {
        fail :wrong_translation(given)
      }

      folder = found
    } else {
      // The first new folder settles it for them all.
      is_translated = is_translated else (translation is not none and others[i..] != names[i..])
      other: Str? = if is_translated == true { others[i] } else { none }
      @put(@items.size, folder, :folder, pair(language, name, other))
      folder = @items.size - 1
    }
  }
}

pub fn PlainVolume.move(edit self, language: Language, path: Str, destination: Str) fails Problem {
  number = @find_changeable(language, path)
  target = @find_kind(language, destination, :folder)
  if "{@path(language, target)}/".starts_with("{@path(language, number)}/") {
    fail :into_itself(path)
  }

  @put(number, target, @items[number].kind, @items[number].names)
}

// Sets the name in `changed` of what's at a path in `language`.
pub fn PlainVolume.set_name(edit self, language: Language, path: Str, changed: Language, name: Str?)
    fails Problem {
  number = @find_changeable(language, path)
  check_name(name)
  var names = @items[number].names
  if changed != language and names[Int(language)] is none { fail :only_name(path) }
  names[Int(changed)] = name
  @put(number, @items[number].parent, @items[number].kind, names)
}

pub fn PlainVolume.remove(edit self, language: Language, path: Str) fails Problem {
  number = @find_changeable(language, path)
  if not @items[number].children[0].is_empty() { fail :not_empty(path) }
  @unlink(number)
  @items[number].is_removed = true
}
