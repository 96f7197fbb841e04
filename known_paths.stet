// The whole paths of folders, in both languages, so that a lookup can skip to a path's last name.
//
// It's only a shortcut. A folder may be missing from it, and a rare spelling of a path doesn't
// match, so a caller has to be ready to follow the names one by one.
//
// The root's path is empty here, so that every other is its parent's, a slash and a name.
import unicode
import ./hash_index { Candidates, HashIndex }
import ./hashing { HashedPath }
import ./language { Language }
import ./loose_hash
import ./path_form
import ./record { root }
import ./scanning
import ./spelling

// Longer paths aren't kept, or a deep tree's would take memory by the square of its depth.
pub const max_path_size = loose_hash.max_path_size

// The ways that a path is kept. Some systems send each accent apart from its letter, whether to
// store a name or to look it up, and most keyboards give ' and oe. Either respells most French
// paths, so they're worth matching at once. Any other spelling is found by its loose hash, which
// takes about twice as long.
//
// A new style needs a row here, and a line in `restyle`. Each prefetch costs every lookup a little.
// The typewriter styles can do without, since English paths are typed that way too, and few of
// their last names need respelling.
pub table Style       | is_prefetched: Bool {
  exact               | true
  decomposed          | true
  composed            | true
  typewriter          | false
  composed_typewriter | false
}

const style_count = Style.all.size

// Each style has an index to itself, and after those there's one of loose hashes.
type IndexKind = styled(Style) | loose

const index_kinds: List<IndexKind> = Style.all.map(style => IndexKind.styled(style)) + [:loose]
const index_count = style_count + 1

// Both fields are by language. `paths` is then by style and by folder, and has none for a style
// that changes nothing, or ends before that folder. A folder has both of its exact paths or
// neither.
pub type KnownPaths {
  paths: [[List<Text?>; style_count]; 2],
  indexes: [[HashIndex; index_count]; 2],
}
  claim every language: Language {
    every guess: Guess {
      if @paths[Int(language)][Int(guess.style)].get(guess.folder) is some(some(path)) {
        @is_kept_as(language, guess.folder, path)
      }
    }
  }

// A folder, and the style that a path of it may be in.
pub data Guess { folder: Size, style: Style = :exact }

pub spec fn KnownPaths.kept(self, language: Language, folder: Size) -> Text? {
  opaque
  @paths[Int(language)][Int(Style.exact)].get(folder) else none
}

// Whether this is a folder's kept path, or another spelling of it.
pub spec fn KnownPaths.is_kept_as(self, language: Language, folder: Size, path: [u8]) -> Bool {
  @kept(language, folder) is some(known)
    and (path == known or (path.size <= spelling.max_name_size and spelling.respells(path, known)))
}

pub spec fn KnownPaths.has(self, folder: Size) -> Bool { @kept(:english, folder) is not none }

pub spec fn KnownPaths.differs_only_at(self, before: KnownPaths, folder: Size) -> Bool {
  every language: Language {
    every other: Size {
      other == folder or @kept(language, other) == before.kept(language, other)
    }
  }
}

pub fn KnownPaths.new() -> KnownPaths {
  claim every language: Language {
    every folder: Size {
      result.kept(language, folder) == if folder == root { some("") } else { none }
    }
  }

  var paths: [List<Text?>; style_count] = [[]; style_count]
  paths[Int(Style.exact)] = [none, ""]
  indexes = [HashIndex.new(0, 0); index_count]
  KnownPaths { paths: [paths, paths], indexes: [indexes, indexes] }
}

pub inline fn KnownPaths.path(self, language: Language, folder: Size) -> Str? {
  claim result == @kept(language, folder)

  @guessed_path(language, Guess { folder })
}

// Returns the folder that has exactly this path.
pub inline fn KnownPaths.find(self, language: Language, path: Str) -> Size? {
  claim if result is some(folder) {
    @kept(language, folder) == path or (path.is_empty() and folder == root)
  }

  if path.size > max_path_size { return none }
  @search(language, HashedPath(path), folder => @is_right(Guess { folder }, language, path))
}

// Returns a folder that very likely has this path. Only `is_right` can say for sure.
pub inline fn KnownPaths.guess(self, language: Language, path: HashedPath) -> Guess? {
  if @search(language, path, _ => true) is some(folder) { return Guess { folder } }
  for style in Style.all {
    index = @index(language, :styled(style))
    if style == :exact or index.size == 0 { continue }
    for folder in index.candidates(path.hash) { return Guess { folder, style } }
  }

  none
}

pub inline fn KnownPaths.prefetch_guess(self, language: Language, path: HashedPath) {
  for style in Style.all {
    if style.is_prefetched { @index(language, :styled(style)).prefetch(path.hash) }
  }
}

// Returns the folders whose paths may have this loose hash. Only `is_spelling_of` can say for sure.
pub inline fn KnownPaths.loose_guesses(self, language: Language, hash: u64) -> Candidates {
  @index(language, :loose).candidates(hash)
}

pub inline fn KnownPaths.prefetch_loose_guesses(self, language: Language, hash: u64) {
  @index(language, :loose).prefetch(hash)
}

pub inline fn KnownPaths.prefetch_header(self, language: Language, guess: Guess) {
  @paths[Int(language)][Int(guess.style)].prefetch(guess.folder)
}

pub inline fn KnownPaths.prefetch_path(self, language: Language, guess: Guess) {
  if @guessed_path(language, guess) is some(path) { scanning.prefetch(path) }
}

pub inline fn KnownPaths.is_right(self, guess: Guess, language: Language, path: Str) -> Bool {
  claim guess.style != :exact or result == (@kept(language, guess.folder) == path)
  claim if result { @is_kept_as(language, guess.folder, path) }

  @guessed_path(language, guess) is some(known) and scanning.is_same_path(path, known)
}

inline fn KnownPaths.guessed_path(self, language: Language, guess: Guess) -> Str? {
  try try @paths[Int(language)][Int(guess.style)].get(guess.folder)
}

pub inline fn KnownPaths.is_spelling_of(self, folder: Size, language: Language, path: Str) -> Bool {
  require path.size <= max_path_size
  claim if result { @is_kept_as(language, folder, path) }

  @path(language, folder) is some(known) and spelling.is_respelled_path(path, known)
}

inline fn KnownPaths.search(
  self,
  language: Language,
  path: HashedPath,
  is_wanted: fn(Size) -> Bool,
) -> Size? {
  if path.text.is_empty() { return root }
  for folder in @index(language, :styled(:exact)).candidates(path.hash) {
    if is_wanted(folder) { return folder }
  }

  none
}

// Works out a folder's paths from its parent's. Returns false if they were known, or still aren't.
pub simd fn KnownPaths.learn(edit self, folder: Size, parent: Size, names: [Str; 2]) -> Bool {
  claim result or identical(self, old self)
  claim if result {
    not (old self).has(folder) and @differs_only_at(old self, folder)
  }

  claim every language: Language {
    if result {
      (old self).kept(language, parent) is some(above)
        and @kept(language, folder) is some(path)
        and path == above + "/" + names[Int(language)]
    }
  }

  if @path(:english, folder) is not none { return false }
  for language in Language.all {
    above = @path(language, parent) else return false
    if above.size + 1 + names[Int(language)].size > max_path_size { return false }
  }

  for language in Language.all {
    above = @path(language, parent) else panic("that was checked above")
    @keep(language, folder, path_form.join(above, names[Int(language)]))
  }

  hashes = [@prepare_change(:english, folder), @prepare_change(:french, folder)]
  for language in Language.all {
    for kind in index_kinds {
      if hashes[Int(language)][kind.position()] is some(hash) {
        @add_to_index(language, kind, hash, folder)
      }
    }
  }

  true
}

inline fn KnownPaths.keep(edit self, language: Language, folder: Size, take path: Text) {
  claim every each: Language {
    every other: Size {
      @kept(each, other)
        == if each == language and other == folder {
          some(path)
        } else {
          (old self).kept(each, other)
        }
    }
  }

  var styled = restyle(path)
  styled[Int(Style.exact)] = path
  store(edit @paths[Int(language)], folder, styled)
}

// Replaces a folder's path in each style. Most volumes never use some styles, so a list only grows
// to hold a path.
inline fn store(
  edit paths: [List<Text?>; style_count],
  folder: Size,
  take styled: [Text?; style_count],
) {
  claim every style in 0..style_count {
    is_stored(paths[style], (old paths)[style], folder, (old styled)[style])
  }

  for style in 0..style_count {
    if styled[style] is not none { paths[style].grow_to(folder + 1, none) }
    if folder < paths[style].size { paths[style][folder] = styled[style].take() }
  }
}

spec fn is_stored(after: [Text?], before: [Text?], folder: Size, path: Text?) -> Bool {
  every other: Size {
    (after.get(other) else none) == if other == folder { path } else { before.get(other) else none }
  }
}

// Returns a path in each style that's another spelling of it.
simd fn restyle(path: Str) -> [Text?; style_count] {
  claim every styled in result {
    if styled is some(text) {
      text.size <= spelling.max_name_size and spelling.respells(text, path)
    }
  }

  var styled: [Text?; style_count] = [none; style_count]
  if path.is_ascii() { return styled }
  styled[Int(Style.decomposed)] = respelling(path, unicode.nfd(path))
  styled[Int(Style.typewriter)] = respelling(path, typewritten(path))

  // Composing is slow, and is only worth it for a path that has a French accent apart from its
  // letter. Each of those starts with this byte.
  if not path.bytes.has(loose_hash.accent_lead) { return styled }

  composed = unicode.nfc(path)
  typed = typewritten(composed)
  if composed != path and typed != composed {
    styled[Int(Style.composed_typewriter)] = respelling(path, typed)
  }

  styled[Int(Style.composed)] = respelling(path, composed)
  styled
}

fn typewritten(path: Str) -> Text { path.replace("’", "'").replace("œ", "oe") }

// Returns `styled` if it's another spelling of the path.
inline fn respelling(path: Str, take styled: Text) -> Text? {
  claim if result is some(text) {
    text.size <= spelling.max_name_size and spelling.respells(text, path)
  }

  if styled == path or styled.size > spelling.max_name_size { return none }
  if spelling.is_respelled_path(styled, path) { styled } else { none }
}

// Returns a folder's hash in each index, and starts fetching the buckets that they're in.
inline fn KnownPaths.prepare_change(self, language: Language, folder: Size) -> [u64?; index_count] {
  var hashes: [u64?; index_count] = [none; index_count]
  for kind in index_kinds {
    hash = @hash_in(language, kind, folder) else continue
    @index(language, kind).prefetch(hash)
    hashes[kind.position()] = hash
  }

  hashes
}

// Returns the hash that one of the indexes has a folder under, or none if it doesn't have it.
simd fn KnownPaths.hash_in(self, language: Language, kind: IndexKind, folder: Size) -> u64? {
  match kind {
    :styled(style) => hashing.of_path(try @guessed_path(language, Guess { folder, style }))
    :loose => loose_hash.of_path(try @path(language, folder))
  }
}

// The folder's paths have to be kept already.
inline fn KnownPaths.add_to_index(
  edit self,
  language: Language,
  kind: IndexKind,
  hash: u64,
  folder: Size,
) {
  edit index = @index(language, kind)
  if index.has_room_for(folder) { index.add(hash, folder) } else { @rebuild_index(language, kind) }
}

// Returns false if the folder's paths weren't known.
pub simd fn KnownPaths.forget(edit self, folder: Size) -> Bool {
  require folder != root
  claim result == (old self).has(folder) and @differs_only_at(old self, folder)
  claim if result {
    every language: Language { @kept(language, folder) is none }
  } else {
    identical(self, old self)
  }

  if @path(:english, folder) is none { return false }
  for language in Language.all {
    for style in Style.all { @prefetch_path(language, Guess { folder, style }) }
  }

  hashes = [@prepare_change(:english, folder), @prepare_change(:french, folder)]
  for language in Language.all {
    store(edit @paths[Int(language)], folder, [none; style_count])
    for kind in index_kinds {
      if hashes[Int(language)][kind.position()] is some(hash) {
        @index(language, kind).remove(hash, folder)
      }
    }
  }

  true
}

fn KnownPaths.rebuild_index(edit self, language: Language, kind: IndexKind) {
  count = @paths[Int(language)][Int(Style.exact)].size
  var index = HashIndex.new(2 * @index(language, kind).size, count)
  for folder in root + 1..count {
    if @hash_in(language, kind, folder) is some(hash) { index.add(hash, folder) }
  }

  @index(language, kind) = index
}

inline fn KnownPaths.index(self, language: Language, kind: IndexKind) -> edit HashIndex {
  @indexes[Int(language)][kind.position()]
}

inline fn IndexKind.position(self) -> Int {
  match self {
    :styled(style) => Int(style)
    :loose => style_count
  }
}
