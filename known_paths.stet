// The whole paths of folders, in both languages, so that a lookup can skip to a path's last name.
//
// It's only a shortcut. A folder may be missing from it, and a rare spelling of a path doesn't
// match, so a caller has to be ready to follow the names one by one.
import unicode
import ./hash_index { Candidates, HashIndex }
import ./hashing { HashedPath }
import ./language { Language }
import ./loose_hash
import ./scanning
import ./spelling

// Longer paths aren't kept, or a deep tree's would take memory by the square of its depth.
pub const max_path_size = loose_hash.max_path_size

// The root's path is empty here, so that every other is its parent's, a slash and a name.
pub const root = 1

// Each field is by language, and each list of paths is by folder. A folder has both or neither.
//
// Some systems send each accent apart from its letter. That respells nearly every French path, so
// `decomposed` also has each path that way, if it differs. `indexes` has a `Guess` for each of
// both.
pub type KnownPaths {
  paths: [List<Text?>; 2],
  decomposed: [List<Text?>; 2],
  indexes: [HashIndex; 2],
  loose_indexes: [HashIndex; 2],
}
  claim every language: Language {
    every folder: Size {
      if @decomposed[Int(language)].get(folder) is some(some(apart)) {
        @is_kept_as(language, folder, apart)
      }
    }
  }

// A folder, and which of its two spellings a path may be.
pub data Guess { folder: Size, is_decomposed: Bool = false }

// What a folder is indexed under, in one language.
data Hashes { exact: u64, decomposed: u64?, loose: u64 }

pub spec fn KnownPaths.kept(self, language: Language, folder: Size) -> Text? {
  opaque
  @paths[Int(language)].get(folder) else none
}

// Whether this is a folder's kept path, or another spelling of it.
pub spec fn KnownPaths.is_kept_as(self, language: Language, folder: Size, path: [u8]) -> Bool {
  @kept(language, folder) is some(known)
    and (path == known or (path.size <= spelling.max_name_size and spelling.respells(path, known)))
}

pub spec fn KnownPaths.has(self, folder: Size) -> Bool { @kept(:english, folder) is not none }

pub spec fn KnownPaths.differs_only_at(self, before: KnownPaths, folder: Size) -> Bool {
  every language: Language {
    every other: Size {
      other == folder or @kept(language, other) == before.kept(language, other)
    }
  }
}

pub fn KnownPaths.new() -> KnownPaths {
  claim every language: Language {
    every folder: Size {
      result.kept(language, folder) == if folder == root { some("") } else { none }
    }
  }

  paths: List<Text?> = [none, ""]
  indexes = [HashIndex.new(0, 0), HashIndex.new(0, 0)]
  KnownPaths { paths: [paths, paths], decomposed: [[], []], indexes, loose_indexes: indexes }
}

pub inline fn KnownPaths.path(self, language: Language, folder: Size) -> Str? {
  claim result == @kept(language, folder)

  try try @paths[Int(language)].get(folder)
}

// Returns the folder that has exactly this path.
pub inline fn KnownPaths.find(self, language: Language, path: Str) -> Size? {
  claim if result is some(folder) {
    @kept(language, folder) == path or (path.is_empty() and folder == root)
  }

  if path.size > max_path_size { return none }
  guess = try @search(language, HashedPath(path), each => {
    not each.is_decomposed and @is_right(each, language, path)
  })

  guess.folder
}

// Returns a folder that very likely has this path. Only `is_right` can say for sure.
pub inline fn KnownPaths.guess(self, language: Language, path: HashedPath) -> Guess? {
  @search(language, path, _ => true)
}

pub inline fn KnownPaths.prefetch_guess(self, language: Language, path: HashedPath) {
  @indexes[Int(language)].prefetch(path.hash)
}

// Returns the folders whose paths may have this loose hash. Only `is_spelling_of` can say for sure.
pub inline fn KnownPaths.loose_guesses(self, language: Language, hash: u64) -> Candidates {
  @loose_indexes[Int(language)].candidates(hash)
}

pub inline fn KnownPaths.prefetch_loose_guesses(self, language: Language, hash: u64) {
  @loose_indexes[Int(language)].prefetch(hash)
}

pub inline fn KnownPaths.prefetch_header(self, language: Language, guess: Guess) {
  @spellings(language, guess).prefetch(guess.folder)
}

pub inline fn KnownPaths.prefetch_path(self, language: Language, guess: Guess) {
  if @guessed_path(language, guess) is some(path) { scanning.prefetch(path) }
}

pub inline fn KnownPaths.is_right(self, guess: Guess, language: Language, path: Str) -> Bool {
  claim guess.is_decomposed or result == (@kept(language, guess.folder) == path)
  claim if result { @is_kept_as(language, guess.folder, path) }

  @guessed_path(language, guess) is some(known) and scanning.is_same_path(path, known)
}

inline fn KnownPaths.spellings(self, language: Language, guess: Guess) -> [Text?] {
  if guess.is_decomposed { @decomposed[Int(language)] } else { @paths[Int(language)] }
}

inline fn KnownPaths.guessed_path(self, language: Language, guess: Guess) -> Str? {
  try try @spellings(language, guess).get(guess.folder)
}

pub inline fn KnownPaths.is_spelling_of(self, folder: Size, language: Language, path: Str) -> Bool {
  require path.size <= max_path_size
  claim if result { @is_kept_as(language, folder, path) }

  @path(language, folder) is some(known) and spelling.is_respelled_path(path, known)
}

inline fn KnownPaths.search(
  self,
  language: Language,
  path: HashedPath,
  is_wanted: fn(Guess) -> Bool,
) -> Guess? {
  if path.text.is_empty() { return Guess { folder: root } }
  for number in @indexes[Int(language)].candidates(path.hash) {
    guess = Guess { folder: number / 2, is_decomposed: number % 2 == 1 }
    if is_wanted(guess) { return guess }
  }

  none
}

// Returns the number that an index has a guess as.
inline fn Guess.number(self) -> Size { 2 * @folder + Int(@is_decomposed) }

// Works out a folder's paths from its parent's. Returns false if they were known, or still aren't.
pub simd fn KnownPaths.learn(edit self, folder: Size, parent: Size, names: [Str; 2]) -> Bool {
  claim result or identical(self, old self)
  claim if result {
    not (old self).has(folder) and @differs_only_at(old self, folder)
  }

  claim every language: Language {
    if result {
      (old self).kept(language, parent) is some(above)
        and @kept(language, folder) is some(path)
        and path == above + "/" + names[Int(language)]
    }
  }

  if @path(:english, folder) is not none { return false }
  for language in Language.all {
    above = @path(language, parent) else return false
    if above.size + 1 + names[Int(language)].size > max_path_size { return false }
  }

  for language in Language.all {
    above = @path(language, parent) else panic("that was checked above")
    @keep(language, folder, join(above, names[Int(language)]))
  }

  hashes = [@prepare_change(:english, folder), @prepare_change(:french, folder)]
  for side in 0..2 { @index(side, folder, hashes[side]) }
  true
}

inline fn KnownPaths.keep(edit self, language: Language, folder: Size, take path: Text) {
  claim every each: Language {
    every other: Size {
      @kept(each, other)
        == if each == language and other == folder {
          some(path)
        } else {
          (old self).kept(each, other)
        }
    }
  }

  side = Int(language)
  largest = Guess { folder, is_decomposed: true }.number()
  if not @indexes[side].has_room_for(largest) { @rebuild_index(language, folder) }
  @decomposed[side].grow_to(folder + 1, none)
  @decomposed[side][folder] = decompose(path)
  @paths[side].grow_to(folder + 1, none)
  @paths[side][folder] = path
}

// Returns a path with each accent apart from its letter, if that's another spelling of it.
inline fn decompose(path: Str) -> Text? {
  claim if result is some(apart) {
    apart.size <= spelling.max_name_size and spelling.respells(apart, path)
  }

  if path.is_ascii() { return none }
  apart = unicode.nfd(path)
  if apart == path or apart.size > spelling.max_name_size { return none }
  if spelling.is_respelled_path(apart, path) { apart } else { none }
}

// Hashes a folder's paths, and starts fetching the buckets that adding or removing it needs.
simd fn KnownPaths.prepare_change(self, language: Language, folder: Size) -> Hashes {
  path = @path(language, folder) else panic("a folder has both paths or neither")
  apart = @guessed_path(language, Guess { folder, is_decomposed: true })
  hashes = Hashes {
    exact: hashing.of_path(path),
    decomposed: apart.map(text => hashing.of_path(text)),
    loose: loose_hash.of_path(path),
  }

  @indexes[Int(language)].prefetch(hashes.exact)
  if hashes.decomposed is some(hash) { @indexes[Int(language)].prefetch(hash) }
  @prefetch_loose_guesses(language, hashes.loose)
  hashes
}

inline fn KnownPaths.index(edit self, side: Int, folder: Size, hashes: Hashes) {
  @indexes[side].add(hashes.exact, Guess { folder }.number())
  @loose_indexes[side].add(hashes.loose, folder)
  hash = hashes.decomposed else return
  @indexes[side].add(hash, Guess { folder, is_decomposed: true }.number())
}

inline fn KnownPaths.unindex(edit self, side: Int, folder: Size, hashes: Hashes) {
  @indexes[side].remove(hashes.exact, Guess { folder }.number())
  @loose_indexes[side].remove(hashes.loose, folder)
  hash = hashes.decomposed else return
  @indexes[side].remove(hash, Guess { folder, is_decomposed: true }.number())
}

// Returns false if the folder's paths weren't known.
pub simd fn KnownPaths.forget(edit self, folder: Size) -> Bool {
  require folder != root
  claim result == (old self).has(folder) and @differs_only_at(old self, folder)
  claim if result {
    every language: Language { @kept(language, folder) is none }
  } else {
    identical(self, old self)
  }

  if @path(:english, folder) is none { return false }
  for language in Language.all {
    @prefetch_path(language, Guess { folder })
    @prefetch_path(language, Guess { folder, is_decomposed: true })
  }

  hashes = [@prepare_change(:english, folder), @prepare_change(:french, folder)]
  for side in 0..2 {
    @paths[side][folder] = none
    @decomposed[side][folder] = none
    @unindex(side, folder, hashes[side])
  }

  true
}

// Returns the path of something in a folder.
pub inline fn join(folder_path: Str, name: Str) -> Text {
  claim result == folder_path + "/" + name

  var path = ""
  path.reserve(folder_path.size + 1 + name.size)
  path.add(folder_path)
  path.push('/')
  path.add(name)
  path
}

simd fn KnownPaths.rebuild_index(edit self, language: Language, new_folder: Size) {
  side = Int(language)
  count = @paths[side].size
  largest = Guess { folder: max(count, new_folder), is_decomposed: true }.number()
  @indexes[side] = HashIndex.new(2 * @indexes[side].size, largest)
  @loose_indexes[side] = @indexes[side]
  for folder in root + 1..count {
    if @paths[side][folder] is none { continue }
    @index(side, folder, @prepare_change(language, folder))
  }
}
