// All of a volume's folders, which are known by number and kept in groups. After each change to
// them, path_learning.stet sees to their known paths.
part path_learning, proofs/folders

import ./group { Clash, Group }
import ./hashing { HashedName, HashedPath }
import ./known_paths { Guess, KnownPaths }
import ./language { Language }
import ./loose_hash
import ./record { Fields, Item, Member, Record, group_size, root }
import ./slots { Offsets }
import ./spelling { StandardName }
import ./tree { Depth, Filing, Tree, filed, is_named, root_filing }

// A volume with more groups than this is unlikely to stay in the processor's cache.
pub const cached_groups = 16

// `homes` leads up the tree, by a folder's number, and `vacant` has the numbers of folders that
// were removed. The last two fields are described in tree.stet.
pub type Folders {
  groups: List<Group>,
  pub readonly known: KnownPaths,
  homes: List<Home>,
  subfolder_counts: List<Size>,
  vacant: List<Size>,
  backlog: Backlog,
  own_filings: ProofOnly<List<Filing?>>,
  depths: ProofOnly<List<Depth>>,
}

Folders is Equal {
  fn equals(self, other: Folders) -> Bool {
    (@groups == other.groups and @known == other.known and @homes == other.homes)
      and (@subfolder_counts == other.subfolder_counts and @vacant == other.vacant)
      and @backlog == other.backlog
  }
}

// Where an entry's record is. It's good until an entry is removed, replaced or moved.
pub data Place { folder: Size, offset: Size }

// The folder that a folder is in, and a name that finds it there.
data Home { parent: Size, language: Language, name: Text }

const no_home = Home { parent: 0, language: :english, name: "" }

pub type Shortcut = found(Place) | absent | unknown_path

// The root has a nameless entry in a folder that no path leads to, so that reading it needs no
// special case.
pub const root_place = Place { folder: 0, offset: 0 }

pub spec fn Folders.tree(self) -> Tree {
  Tree { groups: @groups, own_filings: @own_filings, depths: @depths }
}

// Whether the folders make a tree, and the counts, the vacant numbers and the homes agree with it.
pub spec fn Folders.is_a_tree(self) -> Bool {
  is_accounted_for(@tree(), @subfolder_counts, @vacant) and are_housed(@tree(), @homes)
}

// Whether they do, and no kept path is stale.
pub spec fn Folders.is_valid(self) -> Bool { @is_a_tree() and are_fresh(@known, @tree(), []) }

// Whether a place has one of the volume's filings.
pub spec fn Folders.has_at(self, place: Place) -> Bool { is_at(@groups, place) }

pub spec fn Folders.filing(self, place: Place) -> Filing {
  Filing { folder: place.folder, item: item_at(@groups, place) }
}

// Whether `found` has the entry of a folder that goes by this name, or is none because none does.
pub spec fn Folders.is_answer(
  self,
  folder: Size,
  language: Language,
  name: [u8],
  found: Place?,
) -> Bool {
  if found is some(place) {
    @has_at(place)
      and @tree().has(@filing(place))
      and @filing(place).goes_by(folder, language, name)
  } else {
    every filing: Filing {
      not @tree().has(filing) or not filing.goes_by(folder, language, name)
    }
  }
}

// Whether a shortcut has the answer for a name in the folder whose path is spelled as `parent`.
pub spec fn Folders.is_shortcut(
  self,
  language: Language,
  parent: [u8],
  name: [u8],
  shortcut: Shortcut,
) -> Bool {
  match shortcut {
    :found(place) => @known.is_kept_as(language, place.folder, parent)
      and @is_answer(place.folder, language, name, place)
    :absent => any folder: Size {
      @known.is_kept_as(language, folder, parent) and @is_answer(folder, language, name, none)
    }
    :unknown_path => true
  }
}

pub fn Folders.new() -> Folders {
  claim if spelling.shortcuts_hold() {
    result.is_valid()
      and every filing: Filing { result.tree().has(filing) == (filing == root_filing()) }
  }

  var group = Group.new()
  group.add_member()
  group.add_member()
  group.add(root_place.folder, Fields { serial: 0, node: :folder(root), names: ["", ""] }) catch _ {
    panic("nothing clashes in an empty folder")
  }

  folders = Folders {
    groups: [group],
    known: KnownPaths.new(),
    homes: [no_home, no_home],
    subfolder_counts: [1, 0],
    vacant: [],
    backlog: Backlog {},
    own_filings: proof_only([none, some(root_filing())]),
    depths: proof_only([]),
  }

  prove if spelling.shortcuts_hold() {
    every filing: Filing { folders.tree().has(filing) == (filing == root_filing()) }
  }

  prove if spelling.shortcuts_hold() { folders.tree().is_valid() }
  prove are_fresh(folders.known, folders.tree(), [])
  folders
}

// Returns the number that a new folder has to be given.
pub fn Folders.next_number(self) -> Size {
  claim if @is_a_tree() { result > root and @tree().filing_of(result) is none }

  @vacant.last() else @subfolder_counts.size
}

pub fn Folders.size(self, folder: Size) -> Size { @group(folder).size(member(folder)) }

pub fn Folders.is_empty(self, folder: Size) -> Bool {
  claim if @is_a_tree() { result == @tree().is_empty(folder) }

  proof if @is_a_tree() { a_folder_is_in_its_group(@tree(), folder) }
  @group(folder).is_empty(member(folder))
}

pub inline fn Folders.record(self, place: Place) -> Record {
  claim result.item() == @filing(place).item
  claim if @is_a_tree() and @has_at(place) { result.is_whole() and @tree().has(@filing(place)) }

  proof if @is_a_tree() { a_folder_is_in_its_group(@tree(), place.folder) }
  @group(place.folder).record(place.offset)
}

pub inline fn Folders.find(self, folder: Size, language: Language, name: Str) -> Place? {
  claim if @is_a_tree() { @is_answer(folder, language, name, result) }

  proof if @is_a_tree() { a_folder_is_in_its_group(@tree(), folder) }
  if name.size > spelling.max_name_size { return none }
  Place { folder, offset: try @group(folder).find(member(folder), language, HashedName(name)) }
}

// Returns the place of a folder's own entry.
pub fn Folders.place_of(self, folder: Size) -> Place {
  claim if @is_a_tree() and @tree().filing_of(folder) is some(own) {
    @has_at(result) and @filing(result) == own
  }

  home = @homes[folder]
  place = @find(home.parent, home.language, home.name) else panic("a folder is in its parent")
  proof if @is_a_tree() and @tree().filing_of(folder) is some(own) {
    tree.no_two_filings_clash(@tree(), own, @filing(place))
  }

  place
}

// Looks for a name in the folder that has this path in one of the kept styles. With
// `is_translating`, only the exact path will do, and it also starts fetching that folder's path in
// the other language.
//
// Nearly all of its time goes in waiting for memory, three times over. So the steps are in an order
// that starts each fetch as early as it can, and the guess at the folder is only checked at the
// end.
pub inline fn Folders.find_by_path(
  self,
  language: Language,
  parent: Str,
  name: Str,
  is_translating: Bool = false,
) -> Shortcut {
  claim if is_translating and result is :found(place) {
    @known.kept(language, place.folder) == parent
  }

  claim if @is_a_tree() { @is_shortcut(language, parent, name, result) }

  if name.size > spelling.max_name_size { return :unknown_path }
  hashed_path = HashedPath(parent)
  @known.prefetch_guess(language, hashed_path)
  hashed_name = HashedName(name)

  guess = @known.guess(language, hashed_path) else return :unknown_path
  if is_translating and guess.style != :exact { return :unknown_path }
  folder = guess.folder
  @known.prefetch_header(language, guess)
  if is_translating { @known.prefetch_header(language.other(), guess) }
  @group(folder).prefetch_bucket(member(folder), language, hashed_name.hash)
  standard = @prepare_respelling(folder, language, name)

  @known.prefetch_path(language, guess)
  if is_translating { @known.prefetch_path(language.other(), guess) }
  offset = @group(folder).find(member(folder), language, hashed_name, standard)
  if not @known.is_right(guess, language, parent) { return :unknown_path }
  proof if @is_a_tree() { a_folder_is_in_its_group(@tree(), folder) }
  prove if @is_a_tree() and offset is none { @is_answer(folder, language, name, none) }
  :found(Place { folder, offset: offset else return :absent })
}

// A name that isn't simple is under a second hash, which is needed unless it's found exactly as it
// was typed. On a large volume, there's time to work that out while the first bucket is fetched.
inline fn Folders.prepare_respelling(
  self,
  folder: Size,
  language: Language,
  name: Str,
) -> StandardName? {
  from name
  require name.size <= spelling.max_name_size
  claim if result is some(standard) { standard.text == name }

  if @groups.size <= cached_groups or not spelling.looks_unusual(name) { return none }
  standard = StandardName(name)
  @group(folder).prefetch_bucket(member(folder), language, standard.hash)
  standard
}

// Like `find_by_path`, for a folder's path that's spelled some other way.
pub simd fn Folders.find_by_loose_path(
  self,
  language: Language,
  parent: Str,
  name: Str,
) -> Shortcut {
  claim if @is_a_tree() { @is_shortcut(language, parent, name, result) }

  if parent.size > known_paths.max_path_size or name.size > spelling.max_name_size {
    return :unknown_path
  }

  hash = loose_hash.of_path(parent)
  @known.prefetch_loose_guesses(language, hash)
  wanted = StandardName(name)
  for folder in @known.loose_guesses(language, hash) {
    @known.prefetch_header(language, Guess { folder })
    @group(folder).prefetch_bucket(member(folder), language, wanted.hash)
    @known.prefetch_path(language, Guess { folder })
    @group(folder).prefetch_records(member(folder), language, wanted.hash)
    if not @known.is_spelling_of(folder, language, parent) { continue }
    offset = @group(folder).find_standard(member(folder), language, wanted)
    proof if @is_a_tree() { a_folder_is_in_its_group(@tree(), folder) }
    prove if @is_a_tree() and offset is none { @is_answer(folder, language, name, none) }
    return :found(Place { folder, offset: offset else return :absent })
  }

  :unknown_path
}

// Goes through the offsets of a folder's entries, in a language's alphabetical order.
pub inline fn Folders.offsets(self, folder: Size, language: Language) -> Offsets {
  claim if @is_a_tree() { @is_listing(folder, language, result.remaining()) }

  proof if @is_a_tree() { a_folder_is_in_its_group(@tree(), folder) }
  @group(folder).offsets(member(folder), language)
}

// Whether these are the offsets of all of a folder's entries, in order.
pub spec fn Folders.is_listing(self, folder: Size, language: Language, offsets: [Size]) -> Bool {
  (every offset in offsets { @has_at(Place { folder, offset }) })
    and (every filing: Filing {
      (@tree().has(filing) and filing.folder == folder)
        == any offset in offsets { @filing(Place { folder, offset }) == filing }
    })
    and every j in 0..offsets.size {
      every i in 0..j {
        @filing(Place { folder, offset: offsets[i] }).item
          .key(language)
          .less(@filing(Place { folder, offset: offsets[j] }).item.key(language))
      }
    }
}

pub inline fn Folders.prefetch_tables(self, folder: Size) {
  @group(folder).prefetch_tables(member(folder))
}

// Adds an entry for a new file, or for a new folder that has the next number.
pub fn Folders.add(edit self, parent: Size, fields: Fields) fails Clash {
  spec added = Filing { folder: parent, item: fields.item() }
  spec was_valid = (old self).is_valid()
    and (old self).tree().allows(none, added)
    and if fields.node is :folder(number) { number == (old self).next_number() }

  claim if fails { identical(self, old self) }
  claim if was_valid { fails == (old self).tree().is_taken(added, none) }
  claim if was_valid and succeeds {
    @is_valid() and @tree().differs_by((old self).tree(), none, added)
  }

  add_to(edit @groups, parent, fields)
  @settle(fields, none, parent, proof_only(old self), proof_only(none))
}

// Changes an entry's names, or the number of a file's contents.
pub fn Folders.replace(edit self, place: Place, fields: Fields) fails Clash {
  spec before = (old self).filing(place)
  spec after = Filing { folder: place.folder, item: fields.item() }
  spec was_valid =
    (old self).is_valid() and (old self).has_at(place) and (old self).tree().allows(before, after)

  claim if fails { identical(self, old self) }
  claim if was_valid { fails == (old self).tree().is_taken(after, before) }
  claim if was_valid and succeeds {
    @is_valid() and @tree().differs_by((old self).tree(), before, after)
  }

  replace_in(edit @groups, place, fields)
  @settle(fields, place.folder, place.folder, proof_only(old self), proof_only(before))
}

// Moves an entry to another folder, which mustn't be inside it.
pub fn Folders.move(edit self, place: Place, target: Size) fails Clash {
  spec before = (old self).filing(place)
  spec after = Filing { folder: target, item: before.item }
  spec was_valid = (old self).is_valid()
    and (old self).has_at(place)
    and (old self).tree().allows(before, after)
    and target != place.folder

  claim if fails { identical(self, old self) }
  claim if was_valid { fails == (old self).tree().is_taken(after, none) }
  claim if was_valid and succeeds {
    @is_valid() and @tree().differs_by((old self).tree(), before, after)
  }

  entry = @record(place).owned()
  fields = entry.fields()
  prove if was_valid { fields.item() == before.item }
  add_to(edit @groups, target, fields)
  remove_from(edit @groups, place)
  @settle(fields, place.folder, target, proof_only(old self), proof_only(before))
}

// Removes the entry of a file or of an empty folder.
pub fn Folders.remove(edit self, place: Place) {
  spec removed = (old self).filing(place)
  spec was_valid =
    (old self).is_valid() and (old self).has_at(place) and (old self).tree().allows(removed, none)

  claim if was_valid {
    @is_valid() and @tree().differs_by((old self).tree(), removed, none)
  }

  node = @record(place).node()
  remove_from(edit @groups, place)
  if node is :folder(folder) {
    @homes[folder] = no_home
    @subfolder_counts[place.folder] -= 1
    @vacant.push(folder)
    @own_filings = proof_only(with_filing(@own_filings, folder, none))
  }

  proof if was_valid { a_change_is_accounted_for(old self, self, removed, none) }
  if node is :folder(folder) { @forget_paths(folder) }
  @catch_up()
}

// Brings all else up to date, once the groups have an entry in `parent`. Unless it's new, it was in
// `source`, which may be the same folder. `lost` is the filing that it had `before`.
inline fn Folders.settle(
  edit self,
  fields: Fields,
  source: Size?,
  parent: Size,
  before: ProofOnly<Folders>,
  lost: ProofOnly<Filing?>,
) {
  spec gained = Filing { folder: parent, item: fields.item() }
  spec was_valid = (old self).has_only_refiled(before, lost, gained) and source == lost?.folder

  claim if was_valid {
    @is_valid() and @tree().differs_by(before.tree(), lost, gained)
  }

  if fields.node is :folder(folder) {
    if source is some(left) { @subfolder_counts[left] -= 1 } else { @open() }
    @subfolder_counts[parent] += 1
    @homes[folder] = Home.new(parent, fields)
    @depths = proof_only(before.tree().deepened(folder, parent, @subfolder_counts.size))
    @own_filings = proof_only(with_filing(@own_filings, folder, gained))
  }

  proof if was_valid { a_change_is_accounted_for(before, self, lost, gained) }
  if fields.node is :folder(folder) {
    if source is not none { @forget_paths(folder) }
    @learn_path(folder, parent, fields)
  }

  @catch_up()
}

// It has the shorter name, so that climbing a path never pays for long names in the other language.
inline fn Home.new(parent: Size, fields: Fields) -> Home {
  claim is_home_of(result, Filing { folder: parent, item: fields.item() })

  is_french_shorter = fields.name(:french).size < fields.name(:english).size
  language: Language = if is_french_shorter { :french } else { :english }
  Home { parent, language, name: fields.name(language) }
}

inline fn add_to(edit groups: [Group], folder: Size, fields: Fields) fails Clash {
  spec added = Filing { folder, item: fields.item() }

  claim if fails { identical(groups, old groups) }
  claim if are_valid(old groups) { fails == bare(old groups).is_taken(added, none) }
  claim if are_valid(old groups) and succeeds {
    are_valid(groups)
      and bare(groups).differs_by(bare(old groups), none, added)
      and every place: Place {
        if is_at(old groups, place) {
          is_at(groups, place) and item_at(groups, place) == item_at(old groups, place)
        }
      }
  }

  proof if folder / group_size < groups.size {
    tree.a_group_knows_what_is_taken(bare(groups), added, none)
  }

  groups[folder / group_size].add(member(folder), fields)
  proof if are_valid(old groups) {
    tree.a_group_changes_its_filings(bare(old groups), bare(groups), folder, none, added.item)
  }
}

inline fn replace_in(edit groups: [Group], place: Place, fields: Fields) fails Clash {
  spec before = Filing { folder: place.folder, item: item_at(old groups, place) }
  spec after = Filing { folder: place.folder, item: fields.item() }
  spec was_valid = are_valid(old groups) and is_at(old groups, place) and before != root_filing()

  claim if fails { identical(groups, old groups) }
  claim if was_valid { fails == bare(old groups).is_taken(after, before) }
  claim if was_valid and succeeds {
    are_valid(groups) and bare(groups).differs_by(bare(old groups), before, after)
  }

  proof if was_valid {
    tree.a_group_knows_what_is_taken(bare(groups), after, before.item)
  }

  groups[place.folder / group_size].replace(member(place.folder), place.offset, fields)
  proof if was_valid {
    tree.a_group_changes_its_filings(
      bare(old groups),
      bare(groups),
      place.folder,
      before.item,
      after.item,
    )
  }
}

inline fn remove_from(edit groups: [Group], place: Place) {
  spec removed = Filing { folder: place.folder, item: item_at(old groups, place) }
  spec was_valid = are_valid(old groups) and is_at(old groups, place) and removed != root_filing()

  claim if was_valid {
    are_valid(groups) and bare(groups).differs_by(bare(old groups), removed, none)
  }

  groups[place.folder / group_size].remove(member(place.folder), place.offset)
  proof if was_valid {
    tree.a_group_changes_its_filings(
      bare(old groups),
      bare(groups),
      place.folder,
      removed.item,
      none,
    )
  }
}

// Starts an empty folder, with the next number.
fn Folders.open(edit self) {
  claim if are_valid(old @groups) { are_valid(@groups) }
  claim bare(@groups).differs_by(bare(old @groups), none, none)
  claim if (old @vacant).is_empty() {
    @vacant.is_empty() and @subfolder_counts == old @subfolder_counts + [0]
  } else {
    @vacant == (old @vacant)[..(old @vacant).size - 1]
      and @subfolder_counts == old @subfolder_counts
  }

  claim @homes == if (old @vacant).is_empty() { old @homes + [no_home] } else { old @homes }

  if @vacant.pop() is not none { return }
  folder = @subfolder_counts.size
  if member(folder) == 0 { @groups.push(Group.new()) }
  @groups[folder / group_size].add_member()
  @homes.push(no_home)
  @subfolder_counts.push(0)
}

inline fn Folders.group(self, folder: Size) -> edit Group { @groups[folder / group_size] }

inline fn member(folder: Size) -> Member { folder % group_size }
