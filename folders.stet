// All of a volume's folders, which are known by number and kept in groups, and their known paths.
//
// Moving or renaming a folder changes the path of each folder in it. Those paths are all forgotten
// at once, but are learned again only as fast as changes earn credit for the work. So however often
// a large tree is moved, the average change costs little.
import ./group { Clash, Group }
import ./hashing { HashedName, HashedPath }
import ./known_paths { KnownPaths, root }
import ./language { Language }
import ./record { Fields, Member, Record, group_size }
import ./spelling

// Reading through a folder's entries costs one credit for each.
const credit_per_change = 64
const credit_per_path = 32

// A folder's path is only known if its parent's is. `unexplored` has the folders whose subfolders'
// paths are still to be learned, and `vacant` the numbers of folders that were removed.
pub type Folders {
  groups: List<Group>,
  pub readonly known: KnownPaths,
  subfolder_counts: List<Size>,
  vacant: List<Size>,
  unexplored: Set<Size>,
  credit: Int,
}

// Where an entry's record is. It's good until an entry is removed, replaced or moved.
pub data Place { folder: Size, offset: Size }

pub type Shortcut = found(Place) | absent | unknown_path

// The root has a nameless entry in a folder that no path leads to, so that reading it needs no
// special case.
pub const root_place = Place { folder: 0, offset: 0 }

pub fn Folders.new() -> Folders {
  var folders = Folders {
    groups: [],
    known: KnownPaths.new(),
    subfolder_counts: [],
    vacant: [],
    unexplored: Set(),
    credit: 0,
  }

  folders.open()
  folders.add(root_place.folder, Fields { node: :folder(root), names: ["", ""] }) catch _ {
    panic("nothing clashes in an empty folder")
  }

  folders
}

// Returns the number that a new folder has to be given.
pub fn Folders.next_number(self) -> Size { @vacant.last() else @subfolder_counts.size }

pub fn Folders.size(self, folder: Size) -> Size { @group(folder).size(member(folder)) }
pub fn Folders.is_empty(self, folder: Size) -> Bool { @group(folder).is_empty(member(folder)) }

pub inline fn Folders.record(self, place: Place) -> Record {
  @group(place.folder).record(place.offset)
}

pub inline fn Folders.find(self, folder: Size, language: Language, name: Str) -> Place? {
  if name.size > spelling.max_name_size { return none }
  Place { folder, offset: try @group(folder).find(member(folder), language, HashedName(name)) }
}

// Looks for a name in the folder that has exactly this path. With `is_translating`, it also starts
// fetching that folder's path in the other language.
//
// Nearly all of its time goes in waiting for memory, three times over. So the steps are in an order
// that starts each fetch as early as it can, and the guess at the folder is only checked at the
// end.
pub inline fn Folders.find_by_path(
  self,
  language: Language,
  parent: Str,
  name: Str,
  is_translating: Bool = false,
) -> Shortcut {
  if name.size > spelling.max_name_size { return :unknown_path }
  hashed_path = HashedPath(parent)
  @known.prefetch_guess(language, hashed_path)
  hashed_name = HashedName(name)

  folder = @known.guess(language, hashed_path) else return :unknown_path
  @known.prefetch_header(language, folder)
  if is_translating { @known.prefetch_header(language.other(), folder) }
  @group(folder).prefetch_bucket(member(folder), language, hashed_name)

  @known.prefetch_path(language, folder)
  if is_translating { @known.prefetch_path(language.other(), folder) }
  offset = @group(folder).find(member(folder), language, hashed_name)
  if not @known.is_path_of(folder, language, parent) { return :unknown_path }
  :found(Place { folder, offset: offset else return :absent })
}

// Calls `visit` with each entry of a folder, in a language's alphabetical order.
pub inline fn Folders.for_each(self, folder: Size, language: Language, visit: fn(Place, Record)) {
  group = @group(folder)
  for offset in group.offsets(member(folder), language) {
    visit(Place { folder, offset }, group.record(offset))
  }
}

pub inline fn Folders.prefetch_tables(self, folder: Size) {
  @group(folder).prefetch_tables(member(folder))
}

// Adds an entry for a new file, or for a new folder that has the next number.
pub fn Folders.add(edit self, parent: Size, fields: Fields) fails Clash {
  @group(parent).add(member(parent), fields)
  if fields.node is :folder(folder) {
    @open()
    @subfolder_counts[parent] += 1
    @learn_path(folder, parent, fields)
  }

  @catch_up()
}

// Changes an entry's names, or the number of a file's contents.
pub fn Folders.replace(edit self, place: Place, fields: Fields) fails Clash {
  @group(place.folder).replace(member(place.folder), place.offset, fields)
  if fields.node is :folder(folder) {
    @forget_paths(folder)
    @learn_path(folder, place.folder, fields)
  }

  @catch_up()
}

// Moves an entry to another folder, which mustn't be inside it.
pub fn Folders.move(edit self, place: Place, target: Size) fails Clash {
  text = copy @record(place).packed()
  fields = Record { text }.fields()
  @group(target).add(member(target), fields)
  @group(place.folder).remove(member(place.folder), place.offset)
  if fields.node is :folder(folder) {
    @subfolder_counts[place.folder] -= 1
    @subfolder_counts[target] += 1
    @forget_paths(folder)
    @learn_path(folder, target, fields)
  }

  @catch_up()
}

// Removes the entry of a file or of an empty folder.
pub fn Folders.remove(edit self, place: Place) {
  if @record(place).node() is :folder(folder) {
    @subfolder_counts[place.folder] -= 1
    @forget_paths(folder)
    @vacant.push(folder)
  }

  @group(place.folder).remove(member(place.folder), place.offset)
  @catch_up()
}

// Starts an empty folder, with the next number.
fn Folders.open(edit self) {
  if @vacant.pop() is not none { return }
  folder = @subfolder_counts.size
  if member(folder) == 0 { @groups.push(Group.new()) }
  @group(folder).add_member()
  @subfolder_counts.push(0)
}

// Learns a folder's path, or if there's no credit, leaves that for later.
fn Folders.learn_path(edit self, folder: Size, parent: Size, fields: Fields) {
  if @credit < 0 {
    @unexplored.add(parent)
  } else if @known.learn(folder, parent, fields.shown_names()) and @subfolder_counts[folder] > 0 {
    @unexplored.add(folder)
  }
}

// Forgets the path of a folder, and of each folder in it.
fn Folders.forget_paths(edit self, top: Size) {
  var pending: List<Size> = [top]
  while pending.pop() is some(folder) {
    if not @known.forget(folder) { continue }
    for place in @read_subfolders(folder) { pending.push(folder_number(@record(place))) }
  }
}

// Earns the credit for one change, and spends what it can on paths that are still to be learned.
inline fn Folders.catch_up(edit self) {
  @credit += credit_per_change
  while not @unexplored.is_empty() and @credit > 0 { @explore_next() }
}

fn Folders.explore_next(edit self) {
  parent = @unexplored.key_at(@unexplored.size - 1)
  @unexplored.swap_remove(parent)
  if @known.path(:english, parent) is none { return }
  for place in @read_subfolders(parent) {
    record = @groups[parent / group_size].record(place.offset)
    folder = folder_number(record)
    if not @known.learn(folder, parent, record.fields().shown_names()) { continue }
    @credit -= credit_per_path
    if @subfolder_counts[folder] > 0 { @unexplored.add(folder) }
  }
}

// Returns the places of a folder's subfolders, and pays for reading through it.
fn Folders.read_subfolders(edit self, folder: Size) -> List<Place> {
  if @subfolder_counts[folder] == 0 { return [] }
  var places = List<Place>()
  @credit -= @size(folder)
  @for_each(folder, :english, (place, record) => {
    if record.kind() == :folder { places.push(place) }
  })

  places
}

fn folder_number(record: Record) -> Size {
  :folder(number) = record.node() else panic("this is a folder's record")
  number
}

inline fn Folders.group(self, folder: Size) -> edit Group { @groups[folder / group_size] }

inline fn member(folder: Size) -> Member { folder % group_size }
