// All of a volume's folders, which are known by number and kept in groups.
import ./group { Clash, Group }
import ./language { Language }
import ./record { Fields, Member, Record, group_size }
import ./spelling

// `count` includes the numbers in `vacant`, which are those of folders that were removed.
pub type Folders { groups: List<Group>, count: Size, vacant: List<Size> }

// Where an entry's record is. It's good until an entry is removed or replaced.
pub data Place { folder: Size, offset: Size }

pub fn Folders.new() -> Folders { Folders { groups: [], count: 0, vacant: [] } }

// Returns the number that the next call of `open` will use.
pub fn Folders.next_number(self) -> Size { @vacant.last() else @count }

// Starts an empty folder.
pub fn Folders.open(edit self) {
  if @vacant.pop() is not none { return }
  if member(@count) == 0 { @groups.push(Group.new()) }
  @group(@count).add_member()
  @count += 1
}

// Frees the number of an empty folder.
pub fn Folders.close(edit self, folder: Size) { @vacant.push(folder) }

pub fn Folders.is_empty(self, folder: Size) -> Bool { @group(folder).is_empty(member(folder)) }

pub inline fn Folders.record(self, place: Place) -> Record {
  @group(place.folder).record(place.offset)
}

pub inline fn Folders.find(self, folder: Size, language: Language, name: Str) -> Place? {
  if name.size > spelling.max_name_size { return none }
  Place { folder, offset: try @group(folder).find(member(folder), language, name) }
}

// Returns what `convert` makes of each entry's place, in a language's alphabetical order.
pub inline fn Folders.map<T>(
  self,
  folder: Size,
  language: Language,
  convert: fn(Place) -> T,
) -> List<T> {
  @group(folder).map(member(folder), language, offset => convert(Place { folder, offset }))
}

pub fn Folders.add(edit self, folder: Size, fields: Fields) fails Clash {
  @group(folder).add(member(folder), fields)
}

pub fn Folders.replace(edit self, place: Place, fields: Fields) fails Clash {
  @group(place.folder).replace(member(place.folder), place.offset, fields)
}

pub fn Folders.remove(edit self, place: Place) {
  @group(place.folder).remove(member(place.folder), place.offset)
}

inline fn Folders.group(self, folder: Size) -> edit Group { @groups[folder / group_size] }

inline fn member(folder: Size) -> Member { folder % group_size }
