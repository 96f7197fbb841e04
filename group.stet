// The entries of a group of folders: one run of packed records, and for each folder a sorted slot
// table in each language. A hash index for each language saves most searches of those tables.
//
// Only this module can change a table, and it always changes both. That's what keeps the two views
// alike, and free of clashes.
//
// Folders are grouped so that a lookup can go straight to a hash index. There are few enough groups
// for their fields to stay in the processor's cache, and each is small enough to rebuild quickly.
import ./hash_index { HashIndex }
import ./hashing { HashedName }
import ./language { Language }
import ./record { Fields, Member, Record, Records }
import ./scanning
import ./slots { Gap, Names, Offsets, SlotTable }
import ./spelling

// `removed` has the offsets of the records that are no longer used, and `garbage` their total size.
// An index has each entry under the hash of its name, and under its standard hash if that differs.
pub type Group {
  records: Records,
  indexes: [HashIndex; 2],
  tables: List<[SlotTable; 2]>,
  removed: List<Size>,
  garbage: Size,
}

// Another entry already goes by this name in this language.
pub data Clash { language: Language, name: Text }

pub fn Group.new() -> Group {
  indexes = [HashIndex.new(0, 0), HashIndex.new(0, 0)]
  Group { records: Records.new(), indexes, tables: [], removed: [], garbage: 0 }
}

// Adds an empty folder, as the next member.
pub fn Group.add_member(edit self) { @tables.push([SlotTable.new(), SlotTable.new()]) }

pub fn Group.size(self, folder: Member) -> Size { @tables[folder][0].size() }
pub fn Group.is_empty(self, folder: Member) -> Bool { @tables[folder][0].is_empty() }

pub inline fn Group.record(self, offset: Size) -> Record { @records.at(offset) }

// Returns the offset of the entry that goes by this name. It's good until the group is changed.
pub inline fn Group.find(self, folder: Member, language: Language, name: HashedName) -> Size? {
  require name.text.size <= spelling.max_name_size
  tested claim result == @find_in_table(folder, language, name.text)

  for offset in @indexes[Int(language)].candidates(hashing.combine(name.hash, folder)) {
    @records.prefetch(offset)
    record = @record(offset)
    if record.folder() == folder and scanning.is_same_name(name.text, record.name_bytes(language)) {
      return offset
    }
  }

  @find_respelled(folder, language, name.text)
}

pub inline fn Group.prefetch_bucket(self, folder: Member, language: Language, name: HashedName) {
  @indexes[Int(language)].prefetch(hashing.combine(name.hash, folder))
}

// Goes through the offsets of a folder's entries, in a language's alphabetical order.
pub inline fn Group.offsets(self, folder: Member, language: Language) -> Offsets {
  @tables[folder][Int(language)].offsets(@records)
}

pub inline fn Group.prefetch_tables(self, folder: Member) { @tables.prefetch(folder) }

pub simd fn Group.add(edit self, folder: Member, fields: Fields) fails Clash {
  claim fails == (old self).is_taken(folder, fields, none)
  claim if fails { identical(self, old self) }

  names = @prepare_change(folder, fields)
  gaps = [@gap_for(folder, :english, fields), @gap_for(folder, :french, fields)]
  offset = @records.push(folder, fields)
  for language in Language.all {
    side = Int(language)
    @tables[folder][side].insert(Names { records: @records, language }, gaps[side], offset)
    if @indexes[side].has_room_for(offset) {
      for_each_hash(folder, names[side], hash => @indexes[side].add(hash, offset))
    } else {
      @rebuild_index(language, 2 * @indexes[side].size)
    }
  }
}

// The new record may reuse the names of the one that it replaces.
pub simd fn Group.replace(edit self, folder: Member, offset: Size, fields: Fields) fails Clash {
  tested claim fails == (old self).is_taken(folder, fields, offset)
  claim if fails { identical(self, old self) }

  names = @prepare_change(folder, fields)
  for language in Language.all {
    if @find(folder, language, names[Int(language)]) is some(other) and other != offset {
      fail @clash_with(other, language)
    }
  }

  @remove(folder, offset)
  @add(folder, fields) catch _ { panic("the names were free, or were the old record's") }
}

pub simd fn Group.remove(edit self, folder: Member, offset: Size) {
  names = @prepare_change(folder, @records.at(offset).fields())
  for language in Language.all {
    side = Int(language)
    for_each_hash(folder, names[side], hash => @indexes[side].remove(hash, offset))
    @tables[folder][side].remove(Names { records: @records, language }, offset)
  }

  @removed.push(offset)
  @garbage += @record(offset).size()

  // Waiting until half is garbage means that each removal pays for copying no more than it freed.
  if 2 * @garbage > @records.size() { @compact() }
}

// Hashes an entry's names, and starts fetching the buckets and slots that adding or removing it
// needs.
inline fn Group.prepare_change(self, folder: Member, fields: Fields) -> [HashedName; 2] {
  from fields

  @prefetch_tables(folder)
  names = [HashedName(fields.name(:english)), HashedName(fields.name(:french))]
  for language in Language.all { @prefetch_bucket(folder, language, names[Int(language)]) }
  for table in @tables[folder] { table.prefetch() }
  names
}

// Finds an entry whose name is spelled some other way, or that the index left out.
simd fn Group.find_respelled(self, folder: Member, language: Language, name: Str) -> Size? {
  require name.size <= spelling.max_name_size

  hash = hashing.combine(spelling.standard_hash(name), folder)
  index = @indexes[Int(language)]
  for offset in index.candidates(hash) {
    record = @record(offset)
    if record.folder() == folder and spelling.compare(record.name(language), name) == 0 {
      return offset
    }
  }

  if index.is_sure_of(hash) { none } else { @find_in_table(folder, language, name) }
}

fn Group.find_in_table(self, folder: Member, language: Language, name: Str) -> Size? {
  names = Names { records: @records, language }
  if @tables[folder][Int(language)].search(names, name) is :found(offset) { offset } else { none }
}

// Returns where a new entry goes in one of its folder's tables.
fn Group.gap_for(self, folder: Member, language: Language, fields: Fields) -> Gap fails Clash {
  names = Names { records: @records, language }
  match @tables[folder][Int(language)].search(names, fields.name(language)) {
    :found(offset) => fail @clash_with(offset, language)
    :absent(gap) => gap
  }
}

fn Group.clash_with(self, offset: Size, language: Language) -> Clash {
  Clash { language, name: @record(offset).name(language) }
}

// Calls `use` with each hash that an index has this name under.
inline fn for_each_hash(folder: Member, name: HashedName, use: fn(u64)) {
  use(hashing.combine(name.hash, folder))
  if spelling.is_simple(name.text) { return }
  standard = spelling.standard_hash(name.text)
  if standard != name.hash { use(hashing.combine(standard, folder)) }
}

simd fn Group.rebuild_index(edit self, language: Language, capacity: Size) {
  var index = HashIndex.new(capacity, @records.size())
  for folder, tables in @tables {
    for offset in tables[Int(language)].offsets(@records) {
      for_each_hash(
        folder,
        HashedName(@record(offset).name(language)),
        hash => index.add(hash, offset),
      )
    }
  }

  @indexes[Int(language)] = index
}

fn Group.compact(edit self) {
  relocation = @records.close_up(@removed.take())
  @garbage = 0
  for language in Language.all {
    side = Int(language)
    for edit tables in @tables { tables[side].relocate(relocation) }

    @rebuild_index(language, @indexes[side].size * 3 / 2)
  }
}

// Whether either of the names, counting a fallback, finds any entry but the replaced one.
spec fn Group.is_taken(self, folder: Member, fields: Fields, replaced: Size?) -> Bool {
  in_english = @find_in_table(folder, :english, fields.name(:english))
  in_french = @find_in_table(folder, :french, fields.name(:french))
  (in_english is not none and in_english != replaced)
    or (in_french is not none and in_french != replaced)
}
