// The entries of a group of folders: one run of packed records, and for each folder a sorted slot
// table in each language. A hash index for each language saves most searches of those tables.
//
// Only this module can change a table, and it always changes both. That's what keeps the two views
// alike, and free of clashes.
//
// Folders are grouped so that a lookup can go straight to a hash index. There are few enough groups
// for their fields to stay in the processor's cache, and each is small enough to rebuild quickly.
part proofs/group

import ./hash_index { HashIndex }
import ./hashing { HashedName }
import ./language { Language }
import ./page { Slot }
import ./record { Fields, Item, Member, Record, Records, Relocation }
import ./scanning
import ./slots { Gap, Names, Offsets, SlotTable, slot_for }
import ./spelling { StandardName }

// `removed` has the offsets of the records that are no longer used, and `garbage` their total size.
// An index has each entry under the hash of its name, and under its standard hash if that differs.
pub type Group {
  records: Records,
  indexes: [HashIndex; 2],
  tables: List<[SlotTable; 2]>,
  removed: List<Size>,
  garbage: Size,
}

// Another entry already goes by this name in this language.
pub data Clash { language: Language, name: Text }

// Whether each folder's tables are sorted and have just its entries, and the indexes agree.
pub spec fn Group.is_valid(self) -> Bool {
  opaque
  @has_valid_records() and every language: Language {
    @is_listed(language, @removed) and @is_indexed(language, @removed)
  }
}

pub spec fn Group.next_offset(self) -> Size { @records.size() }
pub spec fn Group.item(self, offset: Size) -> Item { @records.item(offset) }

// Whether the record at an offset is one of this folder's entries.
pub spec fn Group.has_at(self, folder: Int, offset: Size) -> Bool {
  is_live(@records, @removed, offset) and @records.folder(offset) == folder
}

pub spec fn Group.holds(self, folder: Int, item: Item) -> Bool {
  opaque
  any offset: Size { @has_at(folder, offset) and @item(offset) == item }
}

// Whether an item would clash with any of a folder's entries but the replaced one.
pub spec fn Group.is_taken(self, folder: Int, item: Item, replaced: Item?) -> Bool {
  any other: Item {
    @holds(folder, other) and other != replaced and item.clashes_with(other)
  }
}

// Whether `found` is the entry that goes by this name, or is none because there isn't one.
pub spec fn Group.is_answer(
  self,
  folder: Int,
  language: Language,
  name: [u8],
  found: Size?,
) -> Bool {
  if found is some(offset) {
    @has_at(folder, offset) and @item(offset).key(language) == spelling.key(name)
  } else {
    every offset: Size {
      not @has_at(folder, offset) or @item(offset).key(language) != spelling.key(name)
    }
  }
}

// Whether a standard hash, if there is one, was worked out for this name.
pub spec fn is_for(standard: StandardName?, name: [u8]) -> Bool {
  if standard is some(given) { given.text == name }
}

// Whether the only change is that a folder has lost one item and gained another. Either may be
// none.
pub spec fn Group.differs_by(self, before: Group, folder: Int, lost: Item?, gained: Item?) -> Bool {
  every any_folder: Int {
    every item: Item {
      @holds(any_folder, item)
        == if any_folder == folder {
          item == gained or (item != lost and before.holds(folder, item))
        } else {
          before.holds(any_folder, item)
        }
    }
  }
}

// Whether the entry at offset 0 is still there. Closing up never moves that one.
pub spec fn Group.keeps_first(self, before: Group) -> Bool {
  every folder: Int {
    if before.has_at(folder, 0) { @has_at(folder, 0) and @item(0) == before.item(0) }
  }
}

// Whether each of the entries that `before` had is still at its offset.
pub spec fn Group.keeps_offsets(self, before: Group) -> Bool {
  every folder: Int {
    every offset: Size {
      if before.has_at(folder, offset) {
        @has_at(folder, offset) and @item(offset) == before.item(offset)
      }
    }
  }
}

pub fn Group.new() -> Group {
  claim if spelling.shortcuts_hold() { result.is_valid() }
  claim result.next_offset() == 0
  claim every folder: Int {
    every item: Item { not result.holds(folder, item) }
  }

  indexes = [HashIndex.new(0, 0), HashIndex.new(0, 0)]
  Group { records: Records.new(), indexes, tables: [], removed: [], garbage: 0 }
}

// Adds an empty folder, as the next member.
pub fn Group.add_member(edit self) {
  claim if (old self).is_valid() { @is_valid() }
  claim @keeps_offsets(old self) and @next_offset() == (old self).next_offset()
  claim every folder: Int {
    every item: Item { @holds(folder, item) == (old self).holds(folder, item) }
  }

  @tables.push([SlotTable.new(), SlotTable.new()])
}

pub fn Group.size(self, folder: Member) -> Size { @tables[folder][0].size() }

pub fn Group.is_empty(self, folder: Member) -> Bool {
  claim if @is_valid() {
    result == every item: Item { not @holds(folder, item) }
  }

  proof if @is_valid() and folder < @tables.size {
    a_table_has_its_folder(self, folder, :english, @removed)
  }

  @tables[folder][0].is_empty()
}

pub inline fn Group.record(self, offset: Size) -> Record {
  claim result.item() == @item(offset)
  claim every folder: Int {
    if @is_valid() and @has_at(folder, offset) { result.is_whole() and result.folder() == folder }
  }

  @records.at(offset)
}

// Returns the offset of the entry that goes by this name. It's good until the group is changed.
// `standard` is the same name, if its standard hash has been worked out too.
pub inline fn Group.find(
  self,
  folder: Member,
  language: Language,
  name: HashedName,
  standard: StandardName? = none,
) -> Size? {
  require name.text.size <= spelling.max_name_size

  // A `proved require` on a `pub` function would make every program that adds the package prove it
  // all again, so what this needs of `standard` is a condition of the claim.
  claim if @is_valid() and is_for(standard, name.text) {
    @is_answer(folder, language, name.text, result)
  }

  // Unlike the proof, this doesn't suppose that the fast ways to compare and hash names are right.
  tested claim result == @find_in_table(folder, language, name.text)

  for offset in @indexes[Int(language)].candidates(hashing.combine(name.hash, folder)) {
    invariant every left: Size {
      if @is_valid() and _rest.has_left(left) { is_live(@records, @removed, left) }
    }

    @records.prefetch(offset)
    record = @records.at(offset)
    if record.folder() == folder and scanning.is_same_name(name.text, record.name_bytes(language)) {
      return offset
    }
  }

  @find_respelled(folder, language, name.text, standard)
}

pub inline fn Group.prefetch_bucket(self, folder: Member, language: Language, hash: u64) {
  @indexes[Int(language)].prefetch(hashing.combine(hash, folder))
}

pub inline fn Group.prefetch_records(self, folder: Member, language: Language, hash: u64) {
  for offset in @indexes[Int(language)].candidates(hashing.combine(hash, folder)) {
    @records.prefetch(offset)
  }
}

// Goes through the offsets of a folder's entries, in a language's alphabetical order.
pub inline fn Group.offsets(self, folder: Member, language: Language) -> Offsets {
  spec listing = result.remaining()

  claim if @is_valid() {
    (every offset: Size { listing.has(offset) == @has_at(folder, offset) })
      and every j in 0..listing.size {
        every i in 0..j {
          @item(listing[i]).key(language).less(@item(listing[j]).key(language))
        }
      }
  }

  proof if @is_valid() and folder < @tables.size {
    a_listing_has_its_folder(self, folder, language)
  }

  @tables[folder][Int(language)].offsets(@records)
}

pub inline fn Group.prefetch_tables(self, folder: Member) { @tables.prefetch(folder) }

pub simd fn Group.add(edit self, folder: Member, fields: Fields) fails Clash {
  spec was_valid = (old self).is_valid()

  claim fails == (old self).do_tables_have(folder, fields)
  claim if fails { identical(self, old self) }
  claim if was_valid { fails == (old self).is_taken(folder, fields.item(), none) }
  claim if was_valid and succeeds {
    @is_valid()
      and @differs_by(old self, folder, none, fields.item())
      and @keeps_offsets(old self)
      and @has_at(folder, (old self).next_offset())
      and @item((old self).next_offset()) == fields.item()
  }

  names = @prepare_change(folder, fields)
  gaps = [@gap_for(folder, :english, fields), @gap_for(folder, :french, fields)]
  offset = @records.push(folder, fields)
  proof if was_valid { a_new_record_is_unlisted(old self, self, offset) }
  spec pushed = self
  @link(folder, :english, names[0], gaps[0], offset)
  @link(folder, :french, names[1], gaps[1], offset)
  prove if was_valid {
    @is_listed(:english, @removed) and @is_listed(:french, @removed)
  }

  prove if was_valid { @is_valid() }
  prove if was_valid { @has_at(folder, offset) and @keeps_offsets(old self) }
}

// Puts a new record in its folder's table and in the index, in one language.
inline fn Group.link(
  edit self,
  folder: Member,
  language: Language,
  name: HashedName,
  gap: Gap,
  offset: Size,
) {
  spec was_ready = (old self).is_ready(folder, language, name.text, offset, old @removed + [offset])
    and (old self).table(folder, language).has_gap_for(gap, spelling.key(name.text))

  claim @differs_only_in(old self, language)
  claim if was_ready {
    @is_listed(language, @removed) and @is_indexed(language, @removed)
  }

  side = Int(language)
  proof if was_ready {
    a_table_has_its_folder(self, folder, language, @removed + [offset])
  }

  @tables[folder][side].insert(Names { records: @records, language }, gap, offset)
  proof if was_ready {
    one_slot_lists_a_record(self, old self, folder, language, offset)
  }

  if @indexes[side].has_room_for(offset) {
    add_hashes(edit @indexes[side], folder, name, offset)
  } else {
    @rebuild_index(language, 2 * @indexes[side].size)
  }
}

// The new record may reuse the names of the one that it replaces.
pub simd fn Group.replace(edit self, folder: Member, offset: Size, fields: Fields) fails Clash {
  spec was_valid = (old self).is_valid() and (old self).has_at(folder, offset)
  spec replaced = (old self).item(offset)

  claim if was_valid {
    fails == (old self).is_taken(folder, fields.item(), replaced)
  }

  claim if fails { identical(self, old self) }
  claim if was_valid and succeeds {
    @is_valid() and @differs_by(old self, folder, replaced, fields.item())
  }

  claim if was_valid and offset != 0 { @keeps_first(old self) }

  names = @prepare_change(folder, fields)
  @check_is_free(folder, :english, names[0], offset)
  @check_is_free(folder, :french, names[1], offset)
  @remove(folder, offset)
  @add(folder, fields) catch _ {
    prove not was_valid  // So the panic is never reached.
    panic("the names were free, or were the old record's")
  }
}

// Fails if any entry goes by this name but the one at `offset`.
inline fn Group.check_is_free(
  self,
  folder: Member,
  language: Language,
  name: HashedName,
  offset: Size,
) fails Clash {
  claim if @is_valid() and @has_at(folder, offset) {
    fails == any item: Item {
      @holds(folder, item)
        and item != @item(offset)
        and item.key(language) == spelling.key(name.text)
    }
  }

  other = @find(folder, language, name) else return
  proof if @is_valid() { a_name_has_one_offset(self, folder, language) }
  if other != offset { fail @clash_with(other, language) }
}

pub simd fn Group.remove(edit self, folder: Member, offset: Size) {
  spec was_valid = (old self).is_valid() and (old self).has_at(folder, offset)

  claim if was_valid {
    @is_valid() and @differs_by(old self, folder, (old self).item(offset), none)
  }

  claim if was_valid and offset != 0 { @keeps_first(old self) }

  names = @prepare_change(folder, @records.at(offset).fields())
  proof if was_valid {
    a_table_has_its_folder(self, folder, :english, @removed)
    a_table_has_its_folder(self, folder, :french, @removed)
    prove @is_indexed(:english, @removed) and @is_indexed(:french, @removed)
    prove every hash: u64 {
      @indexes[0].count(hash, offset) == times_under(hash, folder, names[0].text)
    }

    prove every hash: u64 {
      @indexes[1].count(hash, offset) == times_under(hash, folder, names[1].text)
    }
  }

  remove_hashes(edit @indexes[0], folder, names[0], offset)
  remove_hashes(edit @indexes[1], folder, names[1], offset)
  @tables[folder][0].remove(Names { records: @records, language: :english }, offset)
  @tables[folder][1].remove(Names { records: @records, language: :french }, offset)
  @removed.push(offset)
  @garbage += @record(offset).size()
  proof if was_valid { unlinking_removes_an_entry(old self, self, folder, offset) }

  // Waiting until half is garbage means that each removal pays for copying no more than it freed.
  if 2 * @garbage > @records.size() { @compact() }
}

// Hashes an entry's names, and starts fetching the buckets and slots that adding or removing it
// needs.
inline fn Group.prepare_change(self, folder: Member, fields: Fields) -> [HashedName; 2] {
  from fields
  claim result[0].text == fields.item().name(:english)
    and result[1].text == fields.item().name(:french)

  @prefetch_tables(folder)
  names = [HashedName(fields.name(:english)), HashedName(fields.name(:french))]
  for language in Language.all {
    @prefetch_bucket(folder, language, names[Int(language)].hash)
  }

  for table in @tables[folder] { table.prefetch() }
  names
}

// Finds an entry whose name is spelled some other way, or that the index left out.
simd fn Group.find_respelled(
  self,
  folder: Member,
  language: Language,
  name: Str,
  standard: StandardName?,
) -> Size? {
  require name.size <= spelling.max_name_size
  claim if @is_valid() and is_for(standard, name) { @is_answer(folder, language, name, result) }

  @find_standard(folder, language, standard else StandardName(name))
}

// Like `find`, for a name that's unlikely to be spelled exactly.
pub inline fn Group.find_standard(
  self,
  folder: Member,
  language: Language,
  wanted: StandardName,
) -> Size? {
  claim if @is_valid() { @is_answer(folder, language, wanted.text, result) }

  (name, hash) = (wanted.text, hashing.combine(wanted.hash, folder))
  index = @indexes[Int(language)]
  proof if @is_valid() { an_index_has_the_entries(self, language) }

  for offset in index.candidates(hash) {
    invariant every left: Size {
      if @is_valid() and _rest.has_left(left) { is_live(@records, @removed, left) }
    }

    invariant every each: Size {
      if @is_valid() and @has_at(folder, each) and @item(each).key(language) == spelling.key(name) {
        _rest.has_left(each) or index.has_left_out(hash)
      }
    }

    @records.prefetch(offset)
    record = @records.at(offset)
    if record.folder() == folder and spelling.are_same(record.name(language), name) {
      return offset
    }
  }

  if index.is_sure_of(hash) { none } else { @find_in_table(folder, language, name) }
}

fn Group.find_in_table(self, folder: Member, language: Language, name: Str) -> Size? {
  claim if @is_valid() { @is_answer(folder, language, name, result) }

  if @search(folder, language, name) is :found(offset) { offset } else { none }
}

inline fn Group.search(self, folder: Member, language: Language, name: Str) -> slots.Search {
  claim if @is_valid() and result is :found(offset) { @is_answer(folder, language, name, offset) }
  claim if @is_valid() and result is :absent(gap) {
    @is_answer(folder, language, name, none)
      and folder < @tables.size
      and @table(folder, language).has_gap_for(gap, spelling.key(name))
  }

  table = @tables[folder][Int(language)]
  search = table.search(Names { records: @records, language }, name)
  proof if @is_valid() {
    a_table_has_its_folder(self, folder, language, @removed)
    if search is :absent(gap) {
      slots.a_gap_means_the_key_is_free(table, gap, spelling.key(name))
    }
  }

  search
}

// Returns where a new entry goes in one of its folder's tables.
fn Group.gap_for(self, folder: Member, language: Language, fields: Fields) -> Gap fails Clash {
  spec key = fields.item().key(language)

  claim fails == (@find_in_table(folder, language, fields.name(language)) is not none)
  claim if @is_valid() {
    fails == any item: Item { @holds(folder, item) and item.key(language) == key }
  }

  claim if @is_valid() and succeeds {
    folder < @tables.size and @table(folder, language).has_gap_for(result, key)
  }

  match @search(folder, language, fields.name(language)) {
    :found(offset) => { fail @clash_with(offset, language) }
    :absent(gap) => gap
  }
}

fn Group.clash_with(self, offset: Size, language: Language) -> Clash {
  Clash { language, name: @record(offset).name(language) }
}

inline fn add_hashes(edit index: HashIndex, folder: Member, name: HashedName, offset: Size) {
  claim if spelling.shortcuts_hold() and (old index).is_valid() {
    index.is_valid() and has_hashes_of(index, old index, folder, name.text, offset)
  }

  (own, standard) = hashes_of(folder, name)
  index.add(own, offset)
  if standard is some(hash) { index.add(hash, offset) }
}

inline fn remove_hashes(edit index: HashIndex, folder: Member, name: HashedName, offset: Size) {
  claim if spelling.shortcuts_hold() and (old index).is_valid() and every hash: u64 {
    (old index).count(hash, offset) == times_under(hash, folder, name.text)
  } {
    index.is_valid() and has_hashes_of(old index, index, folder, name.text, offset)
  }

  (own, standard) = hashes_of(folder, name)
  index.remove(own, offset)
  if standard is some(hash) { index.remove(hash, offset) }
}

// Returns the hashes that an index has this name under.
inline fn hashes_of(folder: Member, name: HashedName) -> (u64, u64?) {
  claim if spelling.shortcuts_hold() {
    every hash: u64 {
      times_under(hash, folder, name.text) == Int(hash == result.0) + Int(hash == result.1)
    }
  }

  standard = spelling.standard_hash_of(name)
  (
    hashing.combine(name.hash, folder),
    if standard == name.hash { none } else { hashing.combine(standard, folder) },
  )
}

simd fn Group.rebuild_index(edit self, language: Language, capacity: Size) {
  spec was_listed = (old self).has_valid_records() and (old self).is_listed(language, old @removed)

  claim @differs_only_in(old self, language) and identical(@tables, old @tables)
  claim if was_listed { @is_indexed(language, @removed) }

  var index = HashIndex.new(capacity, @records.size())
  for folder in 0..@tables.size {
    invariant if was_listed { index.is_valid() }
    invariant every hash: u64 {
      every offset: Size {
        if was_listed {
          index.count(hash, offset)
            == if @records.folder(offset) < folder {
              due(@records, @removed, language, hash, offset)
            } else {
              0
            }
        }
      }
    }

    @index_folder(edit index, folder, language)
  }

  @indexes[Int(language)] = index
}

inline fn Group.index_folder(self, edit index: HashIndex, folder: Member, language: Language) {
  spec is_ready = @has_valid_records()
    and @is_listed(language, @removed)
    and (old index).is_valid()
    and folder < @tables.size

  claim if is_ready { index.is_valid() }
  claim every hash: u64 {
    every offset: Size {
      if is_ready {
        index.count(hash, offset)
          == (old index).count(hash, offset)
            + if @has_at(folder, offset) {
              due(@records, @removed, language, hash, offset)
            } else {
              0
            }
      }
    }
  }

  table = @tables[folder][Int(language)]
  proof if is_ready { a_listing_has_its_folder(self, folder, language) }
  spec listing = table.listing()
  spec var done = 0
  for offset in table.offsets(@records) {
    invariant 0 <= done <= listing.size and _rest.remaining() == listing[done..]
    invariant if is_ready { index.is_valid() }
    invariant every hash: u64 {
      every each: Size {
        if is_ready {
          index.count(hash, each)
            == (old index).count(hash, each)
              + if listing[..done].has(each) {
                due(@records, @removed, language, hash, each)
              } else {
                0
              }
        }
      }
    }

    prove if is_ready { @has_at(folder, offset) and not listing[..done].has(offset) }
    add_hashes(edit index, folder, HashedName(@records.at(offset).name(language)), offset)
    prove every each: Size {
      listing[..done + 1].has(each) == (listing[..done].has(each) or each == offset)
    }

    spec done += 1
  }
}

fn Group.compact(edit self) {
  spec was_valid = (old self).is_valid()

  claim if was_valid { @is_valid() and @keeps_first(old self) }
  claim every folder: Int {
    every item: Item {
      not was_valid or @holds(folder, item) == (old self).holds(folder, item)
    }
  }

  moves = @records.close_up(@removed.take())
  @garbage = 0
  relocate_tables(edit @tables, moves)
  proof if was_valid { closing_up_keeps_the_entries(old self, self, moves) }
  @rebuild_index(:english, @indexes[0].size * 3 / 2)
  @rebuild_index(:french, @indexes[1].size * 3 / 2)
}

fn relocate_tables(edit tables: [[SlotTable; 2]], moves: Relocation) {
  claim every folder in 0..tables.size {
    are_relocated(tables[folder], (old tables)[folder], moves)
  }

  for folder in 0..tables.size {
    tables[folder][0].relocate(moves)
    tables[folder][1].relocate(moves)
  }
}

// Whether either of the names, counting a fallback, finds an entry in the tables.
spec fn Group.do_tables_have(self, folder: Member, fields: Fields) -> Bool {
  @find_in_table(folder, :english, fields.name(:english)) is not none
    or @find_in_table(folder, :french, fields.name(:french)) is not none
}
