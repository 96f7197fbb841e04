// Why a group's records, tables and indexes stay in agreement.
//
// `gone` has the offsets that a table or an index doesn't have. Those are the removed ones, and
// partway through a change, the one that's being added.
part of group

spec fn is_live(records: Records, gone: [Size], offset: Size) -> Bool {
  records.has(offset) and not gone.has(offset)
}

spec fn Group.has_valid_records(self) -> Bool {
  spelling.shortcuts_hold()
    and @records.is_valid()
    and (every offset in @removed { @records.has(offset) })
    and every offset: Size {
      if is_live(@records, @removed, offset) { 0 <= @records.folder(offset) < @tables.size }
    }
}

spec fn Group.table(self, folder: Int, language: Language) -> SlotTable {
  require 0 <= folder < @tables.size

  @tables[folder][Int(language)]
}

spec fn slot_of(records: Records, offset: Size, language: Language) -> Slot {
  slot_for(offset, records.item(offset).key(language))
}

// Whether a table is sorted, and has a slot for each of a folder's records and no other.
spec fn lists(
  table: SlotTable,
  records: Records,
  gone: [Size],
  folder: Int,
  language: Language,
) -> Bool {
  opaque
  table.is_sorted() and every slot: Slot {
    table.has(slot)
      == (is_live(records, gone, slot.offset)
        and records.folder(slot.offset) == folder
        and slot == slot_of(records, slot.offset, language))
  }
}

spec fn Group.is_listed(self, language: Language, gone: [Size]) -> Bool {
  every folder in 0..@tables.size {
    lists(@table(folder, language), @records, gone, folder, language)
  }
}

spec fn own_hash(name: [u8]) -> u64 {
  opaque
  if name.size <= spelling.max_name_size { hashing.of_name(name) } else { 0 }
}

spec fn in_folder(hash: u64, folder: Int) -> u64 {
  opaque
  if 0 <= folder < record.group_size { hashing.combine(hash, folder) } else { 0 }
}

// How many times an index has a name under a hash. Both of its hashes may come out the same.
spec fn times_under(hash: u64, folder: Int, name: [u8]) -> Int {
  opaque

  claim result >= Int(hash == in_folder(spelling.key_hash(spelling.key(name)), folder))

  (own, standard) = (own_hash(name), spelling.key_hash(spelling.key(name)))
  Int(hash == in_folder(own, folder)) + Int(standard != own and hash == in_folder(standard, folder))
}

spec fn due(records: Records, gone: [Size], language: Language, hash: u64, offset: Size) -> Int {
  if not is_live(records, gone, offset) { return 0 }
  times_under(hash, records.folder(offset), records.item(offset).name(language))
}

spec fn indexes(index: HashIndex, records: Records, gone: [Size], language: Language) -> Bool {
  opaque
  index.is_valid() and every hash: u64 {
    every offset: Size {
      index.count(hash, offset) == due(records, gone, language, hash, offset)
    }
  }
}

spec fn Group.is_indexed(self, language: Language, gone: [Size]) -> Bool {
  indexes(@indexes[Int(language)], @records, gone, language)
}

// Whether `with_it` is `without_it`, with one more record under the hashes of its name.
spec fn has_hashes_of(
  with_it: HashIndex,
  without_it: HashIndex,
  folder: Int,
  name: [u8],
  offset: Size,
) -> Bool {
  every hash: u64 {
    every each: Size {
      with_it.count(hash, each)
        == without_it.count(hash, each)
          + if each == offset { times_under(hash, folder, name) } else { 0 }
    }
  }
}

// Whether nothing has changed but one language's tables and index.
spec fn Group.differs_only_in(self, before: Group, language: Language) -> Bool {
  other = 1 - Int(language)
  identical(@records, before.records)
    and @removed == before.removed
    and identical(@indexes[other], before.indexes[other])
    and @tables.size == before.tables.size
    and every folder in 0..@tables.size {
      identical(@tables[folder][other], before.tables[folder][other])
    }
}

// Whether all is in order in one language, except that the offsets in `gone` are left out.
spec fn Group.is_ready(
  self,
  folder: Int,
  language: Language,
  name: [u8],
  offset: Size,
  gone: [Size],
) -> Bool {
  @has_valid_records()
    and 0 <= folder < @tables.size
    and @has_at(folder, offset)
    and @item(offset).name(language) == name
    and @is_listed(language, gone)
    and @is_indexed(language, gone)
}

spec fn are_relocated(after: [SlotTable; 2], before: [SlotTable; 2], moves: Relocation) -> Bool {
  after[0].is_relocated(before[0], moves) and after[1].is_relocated(before[1], moves)
}

proof fn a_table_has_its_folder(group: Group, folder: Int, language: Language, gone: [Size]) {
  spec names = Names { records: group.records, language }

  require group.has_valid_records(),
    0 <= folder < group.tables.size,
    group.is_listed(language, gone)

  claim group.table(folder, language).is_sorted_by(names)
  claim every offset: Size {
    group.table(folder, language).has(names.slot(offset))
      == (is_live(group.records, gone, offset) and group.records.folder(offset) == folder)
  }

  claim every slot: Slot {
    if group.table(folder, language).has(slot) {
      is_live(group.records, gone, slot.offset) and group.records.folder(slot.offset) == folder
    }
  }

  prove lists(group.table(folder, language), group.records, gone, folder, language)
}

proof fn a_listing_has_its_folder(group: Group, folder: Int, language: Language) {
  require group.has_valid_records(),
    0 <= folder < group.tables.size,
    group.is_listed(language, group.removed)
  claim every offset: Size {
    group.table(folder, language).listing().has(offset) == group.has_at(folder, offset)
  }

  claim group.is_in_order(group.table(folder, language).listing(), language)

  a_table_has_its_folder(group, folder, language, group.removed)
  slots.a_listing_is_complete_and_in_order(group.table(folder, language), Names {
    records: group.records,
    language,
  })
}

spec fn Group.is_in_order(self, listing: [Size], language: Language) -> Bool {
  every j in 0..listing.size {
    every i in 0..j {
      @item(listing[i]).key(language).less(@item(listing[j]).key(language))
    }
  }
}

proof fn an_index_has_the_entries(group: Group, language: Language) {
  spec index = group.indexes[Int(language)]

  require group.is_valid()

  claim index.is_valid() and group.records.is_valid() and spelling.shortcuts_hold()
  claim every hash: u64 {
    every offset: Size {
      index.count(hash, offset) == 0 or is_live(group.records, group.removed, offset)
    }
  }

  claim every offset: Size {
    if is_live(group.records, group.removed, offset) {
      index.count(
        in_folder(
          spelling.key_hash(group.item(offset).key(language)),
          group.records.folder(offset),
        ),
        offset,
      ) > 0
    }
  }

  prove group.is_indexed(language, group.removed)
}

proof fn a_name_has_one_offset(group: Group, folder: Int, language: Language) {
  require group.is_valid()
  claim every a: Size {
    every b: Size {
      if group.has_at(folder, a)
          and group.has_at(folder, b)
          and group.item(a).key(language) == group.item(b).key(language) {
        a == b
      }
    }
  } by {
    slots.a_key_has_one_slot(
      group.table(folder, language),
      slot_of(group.records, a, language),
      slot_of(group.records, b, language),
    )
  }
}

// No two of a folder's entries clash.
pub proof fn entries_never_clash(group: Group, folder: Int, a: Item, b: Item) {
  require group.is_valid(), group.holds(folder, a), group.holds(folder, b), a.clashes_with(b)
  claim a == b

  a_name_has_one_offset(group, folder, :english)
  a_name_has_one_offset(group, folder, :french)
}

// Whether `after` has just one more record, which nothing points to yet.
spec fn is_pushed(before: Group, after: Group, offset: Size) -> Bool {
  identical(after, Group { ..before, records: after.records })
    and after.records.is_valid()
    and not before.records.has(offset)
    and every each: Size {
      after.records.has(each) == (each == offset or before.records.has(each))
        and (not before.records.has(each) or after.records.matches(each, before.records, each))
    }
}

proof fn a_new_record_is_unlisted(before: Group, after: Group, offset: Size) {
  spec gone = after.removed + [offset]

  require before.is_valid(),
    is_pushed(before, after, offset),
    0 <= after.records.folder(offset) < after.tables.size

  claim after.has_valid_records() and not after.removed.has(offset)
  claim every language: Language {
    after.is_listed(language, gone) and after.is_indexed(language, gone)
  }

  prove every each: Size {
    is_live(after.records, gone, each) == is_live(before.records, before.removed, each)
  }

  prove every language: Language {
    every folder in 0..after.tables.size {
      lists(after.table(folder, language), after.records, gone, folder, language)
    }
  } by {
    prove lists(before.table(folder, language), before.records, before.removed, folder, language)
  }

  prove every language: Language { after.is_indexed(language, gone) } by {
    prove before.is_indexed(language, before.removed)
  }
}

// Whether the tables of `with_it` are those of `without_it`, with one record's slot in its folder.
spec fn has_slot_of(
  with_it: Group,
  without_it: Group,
  folder: Int,
  language: Language,
  offset: Size,
) -> Bool {
  with_it.tables.size == without_it.tables.size
    and 0 <= folder < with_it.tables.size
    and identical(with_it.records, without_it.records)
    and with_it.records.folder(offset) == folder
    and is_live(with_it.records, with_it.removed, offset)
    and with_it.table(folder, language).is_sorted()
    and without_it.table(folder, language).is_sorted()
    and every other in 0..with_it.tables.size {
      other == folder
        or identical(with_it.table(other, language), without_it.table(other, language))
    }
}

proof fn one_slot_lists_a_record(
  after: Group,
  before: Group,
  folder: Int,
  language: Language,
  offset: Size,
) {
  require has_slot_of(after, before, folder, language, offset),
    before.is_listed(language, after.removed + [offset])
  require every slot: Slot {
    after.table(folder, language).has(slot)
      == (before.table(folder, language).has(slot)
        or slot == slot_of(after.records, offset, language))
  }

  claim after.is_listed(language, after.removed)
}

spec fn is_unlinked(
  before: Group,
  after: Group,
  folder: Int,
  language: Language,
  offset: Size,
) -> Bool {
  (with_it, without_it) = (before.indexes[Int(language)], after.indexes[Int(language)])
  has_slot_of(before, after, folder, language, offset)
    and without_it.is_valid()
    and has_hashes_of(with_it, without_it, folder, before.item(offset).name(language), offset)
    and every slot: Slot {
      after.table(folder, language).has(slot)
        == (before.table(folder, language).has(slot)
          and slot != slot_of(after.records, offset, language))
    }
}

proof fn unlinking_removes_an_entry(before: Group, after: Group, folder: Int, offset: Size) {
  require before.is_valid(), after.removed == before.removed + [offset]
  require is_unlinked(before, after, folder, :english, offset),
    is_unlinked(before, after, folder, :french, offset)
  claim after.is_valid() and after.differs_by(before, folder, before.item(offset), none)

  prove every each: Size {
    is_live(after.records, after.removed, each)
      == (is_live(before.records, before.removed, each) and each != offset)
  }

  prove every language: Language { is_unlinked(before, after, folder, language, offset) }
  prove every language: Language {
    every each in 0..after.tables.size {
      lists(after.table(each, language), after.records, after.removed, each, language)
    }
  } by {
    prove lists(before.table(each, language), before.records, before.removed, each, language)
  }

  prove every language: Language { after.is_indexed(language, after.removed) } by {
    prove before.is_indexed(language, before.removed)
  }

  a_name_has_one_offset(before, folder, :english)
}

proof fn relocating_keeps_a_list(
  before: Group,
  after: Group,
  moves: Relocation,
  folder: Int,
  language: Language,
) {
  require 0 <= folder < before.tables.size, after.tables.size == before.tables.size
  require lists(before.table(folder, language), before.records, before.removed, folder, language)
  require after.table(folder, language).is_relocated(before.table(folder, language), moves)
  require after.records.are_closed_up(before.records, before.removed, moves)
  claim lists(after.table(folder, language), after.records, [], folder, language)

  prove every was: Size {
    if before.has_at(folder, was) {
      after.table(folder, language).has(slot_of(after.records, moves.destination(was), language))
    }
  } by {
    prove before.table(folder, language).has(slot_of(before.records, was, language))
  }
}

proof fn closing_up_keeps_the_entries(before: Group, after: Group, moves: Relocation) {
  require before.is_valid(), after.records.is_valid(), after.removed.is_empty()
  require after.records.are_closed_up(before.records, before.removed, moves)
  require after.tables.size == before.tables.size
  require every folder in 0..after.tables.size {
    are_relocated(after.tables[folder], before.tables[folder], moves)
  }

  claim after.has_valid_records()
    and every language: Language { after.is_listed(language, after.removed) }
  claim every folder: Int {
    every item: Item { after.holds(folder, item) == before.holds(folder, item) }
  }

  prove every language: Language {
    every folder in 0..after.tables.size {
      lists(after.table(folder, language), after.records, [], folder, language)
    }
  } by {
    relocating_keeps_a_list(before, after, moves, folder, language)
  }
}
