// Why a slot table stays sorted, and why a search finds what's in it.
part of slots

spec fn SlotTable.slots_in(self, index: Int) -> [Slot] {
  if index == 0 {
    @first.slots
  } else if 0 < index <= @rest.size {
    @rest[index - 1].page.slots
  } else {
    []
  }
}

spec fn SlotTable.low(self, index: Int) -> [u8] {
  if 0 < index <= @rest.size { spelling.key(@rest[index - 1].low) } else { [] }
}

spec fn SlotTable.is_page_for(self, index: Int, key: [u8]) -> Bool {
  0 <= index <= @rest.size
    and (index == 0 or not key.less(@low(index)))
    and (index == @rest.size or key.less(@low(index + 1)))
}

pub spec fn are_in_order(slots: [Slot]) -> Bool {
  every j in 0..slots.size {
    every i in 0..j { slots[i].key.less(slots[j].key) }
  }
}

spec fn SlotTable.is_page_in_order(self, index: Int) -> Bool {
  opaque
  slots = @slots_in(index)
  (slots.size > 0 or @rest.is_empty()) and are_in_order(slots) and every slot in slots {
    slot.initial == spelling.first_byte(slot.key) and @is_page_for(index, slot.key)
  }
}

// Whether the slots before `low` have smaller keys than this one, and those from `high` larger.
spec fn is_between(slots: [Slot], key: [u8], low: Int, high: Int) -> Bool {
  opaque
  0 <= low <= high <= slots.size
    and (every i in 0..low { slots[i].key.less(key) })
    and every i in high..slots.size { key.less(slots[i].key) }
}

proof fn initials_narrow_a_search(
  table: SlotTable,
  index: Int,
  page: Page,
  key: [u8],
  low: Int,
  high: Int,
) {
  spec initial = Int(spelling.first_byte(key))

  require table.is_sorted(), 0 <= index <= table.rest.size, page.slots == table.slots_in(index)
  require not page.has_rising_initials()
    or (page.are_below(low, initial) and page.are_below(high, initial + 1))

  claim are_in_order(page.slots)
    and page.has_rising_initials()
    and is_between(page.slots, key, low, high)

  slots = page.slots
  prove every j in 0..slots.size {
    every i in 0..j { slots[i].initial <= slots[j].initial }
  }
}

proof fn a_comparison_narrows_a_search(slots: [Slot], key: [u8], low: Int, high: Int, at: Int) {
  require are_in_order(slots), is_between(slots, key, low, high), low <= at < high
  claim if slots[at].key.less(key) { is_between(slots, key, at + 1, high) }
  claim if key.less(slots[at].key) { is_between(slots, key, low, at) }
}

// So a search that ends at a gap hasn't missed anything.
pub proof fn a_gap_means_the_key_is_free(table: SlotTable, gap: Gap, key: [u8]) {
  require table.is_sorted(), table.has_gap_for(gap, key)
  claim every slot: Slot { not table.has(slot) or slot.key != key }
}

pub proof fn a_key_has_one_slot(table: SlotTable, a: Slot, b: Slot) {
  require table.is_sorted(), table.has(a), table.has(b), a.key == b.key
  claim a == b
}

// Whether two tables differ only in the slots of one page.
spec fn differ_only_in(before: SlotTable, after: SlotTable, index: Int) -> Bool {
  after.rest.size == before.rest.size
    and 0 <= index <= before.rest.size
    and every i in 0..=before.rest.size {
      after.low(i) == before.low(i) and (i == index or after.slots_in(i) == before.slots_in(i))
    }
}

proof fn inserting_keeps_the_order(before: SlotTable, after: SlotTable, gap: Gap, added: Slot) {
  spec slots = before.slots_in(gap.page)

  require before.is_sorted(), before.has_gap_for(gap, added.key), added.initial == gap.initial
  require differ_only_in(before, after, gap.page), gap.position <= slots.size
  require after.slots_in(gap.page) == slots[..gap.position] + [added] + slots[gap.position..]

  claim after.is_sorted()
    and every slot: Slot { after.has(slot) == (before.has(slot) or slot == added) }
}

proof fn removing_keeps_the_order(before: SlotTable, after: SlotTable, index: Int, position: Int) {
  spec slots = before.slots_in(index)

  require before.is_sorted(), differ_only_in(before, after, index), 0 <= position < slots.size
  require after.slots_in(index) == slots[..position] + slots[position + 1..]
  require slots.size > 1 or before.rest.is_empty()

  claim after.is_sorted()
  claim every slot: Slot {
    after.has(slot) == (before.has(slot) and slot != slots[position])
  }

  prove before.is_page_in_order(index)
}

proof fn dropping_a_page_keeps_the_order(before: SlotTable, after: SlotTable, index: Int) {
  require before.is_sorted(), 0 <= index <= before.rest.size, before.slots_in(index).size == 1
  require after.rest.size == before.rest.size - 1
  require every i in 0..=after.rest.size {
    was = if i < index { i } else { i + 1 }
    after.slots_in(i) == before.slots_in(was) and (i == 0 or after.low(i) == before.low(was))
  }

  claim after.is_sorted()
  claim every slot: Slot {
    after.has(slot) == (before.has(slot) and slot != before.slots_in(index)[0])
  }

  prove every i in 0..=after.rest.size { after.is_page_in_order(i) } by {
    prove before.is_page_in_order(if i < index { i } else { i + 1 })
  }

  prove every i in 0..=before.rest.size {
    i == index or before.slots_in(i) == after.slots_in(if i < index { i } else { i - 1 })
  }
}

proof fn splitting_keeps_the_order(before: SlotTable, after: SlotTable, index: Int) {
  spec slots = before.slots_in(index)
  spec half = slots.size / 2

  require before.is_sorted(), 0 <= index <= before.rest.size, slots.size >= 2
  require after.rest.size == before.rest.size + 1
  require after.slots_in(index) == slots[..half], after.low(index) == before.low(index)
  require after.slots_in(index + 1) == slots[half..], after.low(index + 1) == slots[half].key
  require every i in 0..index {
    after.slots_in(i) == before.slots_in(i) and after.low(i) == before.low(i)
  }

  require every i in index + 2..=after.rest.size {
    after.slots_in(i) == before.slots_in(i - 1) and after.low(i) == before.low(i - 1)
  }

  claim after.is_sorted() and every slot: Slot { after.has(slot) == before.has(slot) }

  prove before.is_page_in_order(index)
  prove slots[0].key.less(slots[half].key)
  prove every i in index + 2..=after.rest.size { after.is_page_in_order(i) } by {
    prove before.is_page_in_order(i - 1)
  }
}

spec fn are_relocated(after: [Slot], before: [Slot], moves: Relocation) -> Bool {
  after.size == before.size and every i in 0..after.size { after[i] == relocated(before[i], moves) }
}

proof fn relocating_keeps_the_order(before: SlotTable, after: SlotTable, moves: Relocation) {
  require after.rest.size == before.rest.size
  require every i in 0..=after.rest.size {
    after.low(i) == before.low(i) and are_relocated(after.slots_in(i), before.slots_in(i), moves)
  }

  claim if before.is_sorted() { after.is_sorted() }
  claim every slot: Slot { not before.has(slot) or after.has(relocated(slot, moves)) }
  claim every slot: Slot {
    if after.has(slot) {
      any was: Slot { before.has(was) and slot == relocated(was, moves) }
    }
  }

  prove every i in 0..=after.rest.size {
    every j in 0..after.slots_in(i).size {
      before.has(before.slots_in(i)[j]) and after.has(after.slots_in(i)[j])
    }
  }
}

spec fn offsets_of(slots: [Slot]) -> [Size] { slots.map(slot => slot.offset) }

spec fn SlotTable.offsets_from(self, index: Int) -> [Size] {
  decreases @rest.size + 1 - index

  if index > @rest.size { [] } else { offsets_of(@slots_in(index)) + @offsets_from(index + 1) }
}

spec fn SlotTable.slots_from(self, index: Int) -> [Slot] {
  decreases @rest.size + 1 - index
  claim @offsets_from(index) == offsets_of(result)

  if index > @rest.size { [] } else { @slots_in(index) + @slots_from(index + 1) }
}

proof fn later_pages_are_in_order(table: SlotTable, index: Int) {
  require table.is_sorted(), 0 <= index <= table.rest.size + 1
  decreases table.rest.size + 1 - index
  claim are_in_order(table.slots_from(index))
  claim every slot in table.slots_from(index) { index == 0 or not slot.key.less(table.low(index)) }
  claim every slot: Slot {
    table.slots_from(index).has(slot)
      == any i in index..=table.rest.size { table.slots_in(i).has(slot) }
  }

  if index <= table.rest.size {
    later_pages_are_in_order(table, index + 1)
    prove table.is_page_in_order(index)
  }
}

// A listing has each record that's in the table, in the order of their keys.
pub proof fn a_listing_is_complete_and_in_order(table: SlotTable, names: Names) {
  spec listing = table.listing()

  require table.is_sorted_by(names)

  claim every offset: Size { listing.has(offset) == table.has(names.slot(offset)) }
  claim every j in 0..listing.size {
    every i in 0..j { names.slot(listing[i]).key.less(names.slot(listing[j]).key) }
  }

  later_pages_are_in_order(table, 0)
  slots = table.slots_from(0)
  prove every i in 0..slots.size { table.has(slots[i]) and slots[i] == names.slot(listing[i]) }
}
