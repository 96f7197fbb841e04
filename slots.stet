// A sorted table of slots, which orders a folder's records by their names in one language.
//
// The table is cut into pages, so that an insertion only moves
// one page's slots, however large the folder is.
part proofs/slots

import ./language { Language }
import ./page { Page, Slot }
import ./record { Records, Relocation }
import ./spelling

const page_capacity = 256

// A search narrows its range to one of this many parts in each round.
const parts_per_round = 8

// Most folders need only the first page. No page is empty, unless the table is.
pub type SlotTable { first: Page, rest: List<LaterPage> }

// `low` is after every name in the pages before, and not after any in this one.
type LaterPage { low: Text, page: Page }

// The names that a table's slots stand for.
pub data Names { records: read Records, language: Language }

// Where a name's slot would go. It's good until the table is changed.
pub type Gap { page: Size, position: Size, initial: u8 }

// What's found is a record's offset.
pub type Search = found(Size) | absent(Gap)

// Goes through the offsets of a table's records, in the order of their names. `page` is the one at
// `index`.
pub type Offsets {
  table: read SlotTable,
  records: read Records,
  page: read Page,
  index: Size,
  position: Size,
}
  claim @index <= @table.rest.size and @page.slots == @table.slots_in(@index)
  claim @position <= @page.slots.size

pub spec fn Offsets.remaining(self) -> [Size] {
  offsets_of(@page.slots[@position..]) + @table.offsets_from(@index + 1)
}

pub Offsets is Iterator {
  inline fn next(edit self) -> Size? {
    claim if result is some(offset) { (old self).remaining() == [offset] + @remaining() }
    claim if result is none {
      (old self).remaining().is_empty() and @remaining().is_empty()
    }

    while @position == @page.size() {
      invariant @position <= @page.slots.size and @remaining() == (old self).remaining()

      if @index == @table.rest.size { return none }
      @page = @table.rest[@index].page
      @index += 1
      @position = 0
      prefetch_headers(@page, @records)
    }

    offset = @page.offset(@position)
    @position += 1
    offset
  }
}

// The offsets in all of the slots, from the first page to the last.
pub spec fn SlotTable.listing(self) -> [Size] {
  opaque
  @offsets_from(0)
}

pub spec fn slot_for(offset: Size, key: [u8]) -> Slot {
  Slot { initial: spelling.first_byte(key), offset, key }
}

// The slot that a record has to have.
pub spec fn Names.slot(self, offset: Size) -> Slot {
  slot_for(offset, spelling.key(@records.item(offset).name(@language)))
}

pub spec fn SlotTable.has(self, slot: Slot) -> Bool {
  opaque
  any index in 0..=@rest.size { @slots_in(index).has(slot) }
}

// Whether the keys rise strictly, within each page and from one page to the next.
pub spec fn SlotTable.is_sorted(self) -> Bool {
  opaque
  (every index in 0..=@rest.size { @is_page_in_order(index) }) and every j in 1..=@rest.size {
    every i in 1..j { @low(i).less(@low(j)) }
  }
}

// Whether the table is sorted, and each slot's key is that of its record's name.
pub spec fn SlotTable.is_sorted_by(self, names: Names) -> Bool {
  spelling.shortcuts_hold() and names.records.is_valid() and @is_sorted() and every slot: Slot {
    if @has(slot) {
      names.records.has(slot.offset) and slot == names.slot(slot.offset)
    }
  }
}

// Whether the gap is after every smaller key, and before every larger one.
pub spec fn SlotTable.has_gap_for(self, gap: Gap, key: [u8]) -> Bool {
  opaque
  slots = @slots_in(gap.page)
  @is_page_for(gap.page, key)
    and gap.initial == spelling.first_byte(key)
    and gap.position <= slots.size
    and (every i in 0..gap.position { slots[i].key.less(key) })
    and every i in gap.position..slots.size { key.less(slots[i].key) }
}

inline fn Names.at(self, offset: Size) -> Str {
  claim if @records.is_valid() and @records.has(offset) {
    result == @records.item(offset).name(@language)
  }

  @records.at(offset).name(@language)
}

pub fn SlotTable.new() -> SlotTable {
  claim result.is_sorted() and every slot: Slot { not result.has(slot) }

  SlotTable { first: Page.new(), rest: [] }
}

pub fn SlotTable.size(self) -> Size { @first.size() + @rest.sum(later => later.page.size()) }

pub fn SlotTable.is_empty(self) -> Bool {
  claim if @is_sorted() {
    result == every slot: Slot { not @has(slot) }
  }

  prove @first.slots.is_empty() or @has(@first.slots[0]) by { prove @slots_in(0) == @first.slots }
  @first.size() == 0
}

pub inline fn SlotTable.prefetch(self) { @first.prefetch() }

// Looks for a name, however it's spelled.
pub simd fn SlotTable.search(self, names: Names, name: Str) -> Search {
  spec key = spelling.key(name)
  spec is_valid = @is_sorted_by(names)

  // It finds the name if it's there, and otherwise its place in the order.
  claim if is_valid and result is :found(offset) { @has(slot_for(offset, key)) }
  claim if is_valid and result is :absent(gap) { @has_gap_for(gap, key) }

  initial = spelling.initial(name)
  index = if @rest.is_empty() { 0 } else { @page_for(name) }
  page = @page(index)
  (first, end) = page.slots_with(initial)
  proof if is_valid { initials_narrow_a_search(self, index, page, key, first, end) }

  var low = first, high = end
  while low < high {
    invariant if is_valid { is_between(page.slots, key, low, high) }

    // Fetching the record at the end of each part together is quicker than waiting at each step.
    step = (high - low) / parts_per_round + 1
    var part = 0, end_part = (high - low) / step
    for i in 1..=end_part { names.records.prefetch(page.offset(low + step * i - 1)) }
    while part < end_part {
      invariant 0 <= part <= end_part and step * end_part <= high - low
      invariant if is_valid {
        is_between(page.slots, key, low + step * part, min(high, low + step * end_part + step - 1))
      }

      middle = (part + end_part) / 2
      position = low + step * (middle + 1) - 1
      offset = page.offset(position)
      prove @has(page.slots[position])
      order = spelling.compare(names.at(offset), name)
      prove if is_valid { order == spelling.order(page.slots[position].key, key) }
      if order == 0 { return :found(offset) }
      prove low + step * part <= position < low + step * end_part
      proof if is_valid {
        a_comparison_narrows_a_search(
          page.slots,
          key,
          low + step * part,
          min(high, low + step * end_part + step - 1),
          position,
        )
      }

      if order < 0 { part = middle + 1 } else { end_part = middle }
    }

    low += step * part
    high = min(high, low + step - 1)
  }

  :absent(Gap { page: index, position: low, initial })
}

// Adds a slot for a record, where a search for its name ended.
pub inline fn SlotTable.insert(edit self, names: Names, gap: Gap, offset: Size) {
  spec added = names.slot(offset)
  spec was_valid = (old self).is_sorted_by(names)
    and names.records.has(offset)
    and (old self).has_gap_for(gap, added.key)

  claim if was_valid {
    @is_sorted() and every slot: Slot { @has(slot) == ((old self).has(slot) or slot == added) }
  }

  @page(gap.page).insert(gap.position, gap.initial, offset, proof_only(added.key))
  proof if was_valid { inserting_keeps_the_order(old self, self, gap, added) }
  if @page(gap.page).size() == page_capacity { @split(names, gap.page) }
}

// Moves the upper half of a page to a new one.
fn SlotTable.split(edit self, names: Names, index: Size) {
  spec was_valid = (old self).is_sorted_by(names) and (old self).slots_in(index).size >= 2

  claim if was_valid {
    @is_sorted() and every slot: Slot { @has(slot) == (old self).has(slot) }
  }

  upper = @page(index).split()
  prove upper.slots.is_empty() or (old self).has(upper.slots[0]) by {
    prove every slot in upper.slots { (old self).slots_in(index).has(slot) }
  }

  @rest.insert(index, LaterPage { low: names.at(upper.offset(0)), page: upper })
  proof if was_valid { splitting_keeps_the_order(old self, self, index) }
}

// Removes the slot of a record that's in the table.
pub simd fn SlotTable.remove(edit self, names: Names, offset: Size) {
  spec removed = names.slot(offset)
  spec was_valid = (old self).is_sorted_by(names) and (old self).has(removed)

  claim if was_valid {
    @is_sorted() and every slot: Slot { @has(slot) == ((old self).has(slot) and slot != removed) }
  }

  name = names.at(offset)
  index = @page_for(name)

  // The slot is in this page, among those with its initial, so the scan for it can't run off the
  // end.
  prove if was_valid { @slots_in(index).has(removed) and @is_page_in_order(index) }
  position = @position_of(index, spelling.initial(name), offset)
  prove @has(@slots_in(index)[position])
  @page(index).remove(position)
  if @page(index).size() > 0 or @rest.is_empty() {
    proof if was_valid { removing_keeps_the_order(old self, self, index, position) }
    return
  }

  if index == 0 { @first = @rest.remove(0).page } else { @rest.remove(index - 1) }
  proof if was_valid { dropping_a_page_keeps_the_order(old self, self, index) }
}

// Returns where a record's slot is, in the page that has it.
inline fn SlotTable.position_of(self, index: Int, initial: u8, offset: Size) -> Size {
  claim result < @slots_in(index).size and @slots_in(index)[result].offset == offset

  page = @page(index)
  var position = page.slots_with(initial).0
  while page.offset(position) != offset { position += 1 }
  position
}

// Points each slot at where its record has moved to.
pub fn SlotTable.relocate(edit self, moves: Relocation) {
  claim @is_relocated(old self, moves)

  for index in 0..@rest.size + 1 {
    invariant every i in index..=@rest.size { @slots_in(i) == (old self).slots_in(i) }

    relocate_page(edit @page(index), moves)
  }

  proof relocating_keeps_the_order(old self, self, moves)
}

inline fn relocate_page(edit page: Page, moves: Relocation) {
  claim are_relocated(page.slots, old page.slots, moves)

  for position in 0..page.size() {
    invariant every i in 0..position { page.slots[i] == relocated((old page.slots)[i], moves) }
    invariant every i in position..page.slots.size { page.slots[i] == (old page.slots)[i] }

    page.relocate(position, moves.new_offset(page.offset(position)))
  }
}

pub spec fn SlotTable.is_relocated(self, before: SlotTable, moves: Relocation) -> Bool {
  opaque
  (@is_sorted() or not before.is_sorted())
    and (every slot: Slot { not before.has(slot) or @has(relocated(slot, moves)) })
    and every slot: Slot {
      if @has(slot) {
        any was: Slot { before.has(was) and slot == relocated(was, moves) }
      }
    }
}

pub spec fn relocated(slot: Slot, moves: Relocation) -> Slot {
  Slot { ..slot, offset: moves.destination(slot.offset) }
}

pub inline fn SlotTable.offsets(self, records: Records) -> Offsets {
  claim result.remaining() == @listing()

  prefetch_headers(@first, records)
  Offsets { table: self, records, page: @first, index: 0, position: 0 }
}

inline fn prefetch_headers(page: Page, records: Records) {
  for position in 0..page.size() { records.prefetch_header(page.offset(position)) }
}

fn SlotTable.page(self, index: Int) -> edit Page {
  if index == 0 { @first } else { @rest[index - 1].page }
}

// Returns the index of the only page that the name can be in.
simd fn SlotTable.page_for(self, name: Str) -> Int {
  claim if spelling.shortcuts_hold() { @is_page_for(result, spelling.key(name)) }

  var low = 0, high = @rest.size
  while low < high {
    invariant 0 <= low <= high <= @rest.size
    invariant if spelling.shortcuts_hold() {
      (low == 0 or not spelling.key(name).less(@low(low)))
        and (high == @rest.size or spelling.key(name).less(@low(high + 1)))
    }

    middle = (low + high) / 2
    if spelling.compare(@rest[middle].low, name) <= 0 { low = middle + 1 } else { high = middle }
  }

  low
}
