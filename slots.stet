// A sorted table of slots, which orders a directory's records by their keys in one language.
//
// The table is cut into pages, so that an insertion only moves one page's slots, however large the
// directory is. Each slot holds eight bytes of its record's key, so that a search seldom reads any
// record but the one that it finds. Those bytes are taken from just after the prefix that the whole
// page shares, or they'd be no help among names such as "Procès-verbal 0417".
import ./language { Language }
import ./record { Records }

const page_capacity = 128
const slots_per_cache_line = 4

// `record` is an offset in the directory's records.
type Slot { head: u64, record: Size }

// A page has at least one slot. Its keys all start with the same `shared` bytes, and are less than
// the next page's `low`. None is less than its own `low`, unless it's the first page.
type Page { low: List<u8>, shared: Size, slots: List<Slot> }

pub type SlotTable { language: Language, pages: List<Page> }

// Where a key's slot is in a page, or where it would go.
type Search = found(Int) | absent(Int)

// The keys that a table's slots stand for.
type Keys { records: read Records, language: Language }

fn Keys.at(self, record: Size) -> [u8] { @records.at(record).key(@language) }

pub fn SlotTable.new(language: Language) -> SlotTable { SlotTable { language, pages: [] } }

// Returns the offset of the record that has this key.
pub fn SlotTable.find(self, records: Records, key: [u8]) -> Size? {
  if @pages.is_empty() { return none }
  keys = Keys { records, language: @language }
  page = @pages[@page_for(key)]
  if page.search(keys, key) is :found(position) { page.slots[position].record } else { none }
}

// Adds a slot for a record whose key isn't in the table yet.
pub fn SlotTable.insert(edit self, records: Records, record: Size) {
  keys = Keys { records, language: @language }
  key = keys.at(record)
  if @pages.is_empty() {
    @pages.push(Page { low: [], shared: key.size, slots: [Slot { head: 0, record }] })
    return
  }

  index = @page_for(key)
  edit page = @pages[index]
  shared = keys.at(page.slots[0].record)[..page.shared].common_prefix(key).size
  if shared < page.shared { page.set_shared(keys, shared) }
  :absent(position) = page.search(keys, key) else panic("a key that's added isn't in the table")
  page.slots.insert(position, Slot { head: head_of(key, shared), record })
  if page.slots.size == page_capacity {
    upper = page.split(keys)
    @pages.insert(index + 1, upper)
  }
}

// Removes the slot of a record that's in the table.
pub fn SlotTable.remove(edit self, records: Records, record: Size) {
  keys = Keys { records, language: @language }
  key = keys.at(record)
  index = @page_for(key)
  edit page = @pages[index]
  :found(position) = page.search(keys, key) else panic("a key that's removed is in the table")
  page.slots.remove(position)
  if page.slots.is_empty() { @pages.remove(index) }
}

// Points each slot at the offset that `moved` returns for its old one. It goes in the keys' order.
pub fn SlotTable.relocate(edit self, moved: fn(Size) -> Size) {
  for edit page in @pages {
    for edit slot in page.slots { slot.record = moved(slot.record) }
  }
}

// Returns the offset of every record, in the order of their keys.
pub fn SlotTable.offsets(self) -> List<Size> {
  var offsets = List<Size>()
  for page in @pages {
    for slot in page.slots { offsets.push(slot.record) }
  }

  offsets
}

// Returns the index of the only page that the key can be in. There has to be at least one page.
fn SlotTable.page_for(self, key: [u8]) -> Int {
  @pages[1..].partition_point(page => not key.less(page.low))
}

// If the key lacks the page's prefix, it's absent, but the position means nothing.
fn Page.search(self, keys: Keys, key: [u8]) -> Search {
  // Fetching the page's cache lines together is quicker than missing on each step of the search.
  for i in 0..@slots.size by slots_per_cache_line { @slots.prefetch(i) }

  head = head_of(key, @shared)
  first = @slots.partition_point(slot => slot.head < head)
  if first == @slots.size or @slots[first].head != head { return :absent(first) }
  if keys.at(@slots[first].record) == key { return :found(first) }

  // Only slots whose heads tie need their records to be read.
  rest = @slots[first..]
  position =
    first + rest.partition_point(slot => slot.head == head and keys.at(slot.record).less(key))
  is_found = @slots.get(position) is some(slot) and keys.at(slot.record) == key
  if is_found { :found(position) } else { :absent(position) }
}

// Moves the upper half of the slots to a new page.
fn Page.split(edit self, keys: Keys) -> Page {
  slots = @slots.split_off(@slots.size / 2)
  var upper = Page { low: copy keys.at(slots[0].record), shared: @shared, slots }
  upper.lengthen_prefix(keys)
  @lengthen_prefix(keys)
  upper
}

// The keys are sorted, so all of them share what the first and the last do.
fn Page.lengthen_prefix(edit self, keys: Keys) {
  last = keys.at(@slots[@slots.size - 1].record)
  shared = keys.at(@slots[0].record).common_prefix(last).size
  if shared > @shared { @set_shared(keys, shared) }
}

fn Page.set_shared(edit self, keys: Keys, shared: Size) {
  @shared = shared
  for edit slot in @slots { slot.head = head_of(keys.at(slot.record), shared) }
}

// Returns the eight bytes that follow the shared ones, padded with zeros, as a number that sorts as
// they do.
fn head_of(key: [u8], shared: Size) -> u64 {
  if key.size <= shared { 0 } else { key[shared..].load_le64_padded().swap_bytes() }
}
