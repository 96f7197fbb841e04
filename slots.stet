// A sorted table of slots, which orders a folder's records by their names in one language.
//
// The table is cut into pages, so that an insertion only moves
// one page's slots, however large the folder is.
import ./language { Language }
import ./page { Page }
import ./record { Records }
import ./spelling

const page_capacity = 256

// A search narrows its range to one of this many parts in each round.
const parts_per_round = 8

// Most folders need only the first page. No page is empty, unless the table is.
pub type SlotTable { first: Page, rest: List<LaterPage> }

// `low` is after every name in the pages before, and not after any in this one.
type LaterPage { low: Text, page: Page }

// The names that a table's slots stand for.
pub data Names { records: read Records, language: Language }

// Where a name's slot would go. It's good until the table is changed.
pub type Gap { page: Size, position: Size, initial: u8 }

// What's found is a record's offset.
pub type Search = found(Size) | absent(Gap)

inline fn Names.at(self, offset: Size) -> Str { @records.at(offset).name(@language) }

pub fn SlotTable.new() -> SlotTable { SlotTable { first: Page.new(), rest: [] } }

pub fn SlotTable.size(self) -> Size { @first.size() + @rest.sum(later => later.page.size()) }
pub fn SlotTable.is_empty(self) -> Bool { @first.size() == 0 }

pub inline fn SlotTable.prefetch(self) { @first.prefetch() }

// Looks for a name, however it's spelled.
pub simd fn SlotTable.search(self, names: Names, name: Str) -> Search {
  initial = spelling.initial(name)
  index = if @rest.is_empty() { 0 } else { @page_for(name) }
  page = @page(index)
  (first, end) = page.slots_with(initial)
  var low = first, high = end
  while low < high {
    // Fetching the record at the end of each part together is quicker than waiting at each step.
    step = (high - low) / parts_per_round + 1
    var part = 0, end_part = (high - low) / step
    for i in 1..=end_part { names.records.prefetch(page.offset(low + step * i - 1)) }
    while part < end_part {
      middle = (part + end_part) / 2
      offset = page.offset(low + step * (middle + 1) - 1)
      order = spelling.compare(names.at(offset), name)
      if order == 0 { return :found(offset) }
      if order < 0 { part = middle + 1 } else { end_part = middle }
    }

    low += step * part
    high = min(high, low + step - 1)
  }

  :absent(Gap { page: index, position: low, initial })
}

// Adds a slot for a record, where a search for its name ended.
pub inline fn SlotTable.insert(edit self, names: Names, gap: Gap, offset: Size) {
  edit page = @page(gap.page)
  page.insert(gap.position, gap.initial, offset, proof_only(spelling.key(names.at(offset))))
  if page.size() == page_capacity {
    upper = page.split()
    @rest.insert(gap.page, LaterPage { low: names.at(upper.offset(0)), page: upper })
  }
}

// Removes the slot of a record that's in the table.
pub simd fn SlotTable.remove(edit self, names: Names, offset: Size) {
  name = names.at(offset)
  index = @page_for(name)
  edit page = @page(index)
  var position = page.slots_with(spelling.initial(name)).0
  while page.offset(position) != offset { position += 1 }
  page.remove(position)
  if page.size() > 0 or @rest.is_empty() { return }
  if index == 0 { @first = @rest.remove(0).page } else { @rest.remove(index - 1) }
}

// Points each slot at the offset that `moved` returns for its old one, which mustn't be larger.
pub fn SlotTable.relocate(edit self, moved: fn(Size) -> Size) {
  for index in 0..=@rest.size {
    edit page = @page(index)
    for position in 0..page.size() { page.relocate(position, moved(page.offset(position))) }
  }
}

// Calls `visit` with each record's offset, in the order of their names.
pub inline fn SlotTable.for_each(self, records: Records, visit: fn(Size)) {
  for index in 0..=@rest.size {
    page = @page(index)
    for position in 0..page.size() { records.prefetch_header(page.offset(position)) }
    for position in 0..page.size() { visit(page.offset(position)) }
  }
}

fn SlotTable.page(self, index: Int) -> edit Page {
  if index == 0 { @first } else { @rest[index - 1].page }
}

// Returns the index of the only page that the name can be in.
simd fn SlotTable.page_for(self, name: Str) -> Int {
  @rest.partition_point(later => spelling.compare(later.low, name) <= 0)
}
