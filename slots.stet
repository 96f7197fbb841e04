// A sorted table of slots, which orders a folder's records by their names in one language.
//
// The table is cut into pages, so that an insertion only moves
// one page's slots, however large the folder is.
import ./language { Language }
import ./page { Page }
import ./record { Records }
import ./spelling

const page_capacity = 256

// Fetching this many records together is quicker than missing on each step of a search.
const fetched_together = 8

// Most folders need only the first page. No page is empty, unless the table is.
pub type SlotTable { first: Page, rest: List<Page> }

// The names that a table's slots stand for.
pub data Names { records: read Records, language: Language }

// Where a name's slot would go. It's good until the table is changed.
pub type Gap { page: Size, position: Size, initial: u8 }

// What's found is a record's offset.
pub type Search = found(Size) | absent(Gap)

inline fn Names.at(self, offset: Size) -> Str {
  @records.prefetch(offset)
  @records.at(offset).name(@language)
}

pub fn SlotTable.new() -> SlotTable { SlotTable { first: Page.new(), rest: [] } }

pub fn SlotTable.size(self) -> Size { @first.size() + @rest.sum(page => page.size()) }
pub fn SlotTable.is_empty(self) -> Bool { @first.size() == 0 }

pub inline fn SlotTable.prefetch(self) { @first.prefetch() }

// Looks for a name, however it's spelled.
pub simd fn SlotTable.search(self, names: Names, name: Str) -> Search {
  initial = spelling.initial(name)
  index = if @rest.is_empty() { 0 } else { @page_for(names, name, initial) }
  page = @page(index)
  (first, end) = page.slots_with(initial)
  var low = first, high = end, is_fetched = false
  while low < high {
    if not is_fetched and high - low <= fetched_together {
      for position in low..high { names.records.prefetch(page.offset(position)) }
      is_fetched = true
    }

    middle = (low + high) / 2
    order = spelling.compare(names.at(page.offset(middle)), name)
    if order == 0 { return :found(page.offset(middle)) }
    if order < 0 { low = middle + 1 } else { high = middle }
  }

  :absent(Gap { page: index, position: low, initial })
}

// Adds a slot for a record, where a search for its name ended.
pub inline fn SlotTable.insert(edit self, gap: Gap, offset: Size) {
  edit page = @page(gap.page)
  page.insert(gap.position, gap.initial, offset)
  if page.size() == page_capacity {
    upper = page.split()
    @rest.insert(gap.page, upper)
  }
}

// Removes the slot of a record that's in the table.
pub simd fn SlotTable.remove(edit self, names: Names, offset: Size) {
  name = names.at(offset)
  initial = spelling.initial(name)
  index = @page_for(names, name, initial)
  edit page = @page(index)
  var position = page.slots_with(initial).0
  while page.offset(position) != offset { position += 1 }
  page.remove(position)
  if page.size() > 0 or @rest.is_empty() { return }
  if index == 0 { @first = @rest.remove(0) } else { @rest.remove(index - 1) }
}

// Points each slot at the offset that `moved` returns for its old one, which mustn't be larger.
pub fn SlotTable.relocate(edit self, moved: fn(Size) -> Size) {
  for index in 0..=@rest.size {
    edit page = @page(index)
    for position in 0..page.size() { page.relocate(position, moved(page.offset(position))) }
  }
}

// Calls `visit` with each record's offset, in the order of their names.
pub inline fn SlotTable.for_each(self, records: Records, visit: fn(Size)) {
  for index in 0..=@rest.size {
    page = @page(index)
    for position in 0..page.size() { records.prefetch_header(page.offset(position)) }
    for position in 0..page.size() { visit(page.offset(position)) }
  }
}

fn SlotTable.page(self, index: Int) -> edit Page {
  if index == 0 { @first } else { @rest[index - 1] }
}

// Returns the index of the only page that the name can be in.
simd fn SlotTable.page_for(self, names: Names, name: Str, initial: u8) -> Int {
  @rest.partition_point(page => {
    if page.initial(0) != initial { return page.initial(0) < initial }
    spelling.compare(names.at(page.offset(0)), name) <= 0
  })
}
