// A sorted table of slots, which orders a folder's records by their names in one language.
//
// A slot is just its record's offset. The table is cut into pages, so that an insertion only moves
// one page's slots, however large the folder is.
import ./language { Language }
import ./record { Records }
import ./spelling

const page_capacity = 256

// Fetching this many records together is quicker than missing on each step of a search.
const fetched_together = 16

type Page = List<Size>

// Most folders need only the first page. No page is empty, unless the table is.
pub type SlotTable { first: Page, rest: List<Page> }

// The names that a table's slots stand for.
pub data Names { records: read Records, language: Language }

// Where a name's slot would go. It's good until the table is changed.
pub type Gap { page: Size, position: Size }

// What's found is a record's offset.
pub type Search = found(Size) | absent(Gap)

inline fn Names.at(self, offset: Size) -> Str { @records.at(offset).name(@language) }

pub fn SlotTable.new() -> SlotTable { SlotTable { first: [], rest: [] } }

pub fn SlotTable.is_empty(self) -> Bool { @first.is_empty() }

// Looks for a name, however it's spelled.
pub fn SlotTable.search(self, names: Names, name: Str) -> Search {
  index = @page_for(names, name)
  page = @page(index)
  var low = 0, high = page.size, is_fetched = false
  while low < high {
    if not is_fetched and high - low <= fetched_together {
      for position in low..high { names.records.prefetch(page[position]) }
      is_fetched = true
    }

    middle = (low + high) / 2
    order = spelling.compare(names.at(page[middle]), name)
    if order == 0 { return :found(page[middle]) }
    if order < 0 { low = middle + 1 } else { high = middle }
  }

  :absent(Gap { page: index, position: low })
}

// Adds a slot for a record, where a search for its name ended.
pub fn SlotTable.insert(edit self, gap: Gap, offset: Size) {
  edit page = @page(gap.page)
  page.insert(gap.position, offset)
  if page.size == page_capacity {
    upper = page.split_off(page_capacity / 2)
    @rest.insert(gap.page, upper)
  }
}

// Removes the slot of a record that's in the table.
pub fn SlotTable.remove(edit self, names: Names, offset: Size) {
  index = @page_for(names, names.at(offset))
  edit page = @page(index)
  page.remove(page.find(offset) else panic("a record that's removed is in the table"))
  if not page.is_empty() or @rest.is_empty() { return }
  if index == 0 { @first = @rest.remove(0) } else { @rest.remove(index - 1) }
}

// Points each slot at the offset that `moved` returns for its old one.
pub fn SlotTable.relocate(edit self, moved: fn(Size) -> Size) {
  for index in 0..=@rest.size {
    for edit offset in @page(index) { offset = moved(offset) }
  }
}

// Returns what `convert` makes of each record's offset, in the order of their names.
pub fn SlotTable.map<T>(self, convert: fn(Size) -> T) -> List<T> {
  var items = List<T>()
  items.reserve_exact(@first.size + @rest.sum(page => page.size))
  @for_each(offset => items.push(convert(offset)))
  items
}

// Calls `visit` with each record's offset, in the order of their names.
pub inline fn SlotTable.for_each(self, visit: fn(Size)) {
  for index in 0..=@rest.size {
    for offset in @page(index) { visit(offset) }
  }
}

fn SlotTable.page(self, index: Int) -> edit Page {
  if index == 0 { @first } else { @rest[index - 1] }
}

// Returns the index of the only page that the name can be in.
fn SlotTable.page_for(self, names: Names, name: Str) -> Int {
  @rest.partition_point(page => spelling.compare(names.at(page[0]), name) <= 0)
}
