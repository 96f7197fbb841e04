// Numbered storage for files or for folders, which reuses the numbers of those that were removed.

pub type Pool<T: Owned> { items: List<T?>, vacant: List<Size> }

pub fn Pool.new() -> Pool<T> { Pool { items: [], vacant: [] } }

// Returns the number that the next call of `add` will use.
pub fn Pool.next_number(self) -> Size { @vacant.last() else @items.size }

pub fn Pool.add(edit self, take item: T) {
  if @vacant.pop() is some(number) { @items[number] = item } else { @items.push(item) }
}

pub fn Pool.at(self, number: Size) -> edit T {
  @items[number] else panic("an entry refers to something that exists")
}

pub fn Pool.remove(edit self, number: Size) {
  @items[number] = none
  @vacant.push(number)
}
