// Numbered storage for files' contents, which reuses the numbers of those that were removed.

pub type Pool<T: Owned> { items: List<T?>, vacant: List<Size> }
  claim every number in @vacant { number < @items.size and @items[number] is none }
  claim every j in 0..@vacant.size {
    every i in 0..j { @vacant[i] != @vacant[j] }
  }

pub spec fn Pool.get(self, number: Size) -> T? { @items.get(number) else none }

pub fn Pool.new() -> Pool<T> {
  claim every number: Size { result.get(number) is none }

  Pool { items: [], vacant: [] }
}

// Returns the number that the next call of `add` will use.
pub fn Pool.next_number(self) -> Size {
  claim @get(result) is none

  @vacant.last() else @items.size
}

pub fn Pool.add(edit self, take item: T) {
  spec added = (old self).next_number()

  claim every number: Size {
    identical(@get(number), if number == added { some(item) } else { (old self).get(number) })
  }

  if @vacant.pop() is some(number) { @items[number] = item } else { @items.push(item) }
}

pub fn Pool.at(self, number: Size) -> edit T {
  @items[number] else panic("an entry refers to something that exists")
}

pub fn Pool.remove(edit self, number: Size) {
  require number < @items.size and @items[number] is not none
  claim @get(number) is none
  claim every other: Size {
    other == number or identical(@get(other), (old self).get(other))
  }

  @items[number] = none
  @vacant.push(number)
}
