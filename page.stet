// One page of a slot table. Each slot has a record's offset, and its initial, which is the first
// byte of its key. Initials save a search from reading most of the records.
//
// A slot is one word, with the initial on top of 24 bits of offset. Once an offset needs more bits,
// each slot in the page gets a second word for them.

const low_bits = 24
const low_mask = (1 << low_bits) - 1
const max_counted = 64

pub type Offset = Int where 0 <= it < 1 << (low_bits + 32)

// A slot has 1 << `shift` words.
pub type Page { words: List<u32>, shift: Shift }

type Shift = Int where 0 <= it <= 1

pub fn Page.new() -> Page { Page { words: [], shift: 0 } }

pub inline fn Page.size(self) -> Size { @words.size >> @shift }

pub inline fn Page.initial(self, position: Int) -> u8 { u8(@words[position << @shift] >> low_bits) }

pub inline fn Page.offset(self, position: Int) -> Offset {
  low = Int(@words[position << @shift] & low_mask)
  if @shift == 0 { low } else { low | (Int(@words[2 * position + 1]) << low_bits) }
}

// Starts fetching the first two cache lines, which is all of a usual folder's slots.
pub inline fn Page.prefetch(self) {
  @words.prefetch(0)
  @words.prefetch(16)
}

// Returns the range of the slots that have this initial, or the empty one where they'd be.
pub inline fn Page.slots_with(self, initial: u8) -> (Size, Size) {
  if @shift == 1 or @words.size > max_counted {
    return (@count_below(initial), @count_below(Int(initial) + 1))
  }

  // In a small page, counting is quicker than the mispredicted branches of a search.
  var below: u32 = 0, up_to: u32 = 0
  for word in @words {
    below +%= u32(word >> low_bits < initial)
    up_to +%= u32(word >> low_bits <= initial)
  }

  (below, up_to)
}

pub inline fn Page.insert(edit self, position: Int, initial: u8, offset: Offset) {
  if offset > low_mask and @shift == 0 { @widen() }
  @words.insert(position << @shift, first_word(initial, offset))
  if @shift == 1 { @words.insert(2 * position + 1, u32(offset >> low_bits)) }
}

pub fn Page.remove(edit self, position: Int) {
  @words.remove_range(position << @shift, (position + 1) << @shift)
}

// Points a slot at where its record has moved to, which is never further on.
pub fn Page.relocate(edit self, position: Int, offset: Offset) {
  require offset <= @offset(position)

  @words[position << @shift] = first_word(@initial(position), offset)
  if @shift == 1 { @words[2 * position + 1] = u32(offset >> low_bits) }
}

// Moves the upper half of the slots to a new page.
pub fn Page.split(edit self) -> Page {
  Page { words: @words.split_off((@size() / 2) << @shift), shift: @shift }
}

fn Page.count_below(self, initial: Int) -> Size {
  // The pages of a large folder often have only one initial.
  if @size() == 0 or @initial(0) >= initial { return 0 }
  if @initial(@size() - 1) < initial { return @size() }

  var low = 0, high = @size()
  while low < high {
    middle = (low + high) / 2
    if @initial(middle) < initial { low = middle + 1 } else { high = middle }
  }

  low
}

fn Page.widen(edit self) {
  @words = List.filled_by(2 * @words.size, i => if i % 2 == 0 { @words[i / 2] } else { 0 })
  @shift = 1
}

inline fn first_word(initial: u8, offset: Offset) -> u32 {
  (u32(initial) << low_bits) | u32(offset & low_mask)
}
