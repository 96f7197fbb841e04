// One page of a slot table. Each slot has a record's offset, and its initial, which is the first
// byte of its key. Initials save a search from reading most of the records.
//
// A slot is one word, with the initial on top of 24 bits of offset. Once an offset needs more bits,
// each slot in the page gets a second word for them.

const low_bits = 24
const low_mask = (1 << low_bits) - 1
const max_counted = 64

pub type Offset = Int where 0 <= it < 1 << (low_bits + 32)

// A slot has 1 << `shift` words.
pub type Page { words: List<u32>, shift: Shift, pub readonly slots: ProofOnly<List<Slot>> }
  claim are_packed(@words, @shift, @slots)

Page is Equal {
  fn equals(self, other: Page) -> Bool { @words == other.words and @shift == other.shift }
}

// A slot as claims see it, with the whole key that it's sorted by.
pub spec data Slot { initial: u8, offset: Size, key: List<u8> }

type Shift = Int where 0 <= it <= 1

// Whether the words hold the slots.
spec fn are_packed(words: [u32], shift: Int, slots: [Slot]) -> Bool {
  opaque
  words.size == (if shift == 0 { slots.size } else { 2 * slots.size })
    and every i in 0..slots.size {
      if shift == 0 {
        packs(words[i], 0, slots[i])
      } else {
        packs(words[2 * i], words[2 * i + 1], slots[i])
      }
    }
}

spec fn packs(first: u32, second: u32, slot: Slot) -> Bool {
  opaque
  slot.initial == first >> low_bits
    and slot.offset == Int(first & low_mask) + (Int(second) << low_bits)
}

pub spec fn Page.has_rising_initials(self) -> Bool {
  every j in 0..@slots.size {
    every i in 0..j { @slots[i].initial <= @slots[j].initial }
  }
}

// Whether the first `count` slots are just those whose initials are below this one.
pub spec fn Page.are_below(self, count: Int, initial: Int) -> Bool {
  0 <= count <= @slots.size
    and every i in 0..@slots.size { (i < count) == (@slots[i].initial < initial) }
}

pub fn Page.new() -> Page {
  claim result.slots.is_empty()

  Page { words: [], shift: 0, slots: proof_only([]) }
}

pub inline fn Page.size(self) -> Size {
  claim result == @slots.size

  @words.size >> @shift
}

pub inline fn Page.initial(self, position: Int) -> u8 {
  claim 0 <= position < @slots.size and result == @slots[position].initial

  u8(@words[position << @shift] >> low_bits)
}

pub inline fn Page.offset(self, position: Int) -> Offset {
  claim 0 <= position < @slots.size and result == @slots[position].offset

  low = Int(@words[position << @shift] & low_mask)
  if @shift == 0 { low } else { low | (Int(@words[2 * position + 1]) << low_bits) }
}

// Starts fetching the first two cache lines, which is all of a usual folder's slots.
pub inline fn Page.prefetch(self) {
  @words.prefetch(0)
  @words.prefetch(16)
}

// Returns the range of the slots that have this initial, or the empty one where they'd be.
pub inline fn Page.slots_with(self, initial: u8) -> (Size, Size) {
  claim if @has_rising_initials() {
    @are_below(result.0, initial) and @are_below(result.1, Int(initial) + 1)
  }

  if @shift == 1 or @words.size > max_counted {
    return (@count_below(initial), @count_below(Int(initial) + 1))
  }

  // In a small page, counting is quicker than the mispredicted branches of a search.
  var below: u32 = 0, up_to: u32 = 0
  for done, word in @words {
    invariant below <= done and up_to <= done
    invariant if @has_rising_initials() {
      every i in 0..done {
        (i < below) == (@slots[i].initial < initial)
          and (i < up_to) == (@slots[i].initial <= initial)
      }
    }

    below +%= u32(word >> low_bits < initial)
    up_to +%= u32(word >> low_bits <= initial)
  }

  (below, up_to)
}

pub inline fn Page.insert(
  edit self,
  position: Int,
  initial: u8,
  offset: Offset,
  key: ProofOnly<List<u8>>,
) {
  spec slot = Slot { initial, offset, key }

  claim 0 <= position <= (old @slots).size
  claim @slots == (old @slots)[..position] + [slot] + (old @slots)[position..]

  if offset > low_mask and @shift == 0 { @widen() }
  @words.insert(position << @shift, first_word(initial, offset))
  if @shift == 1 { @words.insert(2 * position + 1, u32(offset >> low_bits)) }
  @slots = proof_only(@slots[..position] + [slot] + @slots[position..])
}

pub fn Page.remove(edit self, position: Int) {
  claim 0 <= position < (old @slots).size
  claim @slots == (old @slots)[..position] + (old @slots)[position + 1..]

  @words.remove_range(position << @shift, (position + 1) << @shift)
  @slots = proof_only(@slots[..position] + @slots[position + 1..])
}

// Points a slot at where its record has moved to, which is never further on.
pub fn Page.relocate(edit self, position: Int, offset: Offset) {
  require offset <= @offset(position)
  claim @slots == (old @slots).with_item_at(position, Slot { ..(old @slots)[position], offset })

  @words[position << @shift] = first_word(@initial(position), offset)
  if @shift == 1 { @words[2 * position + 1] = u32(offset >> low_bits) }
  @slots = proof_only(@slots.with_item_at(position, Slot { ..@slots[position], offset }))
}

// Moves the upper half of the slots to a new page.
pub fn Page.split(edit self) -> Page {
  spec half = (old @slots).size / 2

  claim @slots == (old @slots)[..half]
  claim result.slots == (old @slots)[half..]

  words = @words.split_off((@size() / 2) << @shift)
  upper = Page { words, shift: @shift, slots: proof_only(@slots[half..]) }
  @slots = proof_only(@slots[..half])
  upper
}

fn Page.count_below(self, initial: Int) -> Size {
  claim if @has_rising_initials() { @are_below(result, initial) }

  // The pages of a large folder often have only one initial.
  if @size() == 0 or @initial(0) >= initial { return 0 }
  if @initial(@size() - 1) < initial { return @size() }

  var low = 0, high = @size()
  while low < high {
    invariant if @has_rising_initials() {
      0 <= low <= high <= @slots.size
        and (every i in 0..low { @slots[i].initial < initial })
        and every i in high..@slots.size { @slots[i].initial >= initial }
    }

    middle = (low + high) / 2
    if @initial(middle) < initial { low = middle + 1 } else { high = middle }
  }

  low
}

fn Page.widen(edit self) {
  proved require @shift == 0
  claim @shift == 1 and @slots == old @slots

  @words = List.filled_by(2 * @words.size, i => if i % 2 == 0 { @words[i / 2] } else { 0 })
  @shift = 1
}

inline fn first_word(initial: u8, offset: Offset) -> u32 {
  (u32(initial) << low_bits) | u32(offset & low_mask)
}
