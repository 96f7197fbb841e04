import random
import ./record { Label, Node, Record }

// A table with its records, and beside it a plain Map from each key to its record's offset.
type Trial {
  table: SlotTable = SlotTable.new(:french),
  records: Records = Records.new(),
  plain: Map<List<u8>, Size> = Map(),
}

// Removes the key if it's there, and otherwise adds it.
fn Trial.toggle(edit self, key: [u8]) {
  expect @table.find(@records, key) == @plain.get(key)
  if @plain.swap_remove(key) is some(offset) {
    @table.remove(@records, offset)
  } else {
    label = Label { key, name: key }
    bytes = record.pack(Node { kind: :file, number: 0 }, :french, label, record.no_label())
    offset = @records.push(Record { bytes })
    @table.insert(@records, offset)
    @plain[copy key] = offset
  }

  expect @table.find(@records, key) == @plain.get(key)
}

fn Trial.expect_agreement(self) {
  expect @table.offsets()
    == @plain.entry_list().sorted_by(entry => entry.key).map(entry => entry.value)
  for key, offset in @plain { expect @table.find(@records, key) == offset }
}

// These keys are often prefixes of each other, tie in their heads, and end in zeros as padding
// does.
fn awkward_key(edit rng: random.Rng) -> List<u8> {
  pieces = ["a", "b", "\u{0}", "minutes of ", "\u{0}\u{0}\u{0}\u{0}\u{0}\u{0}\u{0}\u{0}"]
  var key = List<u8>()
  for _ in 0..rng.between(1, 5) { key.extend(pieces[rng.below(pieces.size)]) }
  key
}

test "it agrees with a Map through many splits" (seed: u32) {
  var rng = random.new(seed), trial = Trial {}
  for _ in 0..1200 { trial.toggle(awkward_key(edit rng)) }
  expect trial.table.pages.size > 2
  trial.expect_agreement()
}

test "it fills and empties in either order" {
  keys = List.filled_by(5 * page_capacity, i => "report {i.zero_pad(4)}")
  var trial = Trial {}
  for key in each(keys, keys.reversed()) { trial.toggle(key) }
  trial.expect_agreement()

  // Refilling puts keys below the `low` of a page that has become the first.
  for _ in 0..2 {
    for key in keys[..2 * page_capacity] { trial.toggle(key) }
    trial.expect_agreement()
  }

  for key in each(keys, keys.reversed()) { trial.toggle(key) }
  expect trial.table.pages.is_empty()
}

test "a key that lacks the shared prefix isn't found, and can be added" {
  var trial = Trial {}
  for key in ["minutes 1", "minutes 2", "minuets 1", "m", "zinutes 2"] { trial.toggle(key) }
  trial.expect_agreement()
}

test "heads tell apart names that only differ after a long prefix" {
  var trial = Trial {}
  for i in 0..1000 { trial.toggle("minutes of the meeting {i.zero_pad(4)}") }
  for page in trial.table.pages {
    for i in 1..page.slots.size { expect page.slots[i - 1].head < page.slots[i].head }
  }
}
