import random
import ./record { Fields }
import ./spelling { key_of }

// A table with its records, and beside it a plain Map from each key to its record's offset.
type Trial {
  table: SlotTable = SlotTable.new(),
  records: Records = Records.new(),
  plain: Map<List<u8>, Size> = Map(),
}

fn Trial.find(self, name: Str) -> Size? {
  if @search(name) is :found(offset) { offset } else { none }
}

fn Trial.search(self, name: Str) -> Search {
  @table.search(Names { records: @records, language: :french }, name)
}

// Removes the name if it's there, and otherwise adds it.
fn Trial.toggle(edit self, name: Str) {
  key = key_of(name)
  expect @find(name) == @plain.get(key)
  if @plain.swap_remove(key) is some(offset) {
    @table.remove(Names { records: @records, language: :french }, offset)
  } else {
    :absent(gap) = @search(name) else panic("it wasn't found")
    offset = @records.push(0, Fields.new(1, :unwritten_file, :french, name, ""))
    @table.insert(Names { records: @records, language: :french }, gap, offset)
    @plain[key] = offset
  }

  expect @find(name) == @plain.get(key)
}

fn Trial.expect_agreement(self) {
  offsets = @table.offsets(@records).list()
  expect offsets == @plain.entry_list().sorted_by(entry => entry.key).map(entry => entry.value)
  for _, offset in @plain { expect @find(@records.at(offset).name(:french)) == offset }
}

// These names are often prefixes of each other, tie in their letters, or differ only in case.
fn awkward_name(edit rng: random.Rng) -> Text {
  pieces = ["a", "e", "E", "é", "\u{0}", "minutes of ", "\u{0}\u{0}\u{0}\u{0}\u{0}\u{0}\u{0}\u{0}"]
  var name = ""
  for _ in 0..rng.between(1, 5) { name.add(pieces[rng.below(pieces.size)]) }
  name
}

test "a slot table agrees with a Map through many splits" (seed: u32) {
  var rng = random.new(seed), trial = Trial {}
  for _ in 0..2400 { trial.toggle(awkward_name(edit rng)) }
  expect trial.table.rest.size >= 2
  trial.expect_agreement()
}

test "a slot table fills and empties in either order" {
  keys = List.filled_by(5 * page_capacity, i => "report {i.zero_pad(4)}")
  var trial = Trial {}
  for key in each(keys, keys.reversed()) { trial.toggle(key) }
  trial.expect_agreement()

  // Refilling puts names before the start of a page that has become the first.
  for _ in 0..2 {
    for key in keys[..2 * page_capacity] { trial.toggle(key) }
    trial.expect_agreement()
  }

  for key in each(keys, keys.reversed()) { trial.toggle(key) }
  expect trial.table.is_empty() and trial.table.rest.is_empty()
}

test "names that start or end alike are only found once each has been added" {
  var trial = Trial {}
  for key in ["minutes 1", "minutes 2", "minuets 1", "m", "zinutes 2"] { trial.toggle(key) }
  trial.expect_agreement()
}
