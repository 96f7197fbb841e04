// The entries of one folder: a run of packed records, and a slot table for each language.
//
// Only this module can change either table, and it always changes both. That's what keeps the two
// views alike, and free of clashes.
import ./language { Language }
import ./record { Record, Records }
import ./slots { SlotTable }

// `garbage` counts the bytes of removed records that are still in `records`.
pub type Directory { records: Records, garbage: Size, tables: [SlotTable; 2] }

// Another entry already goes by this name in this language.
pub data Clash { language: Language, name: Text }

pub fn Directory.new() -> Directory {
  Directory {
    records: Records.new(),
    garbage: 0,
    tables: [SlotTable.new(:english), SlotTable.new(:french)],
  }
}

pub fn Directory.is_empty(self) -> Bool { @garbage == @records.size() }

// Returns the offset of the entry that goes by this key. It's good until the directory is changed.
pub fn Directory.find(self, language: Language, key: [u8]) -> Size? {
  @tables[Int(language)].find(@records, key)
}

pub fn Directory.record(self, offset: Size) -> Record { @records.at(offset) }

// Returns the offset of every entry, in a language's alphabetical order.
pub fn Directory.offsets(self, language: Language) -> List<Size> {
  @tables[Int(language)].offsets()
}

pub fn Directory.add(edit self, record: Record) fails Clash {
  claim fails == (old self).is_taken(record, none)
  claim if fails { identical(self, old self) }

  @refuse_clash(record, replaced: none)
  @append(record)
}

// The new record may reuse the names of the one that it replaces.
pub fn Directory.replace(edit self, offset: Size, record: Record) fails Clash {
  claim fails == (old self).is_taken(record, offset)
  claim if fails { identical(self, old self) }

  @refuse_clash(record, replaced: offset)
  @remove(offset)
  @append(record)
}

pub fn Directory.remove(edit self, offset: Size) {
  for edit table in @tables { table.remove(@records, offset) }
  @garbage += @record(offset).size()

  // Waiting until half is garbage means that each removal pays for copying no more than it freed.
  if 2 * @garbage > @records.size() { @compact() }
}

fn Directory.refuse_clash(self, record: Record, replaced: Size?) fails Clash {
  for language in Language.all {
    if @find(language, record.key(language)) is some(offset) and offset != replaced {
      fail Clash { language, name: @record(offset).text(language) }
    }
  }
}

fn Directory.append(edit self, record: Record) {
  offset = @records.push(record)
  for edit table in @tables { table.insert(@records, offset) }
}

// Moves the live records to a new run, in the first table's order.
fn Directory.compact(edit self) {
  var stale = replace(edit @records, Records.new())
  @tables[0].relocate(offset => stale.move_to(offset, edit @records))
  @tables[1].relocate(offset => stale.moved_offset(offset))
  @garbage = 0
}

// Whether either of the record's names, counting a fallback, finds any entry but the replaced one.
spec fn Directory.is_taken(self, record: Record, replaced: Size?) -> Bool {
  in_english = @find(:english, record.key(:english))
  in_french = @find(:french, record.key(:french))
  (in_english is not none and in_english != replaced)
    or (in_french is not none and in_french != replaced)
}
