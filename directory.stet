// The entries of one folder: a run of packed records, and a slot table for each language.
//
// Only this module can change either table, and it always changes both. That's what keeps the two
// views alike, and free of clashes.
import ./language { Language }
import ./record { Record }
import ./slots { SlotTable }

pub type Directory { records: List<u8>, tables: [SlotTable; 2] }

// Another entry already goes by this name in this language.
pub data Clash { language: Language, name: Text }

pub fn Directory.new() -> Directory {
  Directory { records: [], tables: [SlotTable.new(:english), SlotTable.new(:french)] }
}

// Returns the offset of the entry that goes by this key. It's good until the directory is changed.
pub fn Directory.find(self, language: Language, key: [u8]) -> Size? {
  @tables[Int(language)].find(@records, key)
}

pub fn Directory.record(self, offset: Size) -> Record { Record { bytes: @records[offset..] } }

// Returns the offset of every entry, in a language's alphabetical order.
pub fn Directory.offsets(self, language: Language) -> List<Size> {
  @tables[Int(language)].offsets()
}

pub fn Directory.add(edit self, record: Record) fails Clash {
  claim if fails { identical(self, old self) }

  @refuse_clash(record)
  @append(record)
}

fn Directory.refuse_clash(self, record: Record) fails Clash {
  for language in Language.all {
    if @find(language, record.key(language)) is some(offset) {
      fail Clash { language, name: @record(offset).name(language).utf8_lossy() }
    }
  }
}

fn Directory.append(edit self, record: Record) {
  offset = @records.size
  @records.extend(record.bytes[..record.size()])
  for edit table in @tables { table.insert(@records, offset) }
}
