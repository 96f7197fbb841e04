// The entries of one folder: a run of packed records, and a slot table for each language.
//
// Only this module can change either table, and it always changes both. That's what keeps the two
// views alike, and free of clashes.
import ./language { Language }
import ./record { Fields, Record, Records }
import ./slots { Names, SlotTable }

// `removed` has the offsets of the records that are no longer used, and `garbage` their total size.
pub type Directory { records: Records, removed: List<Size>, garbage: Size, tables: [SlotTable; 2] }

// Another entry already goes by this name in this language.
pub data Clash { language: Language, name: Text }

pub fn Directory.new() -> Directory {
  Directory {
    records: Records.new(),
    removed: [],
    garbage: 0,
    tables: [SlotTable.new(), SlotTable.new()],
  }
}

pub fn Directory.is_empty(self) -> Bool { @tables[0].is_empty() }

// Returns the offset of the entry that goes by this name. It's good until the directory is changed.
pub fn Directory.find(self, language: Language, name: Str) -> Size? {
  @tables[Int(language)].find(Names { records: @records, language }, name)
}

pub fn Directory.record(self, offset: Size) -> Record { @records.at(offset) }

// Returns the offset of every entry, in a language's alphabetical order.
pub fn Directory.offsets(self, language: Language) -> List<Size> {
  @tables[Int(language)].map(offset => offset)
}

pub fn Directory.add(edit self, fields: Fields) fails Clash {
  tested claim fails == (old self).is_taken(fields, none)
  tested claim if fails { identical(self, old self) }

  @refuse_clash(fields, replaced: none)
  @append(fields)
}

// The new record may reuse the names of the one that it replaces.
pub fn Directory.replace(edit self, offset: Size, fields: Fields) fails Clash {
  tested claim fails == (old self).is_taken(fields, offset)
  tested claim if fails { identical(self, old self) }

  @refuse_clash(fields, replaced: offset)
  @remove(offset)
  @append(fields)
}

pub fn Directory.remove(edit self, offset: Size) {
  for language in Language.all {
    @tables[Int(language)].remove(Names { records: @records, language }, offset)
  }

  @removed.push(offset)
  @garbage += @record(offset).size()

  // Waiting until half is garbage means that each removal pays for copying no more than it freed.
  if 2 * @garbage > @records.size() { @compact() }
}

fn Directory.refuse_clash(self, fields: Fields, replaced: Size?) fails Clash {
  for language in Language.all {
    if @find(language, fields.name(language)) is some(offset) and offset != replaced {
      fail Clash { language, name: @record(offset).name(language) }
    }
  }
}

fn Directory.append(edit self, fields: Fields) {
  offset = @records.push(fields)
  for language in Language.all {
    @tables[Int(language)].insert(Names { records: @records, language }, offset)
  }
}

fn Directory.compact(edit self) {
  relocation = @records.close_up(@removed.take())
  for edit table in @tables { table.relocate(offset => relocation.new_offset(offset)) }
  @garbage = 0
}

// Whether either of the names, counting a fallback, finds any entry but the replaced one.
spec fn Directory.is_taken(self, fields: Fields, replaced: Size?) -> Bool {
  in_english = @find(:english, fields.name(:english))
  in_french = @find(:french, fields.name(:french))
  (in_english is not none and in_english != replaced)
    or (in_french is not none and in_french != replaced)
}
