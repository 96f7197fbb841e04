// The packed form of a directory entry, which holds both of its names. Numbers are little-endian.
//
//   8 bytes   the number of the file or folder, times two, plus one if it's a folder
//   8 bytes   four 16-bit offsets, which say where each of the next four fields ends
//   the rest  the English key, the English name, the French key and the French name
//
// A missing translation has an empty key and an empty name. Keys are stored so that a search only
// has to work out the one that it's looking for.
import ./language { Language }

const ends_at = 8
const header_size = 16

pub type Kind = file | folder

// What an entry refers to. Files and folders are numbered separately.
pub data Node { kind: Kind, number: Size }

// One language's half of an entry.
pub data Label { key: [u8], name: [u8] }

pub fn no_label() -> Label { Label { key: "", name: "" } }

// A view of the record at the start of `bytes`, which may have others after it.
pub data Record { bytes: [u8] }

// A run of whole records, each of which is known by its offset.
pub type Records { bytes: List<u8> }

// Makes a record that has `label` in the given language, and `other` in the other one.
pub fn pack(node: Node, language: Language, label: Label, other: Label) -> List<u8> {
  spec record = Record { bytes: result }
  spec shown = if label.key.is_empty() { other } else { label }
  spec other_shown = if other.key.is_empty() { label } else { other }

  // Each language shows the name that it was given, or else the other one.
  claim record.name(language) == shown.name and record.key(language) == shown.key
  claim record.name(language.other()) == other_shown.name
  claim record.key(language.other()) == other_shown.key

  (english, french) = if language == :english { (label, other) } else { (other, label) }
  fields = [english.key, english.name, french.key, french.name]

  var bytes = List<u8>(), end = header_size
  bytes.reserve_exact(header_size + fields.sum(field => field.size))
  bytes.put_le64(u64(2 * node.number + Int(node.kind == :folder)))
  for field in fields {
    end += field.size
    bytes.put_le16(u16(end))
  }

  for field in fields { bytes.extend(field) }
  bytes
}

pub fn Record.size(self) -> Size { @field_end(3) }

// Returns this record's bytes, without those that follow it.
pub fn Record.packed(self) -> [u8] { @bytes[..@size()] }

pub fn Record.node(self) -> Node {
  word = @bytes.load_le64(0)
  Node { kind: if word & 1 == 1 { :folder } else { :file }, number: Int(word >> 1) }
}

// Returns the label that was given in this language, which is empty if there's none.
pub fn Record.own_label(self, language: Language) -> Label {
  Label { key: @field(2 * Int(language)), name: @field(2 * Int(language) + 1) }
}

pub fn Record.has_name(self, language: Language) -> Bool {
  not @field(2 * Int(language)).is_empty()
}

// The name and the key that the entry goes by in a language, counting its fallback.
pub fn Record.name(self, language: Language) -> [u8] { @field(2 * Int(@source(language)) + 1) }
pub fn Record.key(self, language: Language) -> [u8] { @field(2 * Int(@source(language))) }

pub fn Record.text(self, language: Language) -> Str {
  @name(language).utf8() else panic("a stored name came from a Str")
}

// Returns the language whose name is shown to someone who browses in the given one.
fn Record.source(self, language: Language) -> Language {
  if @has_name(language) { language } else { language.other() }
}

fn Record.field(self, index: Int) -> [u8] {
  start = if index == 0 { header_size } else { @field_end(index - 1) }
  @bytes[start..@field_end(index)]
}

fn Record.field_end(self, index: Int) -> Size { @bytes.load_le16(ends_at + 2 * index) }

pub fn Records.new() -> Records { Records { bytes: [] } }
pub fn Records.size(self) -> Size { @bytes.size }
pub fn Records.at(self, offset: Size) -> Record { Record { bytes: @bytes[offset..] } }

// Returns the new record's offset.
pub fn Records.push(edit self, record: Record) -> Size {
  offset = @bytes.size
  @bytes.extend(record.packed())
  offset
}

// Moves a record to another run, and returns its offset there. That offset is also written over the
// start of the old copy, for `moved_offset` to find.
pub fn Records.move_to(edit self, offset: Size, edit destination: Records) -> Size {
  moved = destination.push(@at(offset))
  @bytes.store_le64(offset, u64(moved))
  moved
}

pub fn Records.moved_offset(self, offset: Size) -> Size { Int(@bytes.load_le64(offset)) }
