// The packed form of a directory entry, which holds both of its names.
//
//   1 byte    which member of its group the entry's folder is
//   2 bytes   the size of the English name, plus `flag` if the entry is a folder
//   2 bytes   the size of the French name, plus `flag` if a number follows the names
//   then      the English name and the French name
//   9 bytes   the number of the folder, or of the file's contents if it has ever been written
//   9 bytes   the entry's serial
//
// A missing translation is an empty name. Numbers have seven bits in each byte, lowest first. That
// makes a record valid text, so a name can be lent as a Str without being checked again.
part proofs/record

import ./language { Language }
import ./spelling { key, max_name_size }

// This many folders share a run of records.
pub const group_size = 128

const header_size = 5
const number_size = 9
const flag = 1 << 13
const small_run = 32 << 10
const huge_run = 16 << 20

pub type Member = Int where 0 <= it < group_size

pub type Kind = file | folder

// What an entry refers to. Folders and files' contents are numbered separately.
pub type Node = folder(Size) | file(Size) | unwritten_file

// The root folder's number. Folder 0 only holds the root's own entry.
pub const root = 1

// Tells a file or a folder from all others, even those that were removed. It never changes, and
// unlike a node's number it's never reused.
pub type Serial = Size

// A record that hasn't been packed. `names` is by language.
pub data Fields { serial: Serial, node: Node, names: [Str; 2] }
  where names[0].size <= max_name_size and names[1].size <= max_name_size

// A view of the record at the start of `text`, which may have others after it.
pub data Record { text: Str }

// A copy of one record. A `Record` and its `Fields` only borrow their run, which any change may
// move or close up, so a change reads the entry that it's changing from one of these.
pub data OwnedRecord { text: Text }

// A run of whole records, each of which is known by its offset. `capacity` is the room reserved.
pub type Records { text: Text, capacity: Size, offsets: ProofOnly<List<Size>> }

Records is Equal {
  fn equals(self, other: Records) -> Bool { @text == other.text and @capacity == other.capacity }
}

// All that a record says about its file or folder, for claims. A missing translation is empty.
pub spec data Item { serial: Serial, node: Node, english: List<u8>, french: List<u8> }

// An item that has `name` in the given language, and `other` in the other one.
pub spec fn Item.new(
  serial: Serial,
  node: Node,
  language: Language,
  name: [u8],
  other: [u8],
) -> Item {
  if language == :english {
    Item { serial, node, english: name, french: other }
  } else {
    Item { serial, node, english: other, french: name }
  }
}

pub spec fn Item.renamed(self, language: Language, name: [u8]) -> Item {
  Item.new(@serial, @node, language, name, @own_name(language.other()))
}

pub spec fn Item.own_name(self, language: Language) -> [u8] {
  if language == :english { @english } else { @french }
}

// Each language shows the name that it was given, or else the other one.
pub spec fn Item.name(self, language: Language) -> [u8] {
  if @own_name(language).is_empty() { @own_name(language.other()) } else { @own_name(language) }
}

pub spec fn Item.key(self, language: Language) -> [u8] { key(@name(language)) }

// Whether the two would show the same name in either language, counting fallbacks.
pub spec fn Item.clashes_with(self, other: Item) -> Bool {
  @key(:english) == other.key(:english) or @key(:french) == other.key(:french)
}

pub spec fn Fields.item(self) -> Item {
  Item { serial: @serial, node: @node, english: @names[0], french: @names[1] }
}

pub spec fn Record.item(self) -> Item { item_in(@text) }
pub spec fn Record.is_whole(self) -> Bool { starts_with_record(@text) }

// Gives the entry `name` in the given language, and `other` in the other one.
pub fn Fields.new(serial: Serial, node: Node, language: Language, name: Str, other: Str) -> Fields {
  Fields { serial, node, names: if language == :english { [name, other] } else { [other, name] } }
}

// The name that the entry goes by in a language, counting its fallback.
pub fn Fields.name(self, language: Language) -> Str {
  claim result == @item().name(language)

  own = @names[Int(language)]
  if own.is_empty() { @names[Int(language.other())] } else { own }
}

pub fn Fields.shown_names(self) -> [Str; 2] { [@name(:english), @name(:french)] }

pub fn Record.fields(self) -> Fields {
  claim if @is_whole() { result.item() == @item() }

  Fields { serial: @serial(), node: @node(), names: [@own_name(:english), @own_name(:french)] }
}

pub fn Record.size(self) -> Size {
  claim result == size_in(@text)

  @serial_start() + number_size
}

// Copies this record, without what follows it.
pub inline fn Record.owned(self) -> OwnedRecord {
  claim if @is_whole() {
    starts_with_record(result.text) and item_in(result.text) == @item()
  }

  proof if @is_whole() {
    same_bytes_are_the_same_record(@text, @text[..size_in(@text)])
  }

  OwnedRecord { text: @text[..@size()] }
}

pub inline fn OwnedRecord.fields(self) -> Fields { Record { text: @text }.fields() }

pub inline fn Record.folder(self) -> Int { @text[0] }

pub fn Record.kind(self) -> Kind {
  claim if @is_whole() { (result == :folder) == (@item().node is :folder(_)) }

  if @size_field(:english) >= flag { :folder } else { :file }
}

pub fn Record.node(self) -> Node {
  claim if @is_whole() { result == @item().node }

  if not @has_number() { return :unwritten_file }
  number = @number_at(@names_end())
  if @kind() == :folder { :folder(number) } else { :file(number) }
}

pub fn Record.serial(self) -> Serial {
  claim if @is_whole() { result == @item().serial }

  @number_at(@serial_start())
}

inline fn Record.number_at(self, start: Size) -> Size {
  claim result == number_in(@text, start, number_size)

  digits = @text.bytes[start..][..number_size]
  var number = 0
  for i in 0..number_size { number |= Int(digits[i] & 0x7f) << (7 * i) }
  number
}

pub fn Record.has_name(self, language: Language) -> Bool {
  claim if @is_whole() { result == not @item().own_name(language).is_empty() }

  @name_size(language) > 0
}

// The name that the entry goes by in a language, counting its fallback.
pub inline fn Record.name(self, language: Language) -> Str {
  claim if @is_whole() { result == @item().name(language) }

  (start, size) = @name_span(language)
  @text[start..start + size]
}

// The same as `name`, without looking at the name's ends to see that they're whole characters.
pub inline fn Record.name_bytes(self, language: Language) -> [u8] {
  claim if @is_whole() { result == @item().name(language) }

  (start, size) = @name_span(language)
  @text.bytes[start..start + size]
}

// This has no branch, since one that waits for a record to be fetched and then turns out to be
// mispredicted throws away all that the processor did in the meantime.
inline fn Record.name_span(self, language: Language) -> (Size, Size) {
  english = @name_size(:english)
  french = @name_size(:french)
  is_french = Int((english == 0) | ((language == :french) & (french > 0)))
  (header_size + is_french * english, english + is_french * (french - english))
}

fn Record.own_name(self, language: Language) -> Str {
  if @has_name(language) { @name(language) } else { "" }
}

inline fn Record.names_end(self) -> Size {
  header_size + @name_size(:english) + @name_size(:french)
}

inline fn Record.serial_start(self) -> Size { @names_end() + number_size * Int(@has_number()) }
inline fn Record.has_number(self) -> Bool { @size_field(:french) >= flag }
inline fn Record.name_size(self, language: Language) -> Size { @size_field(language) % flag }

inline fn Record.size_field(self, language: Language) -> Size {
  claim result == field_in(@text, Int(language))

  digits = Int(@text.bytes.load_le16(1 + 2 * Int(language)))
  (digits & 0x7f) | ((digits >> 1) & 0x3f80)
}

pub spec fn Records.has(self, offset: Size) -> Bool { @offsets.has(offset) }

pub spec fn Records.item(self, offset: Size) -> Item {
  opaque
  item_in(from_offset(@text, offset))
}

pub spec fn Records.folder(self, offset: Size) -> Int {
  opaque
  @text.bytes.get(offset) else 0
}

// Each record is whole, and ends before the next one starts.
pub spec fn Records.is_valid(self) -> Bool {
  opaque
  (every offset in @offsets { is_record_at(@text, offset) }) and every a in @offsets {
    every b in @offsets { b <= a or end_of(@text, a) <= b }
  }
}

// Whether the record at `offset` says the same as the one that was at `old_offset`.
pub spec fn Records.matches(self, offset: Size, before: Records, old_offset: Size) -> Bool {
  @item(offset) == before.item(old_offset) and @folder(offset) == before.folder(old_offset)
}

pub fn Records.new() -> Records {
  claim result.size() == 0 and result.is_valid() and every offset: Size { not result.has(offset) }

  Records { text: "", capacity: 0, offsets: proof_only([]) }
}

pub fn Records.size(self) -> Size { @text.size }

pub inline fn Records.at(self, offset: Size) -> Record {
  claim result.item() == @item(offset)
  claim if @is_valid() and @has(offset) { result.is_whole() and result.folder() == @folder(offset) }

  Record { text: @text[offset..] }
}

// Starts fetching a record's first two cache lines, which is usually all of it.
pub inline fn Records.prefetch(self, offset: Size) {
  @text.bytes.prefetch(offset)
  @text.bytes.prefetch(offset + 64)
}

pub inline fn Records.prefetch_header(self, offset: Size) { @text.bytes.prefetch(offset) }

// Packs a record, and returns its offset.
pub fn Records.push(edit self, folder: Member, fields: Fields) -> Size {
  // Each language shows the name that it was given, or else the other one.
  claim @at(result).name(:english) == fields.name(:english)
  claim @at(result).name(:french) == fields.name(:french)
  claim result == (old self).size() and @item(result) == fields.item() and @folder(result) == folder

  // The others stay as they were.
  claim every offset: Size { @has(offset) == (offset == result or (old self).has(offset)) }
  claim if (old self).is_valid() {
    @is_valid() and not (old self).has(result) and every offset: Size {
      not (old self).has(offset) or @matches(offset, old self, offset)
    }
  }

  offset = @text.size
  @make_room(header_size + fields.names[0].size + fields.names[1].size + 2 * number_size)
  @push_digits(folder, 1)
  @push_digits(fields.names[0].size + flag * Int(fields.node is :folder(_)), 2)
  @push_digits(fields.names[1].size + flag * Int(fields.node is not :unwritten_file), 2)
  @text.add(fields.names[0])
  @text.add(fields.names[1])
  if fields.node is :folder(number) | :file(number) { @push_digits(number, number_size) }
  spec unnumbered = @text.bytes[offset..]
  prove node_end(unnumbered) == unnumbered.size and node_in(unnumbered) == fields.node
  prove unnumbered[header_size..english_end(unnumbered)] == fields.names[0]
  prove unnumbered[english_end(unnumbered)..french_end(unnumbered)] == fields.names[1]
  @push_digits(fields.serial, number_size)
  @offsets = proof_only(@offsets + [offset])
  proof a_serial_ends_a_record(unnumbered, @text[offset..], fields.serial)
  prove is_record_at(@text, offset) and item_in(@text[offset..]) == fields.item()
  proof if (old self).is_valid() { pushing_keeps_the_others(old self, self) }
  offset
}

// Records are most of a volume, so a run grows by a quarter, where a Text by itself would double.
// The slack in a small run doesn't matter, and in a huge one it's pages that were never touched.
inline fn Records.make_room(edit self, more: Size) {
  claim @text == old @text and @offsets == old @offsets

  size = @text.size + more
  if size <= @capacity or not small_run <= size < huge_run { return }
  var text = ""
  @capacity = size + size / 4
  text.reserve(@capacity)
  text.add(@text)
  @text = text
}

inline fn Records.push_digits(edit self, number: Size, count: Int) {
  proved require 0 <= count <= number_size
  claim @text.size == old @text.size + count and @text[..old @text.size] == old @text
  claim @offsets == old @offsets
  claim every i in 0..count { @text[old @text.size + i] == (number >> (7 * i)) & 0x7f }

  for i in 0..count { @text.push(u8((number >> (7 * i)) & 0x7f)) }
}

// Closes up the room of the records that were removed, and says where the others went.
pub fn Records.close_up(edit self, take removed: List<Size>) -> Relocation {
  spec was_valid = (old self).is_valid() and every offset in old removed { (old self).has(offset) }

  claim if was_valid { @is_valid() and @are_closed_up(old self, removed, result) }

  removed.sort()
  var kept = "", start = 0, freed: List<Size> = [0]
  kept.reserve(@text.size - removed.sum(offset => @at(offset).size()))
  for done, offset in removed {
    invariant freed.size == done + 1 and start == start_of_run(@text, removed, done)
    invariant kept.size == start - freed[done] and 0 <= start
    invariant every run in 0..done { is_run_kept(@text, removed, freed, kept, run) }

    kept.add(@text[start..offset])
    start = offset + @at(offset).size()
    freed.push(start - kept.size)
  }

  kept.add(@text[start..])
  relocation = Relocation { removed, freed }
  @capacity = kept.size
  @text = kept
  @offsets = proof_only(relocation.survivors(@offsets))

  // The proof is found here without these two steps, but not in a program that adds the package.
  prove every offset: Size { relocation.removed.has(offset) == (old removed).has(offset) }
  prove if was_valid { relocation.has_copied(old self, self) }
  proof if was_valid { closing_up_keeps_the_others(old self, self, relocation) }
  relocation
}

// Whether these are just the records of `before` that weren't removed, each in its new place.
pub spec fn Records.are_closed_up(
  self,
  before: Records,
  removed: [Size],
  moves: Relocation,
) -> Bool {
  (every offset: Size {
    if before.has(offset) and not removed.has(offset) {
      moves.destination(offset) <= offset
        and @has(moves.destination(offset))
        and @matches(moves.destination(offset), before, offset)
        and every other: Size {
          if before.has(other) and not removed.has(other) and other != offset {
            moves.destination(other) != moves.destination(offset)
          }
        }
    }
  })
    and every offset: Size {
      if @has(offset) {
        any was: Size {
          before.has(was) and not removed.has(was) and moves.destination(was) == offset
        }
      }
    }
}

// `freed[n]` is the size of the first n of the records that were removed.
pub type Relocation { removed: List<Size>, freed: List<Size> }

pub spec fn Relocation.destination(self, offset: Size) -> Size {
  opaque
  max(0, offset - (@freed.get(@run_of(offset)) else 0))
}

pub fn Relocation.new_offset(self, offset: Size) -> Size {
  claim result == @destination(offset)

  offset - @freed[@removed.partition_point(gap => gap < offset)]
}
