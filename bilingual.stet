// A file system in memory, in which each file and folder has an English and a French name.
//
// Each call takes the language that its paths are written in. A path is "/", or has a slash before
// each name, as in "/Reports/Budget.xlsx". Something that has only one name goes by it in both
// languages. A call that's refused changes nothing.
//
// This file has just the public calls, and README.md says where the rest is.
//
// The claims say what each call does in the terms of tree.stet, and proved.stet draws the rules of
// SPEC.md from them. To read the code without them, run `stet doc bilingual.stet --code`.

pub module

part changes, resolving, translating, proofs/bilingual

import ./folders { Folders, Place, Shortcut, root_place }
import ./group { Clash }
import ./history { History }
import ./known_paths
import ./language as languages
import ./path_form { check_name, check_path, check_translation, cut_name, is_allowed_if_given }
import ./pool { Pool }
import ./problem
import ./record { Fields, Item, Node, Record, Serial, root }
import ./report
import ./scanning
import ./spelling { Name, is_allowed }
import ./tree { Filing, Tree, is_named, is_path, is_well_formed, last_name, root_filing }

pub type Language = languages.Language
pub type Kind = record.Kind
pub type Problem = problem.Problem

pub const max_name_size = spelling.max_name_size

pub type Volume { folders: Folders, files: Pool<List<u8>>, history: History }
  // The other claims here are about a valid volume, and there's no other kind.
  claim if spelling.shortcuts_hold() { @is_valid() }

  // Its history tells the truth about each tree that it has been since old paths were forgotten.
  claim if spelling.shortcuts_hold() and spelling.fast_keys_hold() { @remembers() }

  // Nothing is forgotten in any other way.
  claim every pub method except [forget_old_paths] { @comes_after(old self) }

  // So the history has no tree that a caller couldn't have seen.
  claim every pub method except [create_folders] { @history.now <= old @history.now + 1 }

  // No other change touches what a file holds.
  claim every pub method except [write_file, remove] { identical(@files, old @files) }

  // A change that's refused changes nothing.
  claim every pub method {
    if fails { identical(self, old self) }
  }

// A file or a folder, as a lookup or a listing found it. It borrows the volume.
pub type Entry { record: Record }

// The volume as claims see it.
internal spec fn Volume.tree(self) -> Tree { @folders.tree() }

// Whether the folders make a tree, each table, index and kept path agrees with it, and each file
// that has been written has contents of its own.
spec fn Volume.is_valid(self) -> Bool { @folders.is_valid() and are_stored(@tree(), @files) }

spec fn Volume.remembers(self) -> Bool { @history.leads_up_to(@tree()) }

// Whether this is the same volume at a later time, with no old path forgotten in between.
internal spec fn Volume.comes_after(self, earlier: Volume) -> Bool {
  @history.continues(earlier.history)
}

// The item that creating something would add.
spec fn Volume.next_item(self, node: Node, language: Language, name: [u8], other: [u8]) -> Item {
  Item.new(@history.coming_serial(), node, language, name, other)
}

spec fn Volume.contents(self, file: Filing) -> [u8] {
  if file.item.node is :file(number) { @files.get(number) else [] } else { [] }
}

// Whether each of the files that `before` had, apart from one, still holds what it did.
spec fn Volume.keeps_contents(self, before: Volume, changed: Filing) -> Bool {
  every other: Filing {
    other == changed or not before.tree().has(other) or @contents(other) == before.contents(other)
  }
}

pub fn Volume.new() -> Volume {
  claim result.history.now == 0
  claim every filing: Filing {
    if result.is_valid() { result.tree().has(filing) == (filing == root_filing()) }
  }

  folders = Folders.new()
  history = History.new(proof_only(folders.tree()))
  Volume { folders, files: Pool.new(), history }
}

// Returns none if there's nothing at the path.
pub simd fn Volume.lookup(self, language: Language, path: Str) -> Entry? fails Problem {
  from self
  claim if @is_valid() { fails == not is_path(path) }
  claim if @is_valid() and succeeds {
    if result is some(entry) {
      any filing: Filing {
        @tree().finds(language, path, filing) and entry.shows(filing)
      }
    } else {
      @tree().finds_nothing(language, path)
    }
  }

  Entry { record: @record(try @locate(language, path)) }
}

// Returns what's in a folder, in the language's alphabetical order.
pub fn Volume.list(self, language: Language, path: Str) -> List<Entry> fails Problem {
  from self
  claim if @is_valid() and succeeds {
    every entry in result { entry.record.is_whole() }
  }

  claim if @is_valid() {
    succeeds == any folder: Size { @tree().finds_folder(language, path, folder) }
  }

  claim if @is_valid() and succeeds {
    any folder: Size {
      @tree().finds_folder(language, path, folder)
        and @tree().is_listed_as(folder, language, items_of(result))
    }
  }

  folder = @folder_at(language, path)
  var entries = List<Entry>()
  entries.reserve_exact(@folders.size(folder))
  offsets = @folders.offsets(folder, language)
  spec listing = offsets.remaining()
  for offset in offsets {
    invariant entries.size <= listing.size and _rest.remaining() == listing[entries.size..]
    invariant every i in 0..entries.size {
      if @is_valid() {
        entries[i].shows(@folders.filing(Place { folder, offset: listing[i] }))
      }
    }

    entries.push(Entry { record: @record(Place { folder, offset }) })
  }

  proof if @is_valid() {
    offsets_list_a_folder(@folders, folder, language, listing, items_of(entries))
  }

  entries
}

// The path ends with the new folder's name in `language`, and `translation` is its other name.
pub fn Volume.create_folder(edit self, language: Language, path: Str, translation: Str? = none)
    fails Problem {
  spec before = (old self).tree()
  spec node = Node.folder((old @folders).next_number())
  spec item = (old self).next_item(node, language, last_name(path), translation else "")
  spec are_allowed = is_allowed(last_name(path)) and is_allowed_if_given(translation)

  claim if (old self).is_valid() and (succeeds or fails :clash(_, _)) {
    are_allowed and any parent: Size { before.finds_parent(language, path, parent) }
  }

  claim every parent: Size {
    if (old self).is_valid() and are_allowed and before.finds_parent(language, path, parent) {
      added = Filing { folder: parent, item }
      if before.is_taken(added, none) {
        fails :clash(_, _)
      } else {
        succeeds and @tree().differs_by(before, none, added)
      }
    }
  }

  (parent, name) = @parent_and_name(language, path)
  _ = @add_folder(parent, language, name, check_translation(translation))
}

// Creates each folder along a path that doesn't exist yet, or if it's refused, none of them.
// `translation` is the whole path in the other language, and has to match the folders that exist.
// If every new name is exactly the same in both, as in an answer from `translate`, the new folders
// get no translation.
pub fn Volume.create_folders(edit self, language: Language, path: Str, translation: Str? = none)
    fails Problem {
  claim if (old self).is_valid() { @tree().only_adds_folders_to((old self).tree()) }

  // The history has a tree for each new folder, with nothing that isn't there in the end.
  claim if (old self).is_valid() { @history.is_part_of(@tree(), old @history.now + 1) }

  names = path_form.names_in(path)
  others = path_form.names_in_translation(translation, names.size)
  (folder, depth) = @deepest_folder(language, names, others)
  if depth == names.size { return }

  new_names = names[depth..]
  translations: [Name]? = if others is some(given) and given[depth..] != new_names {
    given[depth..]
  } else {
    none
  }

  @add_folders(folder, language, new_names, translations)
}

// Creates an empty file, and names it as `create_folder` does.
pub fn Volume.create_file(edit self, language: Language, path: Str, translation: Str? = none)
    fails Problem {
  spec before = (old self).tree()
  spec item = (old self).next_item(:unwritten_file, language, last_name(path), translation else "")
  spec are_allowed = is_allowed(last_name(path)) and is_allowed_if_given(translation)

  claim if (old self).is_valid() and (succeeds or fails :clash(_, _)) {
    are_allowed and any parent: Size { before.finds_parent(language, path, parent) }
  }

  claim every parent: Size {
    if (old self).is_valid() and are_allowed and before.finds_parent(language, path, parent) {
      added = Filing { folder: parent, item }
      if before.is_taken(added, none) {
        fails :clash(_, _)
      } else {
        succeeds and @tree().differs_by(before, none, added)
      }
    }
  }

  (parent, name) = @parent_and_name(language, path)
  other = check_translation(translation)
  @add_entry(parent, :unwritten_file, language, name, other)
}

// Moves something into the folder at `destination`, with both of its names and all that it holds.
pub fn Volume.move(edit self, language: Language, path: Str, destination: Str) fails Problem {
  spec before = (old self).tree()

  claim if (old self).is_valid() and (succeeds or fails :clash(_, _)) {
    before.finds_subject(language, path)
      and any target: Size { before.finds_folder(language, destination, target) }
  }

  claim every subject: Filing {
    every target: Size {
      if (old self).is_valid()
          and path != "/"
          and before.finds(language, path, subject)
          and before.finds_folder(language, destination, target) {
        moved = Filing { folder: target, item: subject.item }
        if moved == subject {
          succeeds and identical(self, old self)
        } else if subject.item.node is :folder(number) and before.is_within(target, number) {
          fails :into_itself(_)
        } else if before.is_taken(moved, none) {
          fails :clash(_, _)
        } else {
          succeeds and @tree().differs_by(before, subject, moved)
        }
      }
    }
  }

  place = @changeable_place(language, path)
  target = @folder_at(language, destination)
  prove if @is_valid() {
    before.is_valid() and before.finds_folder(language, destination, target)
  }

  if target == place.folder { return }

  // Entries are compared, and not paths, since a path has many spellings.
  if @record(place).node() is :folder(moving)
      and @is_within(language, destination, moving, proof_only(target)) {
    fail :into_itself(path)
  }

  @move_entry(place, target)
}

// Gives something a new name in `language`. If it has no name in the other language, that view
// follows. If it was showing a fallback, this translates it, and the other view stays as it was.
pub fn Volume.rename(edit self, language: Language, path: Str, new_name: Str) fails Problem {
  spec before = (old self).tree()

  claim if (old self).is_valid() and (succeeds or fails :clash(_, _)) {
    is_allowed(new_name) and before.finds_subject(language, path)
  }

  claim every subject: Filing {
    if (old self).is_valid()
        and is_allowed(new_name)
        and path != "/"
        and before.finds(language, path, subject) {
      renamed = Filing { ..subject, item: subject.item.renamed(language, new_name) }
      if before.is_taken(renamed, subject) {
        fails :clash(_, _)
      } else {
        succeeds and @tree().differs_by(before, subject, renamed)
      }
    }
  }

  place = @changeable_place(language, path)
  @set_name(place, language, check_name(new_name))
}

// Sets something's name in the language that the path isn't written in. With none, it removes that
// name, so that both views show the one in `language`. It's refused if there's none in `language`,
// since the other is then the only name. `rename` adds the one that's missing.
pub fn Volume.set_translation(edit self, language: Language, path: Str, translation: Str?)
    fails Problem {
  spec before = (old self).tree()

  claim if (old self).is_valid() and (succeeds or fails :clash(_, _)) {
    is_allowed_if_given(translation) and before.finds_subject(language, path)
  }

  // Whatever had only one name still has it, in the same language.
  claim every filing: Filing {
    every only: Language {
      if (old self).is_valid()
          and before.has(filing)
          and filing.item.own_name(only.other()).is_empty() {
        @tree().has(filing) or @tree()
          .has(Filing { ..filing, item: filing.item.renamed(only.other(), translation else "") })
      }
    }
  }

  claim every subject: Filing {
    if (old self).is_valid()
        and is_allowed_if_given(translation)
        and path != "/"
        and before.finds(language, path, subject) {
      renamed = Filing {
        ..subject,
        item: subject.item.renamed(language.other(), translation else ""),
      }

      if subject.item.own_name(language).is_empty() {
        fails :only_name(_)
      } else if before.is_taken(renamed, subject) {
        fails :clash(_, _)
      } else {
        succeeds and @tree().differs_by(before, subject, renamed)
      }
    }
  }

  place = @changeable_place(language, path)
  name = check_translation(translation)
  if not @record(place).has_name(language) { fail :only_name(path) }
  @set_name(place, language.other(), name)
}

// Removes a file or an empty folder from both views.
pub fn Volume.remove(edit self, language: Language, path: Str) fails Problem {
  spec before = (old self).tree()

  claim if (old self).is_valid() and succeeds { before.finds_subject(language, path) }
  claim every subject: Filing {
    if (old self).is_valid() and path != "/" and before.finds(language, path, subject) {
      if subject.item.node is :folder(number) and not before.is_empty(number) {
        fails :not_empty(_)
      } else {
        succeeds
          and @tree().differs_by(before, subject, none)
          and @keeps_contents(old self, subject)
          and if subject.item.node is :file(number) { @files.get(number) is none }
      }
    }
  }

  place = @changeable_place(language, path)
  match @record(place).node() {
    :unwritten_file => {}
    :file(number) => @files.remove(number)
    :folder(number) => if not @folders.is_empty(number) { fail :not_empty(path) }
  }

  // A file's contents are already gone, so the volume isn't valid, and its methods can't be called.
  entry = @folders.record(place).owned()
  @folders.remove(place)
  @history.note_removal(place.folder, entry.fields(), proof_only(@folders.tree()))
}

// Returns what a file holds, without copying it.
pub fn Volume.read_file(self, language: Language, path: Str) -> [u8] fails Problem {
  from self
  claim if @is_valid() and succeeds { not @tree().finds_nothing(language, path) }
  claim every file: Filing {
    if @is_valid() and @tree().finds(language, path, file) {
      if file.item.node is :folder(_) {
        fails :not_a_file(_)
      } else {
        succeeds and result == @contents(file)
      }
    }
  }

  match @record(@place_of(language, path)).node() {
    :unwritten_file => ""
    :file(number) => @files.at(number)
    :folder(_) => fail :not_a_file(path)
  }
}

// Replaces what an existing file holds. A file has the same contents in both languages.
pub fn Volume.write_file(edit self, language: Language, path: Str, contents: [u8]) fails Problem {
  spec before = (old self).tree()

  claim if (old self).is_valid() and succeeds { not before.finds_nothing(language, path) }
  claim every file: Filing {
    if (old self).is_valid() and before.finds(language, path, file) {
      // A file's first write gives it a number.
      node = if file.item.node == :unwritten_file {
        Node.file((old @files).next_number())
      } else {
        file.item.node
      }

      written = Filing { ..file, item: Item { ..file.item, node } }
      if node is :folder(_) {
        fails :not_a_file(_)
      } else {
        succeeds
          and @tree().differs_by(before, file, written)
          and @contents(written) == contents
          and @keeps_contents(old self, file)
      }
    }
  }

  place = @place_of(language, path)
  match @record(place).node() {
    :unwritten_file => {
      entry = @record(place).owned()
      fields = Fields { ..entry.fields(), node: :file(@files.next_number()) }
      prove if @is_valid() {
        @tree().is_valid()
          and @tree().is_well_filed(@folders.filing(place))
          and is_named(fields.item())
      }

      proof if @is_valid() {
        tree.its_own_names_are_free(@tree(), @folders.filing(place), fields.node)
      }

      @folders.replace(place, fields) catch _ {
        prove not (old self).is_valid()  // So the panic is never reached.
        panic("a file's own names are free")
      }

      @files.add(copy contents)
      spec unwritten = (old @folders).filing(place)
      @history.note_write(proof_only(unwritten), fields.node, proof_only(@folders.tree()))
    }
    :file(number) => @files.at(number) = copy contents
    :folder(_) => fail :not_a_file(path)
  }
}

// Translates a path that's written in `language` into the other one, and back again exactly. Its
// last names needn't exist yet, and then stay as they were typed. Use `lookup` to learn if they do.
//
// Unlike other calls, it needs the part that exists to be spelled as the volume spells it, since
// "/reports" would come back as "/Reports". That refusal holds the path to try instead.
pub simd fn Volume.translate(self, language: Language, path: Str) -> Text fails Problem {
  claim if @is_valid() and succeeds { @tree().translates(language, path, result) }
  claim every filing: Filing {
    if @is_valid() and @tree().has(filing) and @tree().path_of(language, filing) == path {
      succeeds and result == @tree().path_of(language.other(), filing)
    }
  }

  claim every folder: Size {
    every names: Str {
      if @is_valid()
          and @tree().are_new_in(folder, names)
          and @tree().folder_path(language, folder) + names == path {
        succeeds and result == @tree().folder_path(language.other(), folder) + names
      }
    }
  }

  if @translate_kept_path(language, path) is some(translated) { return translated }

  proof if @is_valid() { tree.only_a_path_translates(@tree(), language, path) }
  (trail, node, new_names) = @walk(language, path)
  proof if @is_valid() {
    a_walk_settles_a_path(self, language, path, trail, node, new_names)
  }

  @check_translatable(language, path, trail, node, new_names)
  @path_along(trail, language.other(), new_names)
}

// Returns a path as the volume spells it, in the same language.
pub fn Volume.spell(self, language: Language, path: Str) -> Text fails Problem {
  claim if @is_valid() { fails == @tree().finds_nothing(language, path) }
  claim if @is_valid() and succeeds {
    any filing: Filing {
      @tree().finds(language, path, filing) and @tree().path_of(language, filing) == result
    }
  }

  @path_to(@place_of(language, path), language)
}

// Finds the file or folder that most recently had a path in this language, and returns its path
// today, as the volume spells it. It's refused as `removed` if that thing is gone, even if an
// earlier holder isn't, and as `missing` if nothing ever had the path.
pub fn Volume.follow(self, language: Language, path: Str) -> Text fails Problem {
  spec is_ready = @is_valid() and @remembers()

  claim if is_ready and not is_path(path) { fails :bad_path(_) }
  claim if is_ready and is_path(path) {
    if @history.had_nothing(language, path, @history.earliest, @history.now) {
      fails :missing(path)
    } else {
      succeeds or fails :removed(path)
    }
  }

  claim every serial: Serial {
    if is_ready and @history.had_last(language, path, serial) {
      if @tree().has_serial(serial) {
        succeeds and @tree().is_path_of(language, serial, result)
      } else {
        fails :removed(path)
      }
    }
  }

  claim every filing: Filing {
    if @is_valid() and @tree().finds(language, path, filing) {
      succeeds and result == @tree().path_of(language, filing)
    }
  }

  // It never leads to something that didn't have the path.
  claim if is_ready and succeeds {
    any serial: Serial {
      @history.had_last(language, path, serial) and @tree().is_path_of(language, serial, result)
    }
  }

  proof if is_ready { history.a_path_has_one_last_holder(@history, language, path) }
  if @locate(language, path) is some(place) {
    proof if is_ready {
      tree.a_path_finds_one_filing(@tree(), language, path, @folders.filing(place))
      prove @history.had(@history.now, language, path, @folders.filing(place).item.serial)
    }

    return @path_to(place, language)
  }

  match @history.follow(@folders, language, path) {
    :at(place) => @path_to(place, language)
    :removed => fail :removed(path)
    :unknown => fail :missing(path)
  }
}

// Frees all that `follow` knows, in both languages. Later changes are remembered again.
pub fn Volume.forget_old_paths(edit self) {
  claim @history.earliest == @history.now and identical(@folders, old @folders)

  @history.forget()
}

// Returns the path of everything that has no name in `missing`. Each folder comes before what it
// holds, and otherwise they're in alphabetical order.
//
// The paths are in the other language, so they stay good as you pass each to `set_translation`.
pub fn Volume.untranslated(self, missing: Language) -> List<Text> {
  report.untranslated(@folders, missing)
}

internal spec fn Entry.item(self) -> Item { @record.item() }
internal spec fn items_of(entries: [Entry]) -> [Item] { entries.map(entry => entry.item()) }

spec fn Entry.shows(self, filing: Filing) -> Bool { @record.is_whole() and @item() == filing.item }

pub fn Entry.kind(self) -> Kind {
  claim if @record.is_whole() { (result == :folder) == (@item().node is :folder(_)) }

  @record.kind()
}

// Returns the entry's name in this language, or else its other one. The root's name is empty.
pub fn Entry.name(self, language: Language) -> Str {
  claim if @record.is_whole() { result == @item().name(language) }

  @record.name(language)
}

// Returns false if the name that's shown in this language is a fallback.
pub fn Entry.has_name(self, language: Language) -> Bool {
  claim if @record.is_whole() { result == not @item().own_name(language).is_empty() }

  @record.has_name(language)
}

inline fn Volume.record(self, place: Place) -> Record { @folders.record(place) }
