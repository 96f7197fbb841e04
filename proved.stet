// The rules of SPEC.md, proved about the calls that a user makes, for every volume and path.
//
// Each function makes some calls, and claims what comes of them. Nothing imports this file.
import ./bilingual { Entry, Kind, Language, Problem, Volume, items_of }
import ./record { Item }
import ./spelling { fast_keys_hold, key_of, shortcuts_hold }
import ./tree { Filing, is_named, is_path }

// A path translates back to the original.
pub fn translates_there_and_back(volume: Volume, language: Language, path: Str) -> Bool {
  claim if shortcuts_hold() { succeeds and result }

  there = volume.translate(language, path) catch _ { return true }
  volume.translate(language.other(), there) == path
}

// If a path translates, then creating what's missing along it, with no translations, is never
// refused, and the thing at its end has the path that was given.
pub fn gets_the_path_it_was_given(
  edit volume: Volume,
  language: Language,
  path: Str,
  kind: Kind,
) -> Bool {
  claim if shortcuts_hold() { succeeds and result }

  given = volume.translate(language, path) catch _ { return true }
  proof if shortcuts_hold() { tree.only_a_path_translates(volume.tree(), language, path) }
  prove if shortcuts_hold() {
    is_path(path) and path[0] == '/' and volume.tree().finds(language, "/", tree.root_filing())
  }

  var start = 0
  while start < path.size {
    invariant if shortcuts_hold() {
      volume.tree().translates(language, path, given)
        and (start == path.size or path[start] == '/')
        and not volume.tree().finds_nothing(language, if start == 0 { "/" } else { path[..start] })
    }

    end = start + 1 + path[start + 1..].find_or_end('/')
    prove end == start + 1 + tree.first_name(path[start..]).size
    prove if shortcuts_hold() { is_path(path[..end]) }
    if volume.lookup(language, path[..end]) is none {
      create_next(edit volume, language, path, given, start, end, kind)
    }

    start = end
  }

  proof if shortcuts_hold() {
    tree.an_existing_path_translates_to_its_own(volume.tree(), language, path, given)
  }

  other_path(volume, language, path) == given
}

// Whatever one view has, the other has too, at the translation of its path.
pub fn shows_the_same_thing(volume: Volume, language: Language, path: Str) -> ProofOnly<Bool> {
  claim if shortcuts_hold() { succeeds and result }

  here = (volume.lookup(language, path) catch _ { none }) else return proof_only(true)
  there = volume.lookup(language.other(), other_path(volume, language, path))
  proof_only(there is some(entry) and entry.item() == here.item())
}

// A folder holds the same things in both views.
pub fn lists_the_same_things(volume: Volume, language: Language, path: Str) -> ProofOnly<Bool> {
  claim if shortcuts_hold() { succeeds and result }

  here = volume.list(language, path) catch _ { return proof_only(true) }
  there = volume.list(language.other(), other_path(volume, language, path))
  proof_only(every item: Item { items_of(here).has(item) == items_of(there).has(item) })
}

// A file holds the same bytes in both views.
pub fn reads_the_same_bytes(volume: Volume, language: Language, path: Str) -> Bool {
  claim if shortcuts_hold() { succeeds and result }

  here = volume.read_file(language, path) catch _ { return true }
  volume.read_file(language.other(), other_path(volume, language, path)) == here
}

// No folder shows two things with the same name, counting fallbacks.
pub fn shows_no_name_twice(
  volume: Volume,
  language: Language,
  path: Str,
  i: Size,
  j: Size,
) -> Bool {
  claim if shortcuts_hold() { succeeds and result }

  entries = volume.list(language, path) catch _ { return true }
  if not i < j < entries.size { return true }
  (first, second) = (entries[i].name(language), entries[j].name(language))
  prove if shortcuts_hold() {
    items_of(entries)[i] == entries[i].item() and items_of(entries)[j] == entries[j].item()
  }

  prove if shortcuts_hold() { spelling.key(first).less(spelling.key(second)) }
  key_of(first) != key_of(second)
}

// Whatever is listed can be looked up by the name that's shown.
pub fn finds_what_it_lists(
  volume: Volume,
  language: Language,
  folder: Str,
  position: Size,
) -> ProofOnly<Bool> {
  claim if shortcuts_hold() { succeeds and result }

  entries = volume.list(language, folder) catch _ { return proof_only(true) }
  listed = entries.get(position) else return proof_only(true)
  above = if folder == "/" { "" } else { folder }
  path = above + "/" + listed.name(language)
  prove if shortcuts_hold() {
    items_of(entries)[position] == listed.item()
      and path == above + "/" + listed.item().name(language)
  }

  prove every number: Size {
    filing = Filing { folder: number, item: listed.item() }
    if shortcuts_hold()
        and volume.tree().finds_folder(language, folder, number)
        and volume.tree().has(filing) {
      volume.tree().finds_only(language, path, filing)
    }
  } by {
    tree.a_name_finds_its_filing(volume.tree(), language, above, Filing {
      folder: number,
      item: listed.item(),
    })
  }

  found = volume.lookup(language, path)
  proof_only(found is some(entry) and entry.item() == listed.item())
}

// When something is created, moved, renamed or removed, all that isn't inside it keeps its paths.
pub proof fn a_change_leaves_other_paths_alone(
  before: Volume,
  after: Volume,
  lost: Filing?,
  gained: Filing?,
  other: Filing,
) {
  require shortcuts_hold(), after.tree().differs_by(before.tree(), lost, gained)
  require before.tree().has(other), other != lost
  require if tree.number_of(lost) is some(top) { not before.tree().is_within(other.folder, top) }
  claim every language: Language {
    after.tree().finds(language, before.tree().path_of(language, other), other)
  } by {
    if other != tree.root_filing() {
      tree.other_folders_keep_their_paths(
        before.tree(),
        after.tree(),
        lost,
        gained,
        language,
        other.folder,
      )
    }

    tree.a_filings_path_finds_it(after.tree(), language, other)
  }
}

// A path that was once seen leads somewhere, or tells of a removal, whatever has been done since.
pub fn keeps_a_link(earlier: Volume, later: Volume, language: Language, path: Str) -> Bool {
  claim if shortcuts_hold() and fast_keys_hold() and later.comes_after(earlier) {
    succeeds and result
  }

  if (earlier.lookup(language, path) catch _ { none }) is none { return true }
  _ = later.follow(language, path) catch :removed(_) { return true }
  true
}

// Following a path that something has today gives that path, as the volume spells it.
pub fn follows_a_live_path_to_itself(volume: Volume, language: Language, path: Str) -> Bool {
  claim if shortcuts_hold() and fast_keys_hold() { succeeds and result }

  spelled = volume.spell(language, path) catch _ { return true }
  volume.follow(language, path) == spelled
}

// Returns the other language's path for what's at this one.
fn other_path(volume: Volume, language: Language, path: Str) -> Text {
  claim every filing: Filing {
    if shortcuts_hold() and volume.tree().finds(language, path, filing) {
      succeeds
        and volume.tree().finds_only(language, path, filing)
        and volume.tree().finds_only(language.other(), result, filing)
        and result == volume.tree().path_of(language.other(), filing)
    }
  }

  prove every filing: Filing {
    if shortcuts_hold() and volume.tree().finds(language, path, filing) {
      volume.tree().has(filing)
        and volume.tree().finds_only(language, path, filing)
        and volume.tree()
          .finds_only(language.other(), volume.tree().path_of(language.other(), filing), filing)
    }
  } by {
    tree.a_path_finds_one_filing(volume.tree(), language, path, filing)
    tree.a_filings_path_finds_it(volume.tree(), language.other(), filing)
  }

  spelled = volume.spell(language, path)
  volume.translate(language, spelled)
}

// Creates the first thing that's missing along a path, whose name goes from `start` to `end`.
fn create_next(
  edit volume: Volume,
  language: Language,
  path: Str,
  given: Str,
  start: Size,
  end: Size,
  kind: Kind,
) {
  spec before = (old volume).tree()
  spec is_ready = shortcuts_hold()
    and before.translates(language, path, given)
    and before.first_misses(language, path, start, end)

  claim if is_ready {
    succeeds
      and volume.tree().translates(language, path, given)
      and not volume.tree().finds_nothing(language, path[..end])
  }

  proof if is_ready {
    tree.the_next_name_is_new(before, language, path, given, start, end)
  }

  if end == path.size and kind == :file {
    volume.create_file(language, path[..end])
  } else {
    volume.create_folder(language, path[..end])
  }

  prove every folder: Size {
    if is_ready
        and before.is_new_from(language, path, given, start, folder)
        and before.finds_parent(language, path[..end], folder) {
      any added: Filing {
        added.folder == folder
          and volume.tree().adds_untranslated(before, added, tree.last_name(path[..end]))
          and (end == path.size or added.item.node is :folder(_))
      }
    }
  }

  prove every added: Filing {
    if is_ready
        and before.is_new_from(language, path, given, start, added.folder)
        and volume.tree().adds_untranslated(before, added, tree.last_name(path[..end]))
        and (end == path.size or added.item.node is :folder(_)) {
      volume.tree().translates(language, path, given)
        and volume.tree().finds(language, path[..end], added)
    }
  } by {
    tree.creating_keeps_a_translation(before, volume.tree(), language, path, given, start, added)
  }
}
