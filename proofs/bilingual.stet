// Why a volume's calls reach the filing that their paths name.
part of bilingual

spec fn are_stored(tree: Tree, files: Pool<List<u8>>) -> Bool {
  opaque
  every file: Filing {
    if tree.has(file) and file.item.node is :file(number) {
      files.get(number) is not none and every other: Filing {
        other == file or not tree.has(other) or other.item.node != file.item.node
      }
    }
  }
}

// Whether `found` has what's at a path, or is none because nothing is.
spec fn Volume.is_answer(self, language: Language, path: [u8], found: Place?) -> Bool {
  if found is some(place) {
    @folders.has_at(place) and @tree().finds(language, path, @folders.filing(place))
  } else {
    @tree().finds_nothing(language, path)
  }
}

spec fn Volume.is_only_answer(self, language: Language, path: [u8], place: Place) -> Bool {
  found = @folders.filing(place)
  @folders.has_at(place)
    and @tree().has(found)
    and @tree().is_well_filed(found)
    and (found == root_filing()) == (path == "/")
    and @tree().finds(language, path, found)
    and every other: Filing { not @tree().finds(language, path, other) or other == found }
}

spec fn Volume.has_reached(
  self,
  language: Language,
  path: [u8],
  filing: Filing,
  node: Node,
) -> Bool {
  @tree().has(filing) and @tree().leads_to(language, path, filing) and filing.item.node == node
}

// Whether the first of these places is in the root, and each of the others in the one before.
spec fn Volume.is_trail(self, trail: [Place]) -> Bool {
  every i in 0..trail.size {
    @folders.has_at(trail[i])
      and @tree().has(@folders.filing(trail[i]))
      and if i == 0 {
        trail[i].folder == root
      } else {
        @folders.filing(trail[i - 1]).item.node == :folder(trail[i].folder)
      }
  }
}

spec fn Volume.end_of(self, trail: [Place]) -> Filing {
  if trail.is_empty() { root_filing() } else { @folders.filing(trail[trail.size - 1]) }
}

// Whether a path leads along a trail to `node`, and `rest` is the part that leads no further.
spec fn Volume.is_walk(
  self,
  language: Language,
  path: [u8],
  trail: [Place],
  node: Node,
  rest: [u8],
) -> Bool {
  end = path.size - rest.size
  @is_trail(trail)
    and @tree().has(@end_of(trail))
    and @end_of(trail).item.node == node
    and if path == "/" {
      trail.is_empty() and rest.is_empty()
    } else {
      @tree().stops_at(language, path, end, @end_of(trail)) and rest == path[end..]
    }
}

// Whether each of these places after the first has the folder that the one before is in.
spec fn Volume.is_climb(self, climb: [Place]) -> Bool {
  every i in 0..climb.size {
    @folders.has_at(climb[i])
      and @tree().has(@folders.filing(climb[i]))
      and (i == 0 or @folders.filing(climb[i]).item.node == :folder(climb[i - 1].folder))
  }
}

proof fn a_climb_is_a_trail_backward(volume: Volume, climb: [Place], trail: [Place]) {
  require volume.is_valid(), volume.is_climb(climb), climb.size == trail.size + 1
  require climb[trail.size].folder == 0
  require every i in 0..trail.size { trail[i] == climb[trail.size - 1 - i] }

  claim volume.is_trail(trail) and volume.end_of(trail) == volume.folders.filing(climb[0])

  prove volume.tree().is_valid() and volume.folders.filing(climb[trail.size]) == root_filing()
}

proof fn a_kept_path_leads_to_its_folder(
  volume: Volume,
  language: Language,
  path: [u8],
  folder: Size,
) {
  require volume.is_valid(),
    volume.folders.known.kept(language, folder) == path or (path.is_empty() and folder == root)
  claim volume.tree().is_valid() and volume.tree().leads_to_folder(language, path, folder)
  claim path.is_empty() or (is_well_formed(path) and path != "/")

  folders.a_kept_path_is_true(volume.folders, language, folder)
  tree.a_folders_path_leads_to_it(volume.tree(), language, folder)
}

// Whether a shortcut has what's at a well-formed path, unless it says that it doesn't know.
spec fn Volume.is_settled_by(self, language: Language, path: [u8], shortcut: Shortcut) -> Bool {
  match shortcut {
    :found(place) => is_well_formed(path) and @is_answer(language, path, place)
    :absent => is_well_formed(path) and @is_answer(language, path, none)
    :unknown_path => true
  }
}

// Each spelling of a kept path leads to its folder, so only the last name is left to look for.
proof fn a_shortcut_settles_a_path(
  volume: Volume,
  language: Language,
  parent: Str,
  name: [u8],
  shortcut: Shortcut,
) {
  spec path = parent + "/" + name

  require volume.is_valid(), volume.folders.is_shortcut(language, parent, name, shortcut)
  require not name.is_empty(), not name.has('/')

  claim volume.is_settled_by(language, path, shortcut)

  prove every folder: Size {
    if volume.folders.known.is_kept_as(language, folder, parent) {
      is_well_formed(path) and path != "/" and every filing: Filing {
        volume.tree().leads_to(language, path, filing)
          == (volume.tree().has(filing) and filing.goes_by(folder, language, name))
      }
    }
  } by {
    a_spelling_leads_to_its_folder(volume, language, parent, folder)
    tree.the_last_name_decides(volume.tree(), language, parent, name, folder)
  }
}

proof fn a_spelling_leads_to_its_folder(
  volume: Volume,
  language: Language,
  path: Str,
  folder: Size,
) {
  require volume.is_valid(), volume.folders.known.is_kept_as(language, folder, path)
  claim volume.tree().is_valid() and volume.tree().leads_to_folder(language, path, folder)
  claim path.is_empty() or is_well_formed(path)

  if volume.folders.known.kept(language, folder) is some(known) {
    a_kept_path_leads_to_its_folder(volume, language, known, folder)
    if path != known and volume.tree().filing_of(folder) is some(own) {
      tree.a_respelled_path_leads_to_the_same(volume.tree(), language, path, known, own)
    }
  }
}

proof fn a_kept_path_starts_a_path(volume: Volume, language: Language, place: Place) {
  spec filing = volume.folders.filing(place)

  require volume.is_valid()

  claim if volume.folders.known.kept(language, place.folder) is some(above) {
    volume.tree().path_of(language, filing) == above + "/" + filing.item.name(language)
  }

  folders.a_kept_path_is_true(volume.folders, language, place.folder)
}

proof fn a_trail_follows_the_tree(volume: Volume, trail: [Place], i: Int, language: Language) {
  spec tree = volume.tree()

  require volume.is_valid(), volume.is_trail(trail), 0 <= i < trail.size

  claim trail[i].folder != 0
  claim tree.filing_of(trail[i].folder) == volume.end_of(trail[..i])
  claim tree.folder_path(language, trail[i].folder)
    == if i == 0 { [] } else { tree.path_of(language, volume.folders.filing(trail[i - 1])) }
  claim i == 0 or trail[i].folder != root

  decreases i

  prove tree.is_valid()
  if i > 0 { a_trail_follows_the_tree(volume, trail, i - 1, language) }
}

// A walk ends at the thing whose path this is, or at the folder that its new names come after.
proof fn a_walk_settles_a_path(
  volume: Volume,
  language: Language,
  path: [u8],
  trail: [Place],
  node: Node,
  rest: [u8],
) {
  spec last = volume.end_of(trail)
  spec end = path.size - rest.size

  require volume.is_valid(), is_path(path), volume.is_walk(language, path, trail, node, rest)

  claim every filing: Filing {
    if volume.tree().has(filing) and volume.tree().path_of(language, filing) == path {
      rest.is_empty() and filing == last
    }
  } by {
    tree.a_filings_path_finds_it(volume.tree(), language, filing)
    if path != "/" {
      tree.a_path_has_one_stop(volume.tree(), language, path, end, last, path.size, filing)
    }
  }

  claim every folder: Size {
    every names: Str {
      if volume.tree().are_new_in(folder, names)
          and volume.tree().folder_path(language, folder) + names == path {
        rest == names and node == :folder(folder)
      }
    }
  } by {
    tree.a_new_path_stops_at_its_folder(volume.tree(), language, folder, names)
    if volume.tree().filing_of(folder) is some(own) {
      tree.a_path_has_one_stop(
        volume.tree(),
        language,
        path,
        end,
        last,
        path.size - names.size,
        own,
      )
    }
  }

  claim rest.is_empty() or is_well_formed(rest)
  claim if node is :folder(folder) {
    volume.tree().filing_of(folder) is not none and every either: Language {
      volume.tree().folder_path(either, folder)
        == if trail.is_empty() { [] } else { volume.tree().path_of(either, last) }
    }
  }

  prove volume.tree().is_valid() and volume.tree().is_well_filed(last)
}

proof fn offsets_list_a_folder(
  folders: Folders,
  folder: Size,
  language: Language,
  offsets: [Size],
  items: [Item],
) {
  require folders.is_listing(folder, language, offsets), items.size == offsets.size
  require every i in 0..items.size {
    items[i] == folders.filing(Place { folder, offset: offsets[i] }).item
  }

  claim folders.tree().is_listed_as(folder, language, items)
}

proof fn a_trail_has_each_folder_above(volume: Volume, trail: [Place], folder: Size, top: Size) {
  spec tree = volume.tree()

  require volume.is_valid(),
    volume.is_trail(trail),
    top > root,
    tree.filing_of(folder) == volume.end_of(trail)
  decreases trail.size

  claim tree.is_within(folder, top)
    == any i in 0..trail.size { volume.folders.filing(trail[i]).item.node == :folder(top) }

  prove tree.is_valid() and volume.end_of(trail).item.node == :folder(folder)
  if trail.is_empty() {} else {
    last = trail.size - 1
    a_trail_has_each_folder_above(volume, trail[..last], trail[last].folder, top)
  }
}
