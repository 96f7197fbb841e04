// Why changes keep a volume a tree, and why its paths lead where they should.
part of tree

// Whether one group has changed as `Group.differs_by` says, and the others not at all.
pub spec fn Tree.has_one_change(
  self,
  before: Tree,
  folder: Size,
  lost: Item?,
  gained: Item?,
) -> Bool {
  at = folder / group_size
  @groups.size == before.groups.size
    and at < @groups.size
    and @groups[at].differs_by(before.groups[at], folder % group_size, lost, gained)
    and every i in 0..@groups.size { i == at or identical(@groups[i], before.groups[i]) }
}

pub spec fn filed(folder: Size, item: Item?) -> Filing? {
  if item is some(given) { Filing { folder, item: given } } else { none }
}

pub proof fn a_group_changes_its_filings(
  before: Tree,
  after: Tree,
  folder: Size,
  lost: Item?,
  gained: Item?,
) {
  require after.has_one_change(before, folder, lost, gained)
  claim after.differs_by(before, filed(folder, lost), filed(folder, gained))
}

pub proof fn a_group_knows_what_is_taken(tree: Tree, wanted: Filing, replaced: Item?) {
  require wanted.folder / group_size < tree.groups.size
  claim tree.is_taken(wanted, filed(wanted.folder, replaced))
    == tree.groups[wanted.folder / group_size].is_taken(
      wanted.folder % group_size,
      wanted.item,
      replaced,
    )

  prove every item: Item {
    tree.has(Filing { folder: wanted.folder, item })
      == tree.groups[wanted.folder / group_size].holds(wanted.folder % group_size, item)
  }
}

pub spec fn number_of(filing: Filing?) -> Size? {
  if filing is some(given) and given.item.node is :folder(number) { number } else { none }
}

// Whether `own_filings` has followed a change.
pub spec fn Tree.has_followed(self, before: Tree, lost: Filing?, gained: Filing?) -> Bool {
  every folder: Size {
    @filing_of(folder)
      == if folder == number_of(gained) {
        gained
      } else if folder == number_of(lost) {
        none
      } else {
        before.filing_of(folder)
      }
  }
}

// The depths once a folder has been put in `parent`, with all that it holds.
pub spec fn Tree.deepened(self, top: Size, parent: Size, count: Size) -> [Depth] {
  opaque

  claim result.size == count
  claim every folder in 0..count {
    result[folder].value
      == @depth(folder) + if @is_within(folder, top) { @depth(parent) + 1 } else { 0 }
  }

  range_list(0, count).map(folder => Depth {
    value: if 0 <= folder < count {
      @depth(folder) + if @is_within(folder, top) { @depth(parent) + 1 } else { 0 }
    } else {
      0
    },
  })
}

// Whether a change leaves nothing in a folder that's gone, and puts no folder inside itself.
pub spec fn Tree.allows(self, lost: Filing?, gained: Filing?) -> Bool {
  (if lost is some(was) { @has(was) and was != root_filing() })
    and (if gained is some(now) { is_named(now.item) and @filing_of(now.folder) is not none })
    and if gained is some(now) and now.item.node is :folder(number) {
      if lost is none {
        number > root and @filing_of(number) is none
      } else {
        number_of(lost) == number and not @is_within(now.folder, number)
      }
    } else if number_of(lost) is some(number) {
      gained is none and @is_empty(number)
    } else {
      true
    }
}

pub proof fn a_folder_is_no_deeper_than_its_contents(tree: Tree, folder: Size, top: Size) {
  require tree.is_within(folder, top)
  decreases tree.depth(folder)
  claim tree.depth(top) <= tree.depth(folder)

  if folder != top and tree.filing_of(folder) is some(own) {
    a_folder_is_no_deeper_than_its_contents(tree, own.folder, top)
  }
}

pub proof fn nothing_is_within_a_missing_folder(tree: Tree, folder: Size, top: Size) {
  require tree.is_valid(), tree.filing_of(folder) is not none, tree.filing_of(top) is none, top != 0
  decreases tree.depth(folder)
  claim not tree.is_within(folder, top)

  if folder != root and tree.filing_of(folder) is some(own) {
    nothing_is_within_a_missing_folder(tree, own.folder, top)
  }
}

pub proof fn an_allowed_change_keeps_a_tree(
  before: Tree,
  after: Tree,
  lost: Filing?,
  gained: Filing?,
) {
  require before.is_valid(),
    before.allows(lost, gained),
    every i in 0..after.groups.size { after.groups[i].is_valid() }
  require after.differs_by(before, lost, gained), after.has_followed(before, lost, gained)
  require if gained is some(now) and now.item.node is :folder(number) {
    after.own_filings.size <= 1 << 56
      and before.own_filings.size <= after.own_filings.size
      and after.depths == before.deepened(number, now.folder, after.own_filings.size)
  } else {
    after.depths == before.depths
  }

  claim after.is_valid()

  if lost is some(was) { prove before.is_well_filed(was) }
  prove after.filing_of(0) is none and after.filing_of(root) == root_filing()
  if gained is some(now) and now.item.node is :folder(number) {
    if lost is none {
      nothing_is_within_a_missing_folder(before, now.folder, number)
    }

    prove every folder: Size {
      if after.filing_of(folder) is not none {
        after.depth(folder)
          == before.depth(folder)
            + if before.is_within(folder, number) { before.depth(now.folder) + 1 } else { 0 }
      }
    }

    prove after.is_well_filed(now)
    prove every filing: Filing {
      if before.has(filing) and filing != lost { after.is_well_filed(filing) }
    }
  }
}

pub proof fn renaming_is_allowed(tree: Tree, subject: Filing, language: Language, name: [u8]) {
  require tree.is_valid(), tree.has(subject), subject != root_filing()
  require name.size <= spelling.max_name_size, not name.has('/')
  require not name.is_empty() or not subject.item.own_name(language.other()).is_empty()
  claim tree.allows(subject, Filing { ..subject, item: subject.item.renamed(language, name) })

  prove tree.is_well_filed(subject) and is_named(subject.item.renamed(language, name))

  if subject.item.node is :folder(number) and tree.is_within(subject.folder, number) {
    a_folder_is_no_deeper_than_its_contents(tree, subject.folder, number)
  }
}

pub proof fn no_two_filings_clash(tree: Tree, a: Filing, b: Filing) {
  require tree.is_valid(),
    tree.has(a),
    tree.has(b),
    a.folder == b.folder,
    a.item.clashes_with(b.item)
  claim a == b

  group.entries_never_clash(
    tree.groups[a.folder / group_size],
    a.folder % group_size,
    a.item,
    b.item,
  )
}

pub proof fn its_own_names_are_free(tree: Tree, filing: Filing, node: Node) {
  require tree.is_valid(), tree.has(filing)
  claim not tree.is_taken(Filing { ..filing, item: Item { ..filing.item, node } }, filing)

  prove every other: Filing {
    if tree.has(other) and other.folder == filing.folder and other.item.clashes_with(filing.item) {
      other == filing
    }
  } by {
    no_two_filings_clash(tree, other, filing)
  }
}

pub proof fn a_path_leads_to_one_filing(
  tree: Tree,
  language: Language,
  path: [u8],
  a: Filing,
  b: Filing,
) {
  require tree.is_valid(), tree.leads_to(language, path, a), tree.leads_to(language, path, b)
  decreases path.size
  claim a == b and tree.has(a)

  if path.find_last('/') is some(slash)
      and tree.filing_of(a.folder) is some(above_a)
      and tree.filing_of(b.folder) is some(above_b) {
    a_path_leads_to_one_filing(tree, language, path[..slash], above_a, above_b)
    no_two_filings_clash(tree, a, b)
  }
}

pub proof fn a_path_finds_one_filing(tree: Tree, language: Language, path: [u8], found: Filing) {
  require tree.is_valid(), tree.finds(language, path, found)
  claim tree.has(found) and tree.is_well_filed(found) and (found == root_filing()) == (path == "/")
  claim every other: Filing {
    if tree.finds(language, path, other) { other == found }
  } by {
    if path != "/" {
      a_path_leads_to_one_filing(tree, language, path, found, other)
    }
  }
}

pub proof fn a_path_leads_to_one_folder(tree: Tree, language: Language, path: [u8], folder: Size) {
  require tree.is_valid(), tree.leads_to_folder(language, path, folder)
  claim every other: Size {
    if tree.leads_to_folder(language, path, other) { other == folder }
  } by {
    if tree.filing_of(folder) is some(a) and tree.filing_of(other) is some(b) {
      a_path_leads_to_one_filing(tree, language, path, a, b)
    }
  }
}

pub proof fn the_last_name_decides(
  tree: Tree,
  language: Language,
  parent: [u8],
  name: [u8],
  folder: Size,
) {
  require tree.is_valid(), tree.leads_to_folder(language, parent, folder), not name.has('/')
  claim every filing: Filing {
    tree.leads_to(language, parent + "/" + name, filing)
      == (tree.has(filing) and filing.goes_by(folder, language, name))
  }

  a_path_leads_to_one_folder(tree, language, parent, folder)
}

pub proof fn a_respelled_path_leads_to_the_same(
  tree: Tree,
  language: Language,
  path: Str,
  known: Str,
  filing: Filing,
) {
  require tree.is_valid(), tree.leads_to(language, known, filing)
  require path.size <= spelling.max_name_size, spelling.respells(path, known)
  require known.is_empty() or is_well_formed(known)
  decreases path.size
  claim tree.leads_to(language, path, filing) and (path.is_empty() or is_well_formed(path))

  spelling.a_respelled_path_has_respelled_parts(path, known)
  if path.find_last('/') is some(i)
      and known.find_last('/') is some(j)
      and tree.filing_of(filing.folder) is some(above) {
    spelling.a_respelled_name_has_the_same_key(path[i + 1..], known[j + 1..])
    a_respelled_path_leads_to_the_same(tree, language, path[..i], known[..j], above)
  }
}

pub proof fn a_path_goes_through_folders(
  tree: Tree,
  language: Language,
  path: [u8],
  end: Int,
  filing: Filing,
) {
  require tree.leads_to(language, path, filing), 0 <= end < path.size, path[end] == '/'
  decreases path.size
  claim any folder: Size { tree.leads_to_folder(language, path[..end], folder) }

  if path.find_last('/') is some(slash) and tree.filing_of(filing.folder) is some(above) {
    if end < slash {
      a_path_goes_through_folders(tree, language, path[..slash], end, above)
    }
  }
}

// If the first part of a path leads to a file or to nothing, then the whole leads to nothing.
pub proof fn a_dead_end_is_final(
  tree: Tree,
  language: Language,
  path: [u8],
  end: Int,
  found: Filing?,
) {
  require tree.is_valid(), 0 <= end < path.size, path[end] == '/', number_of(found) is none
  require if found is some(file) {
    tree.leads_to(language, path[..end], file)
  } else {
    every filing: Filing { not tree.leads_to(language, path[..end], filing) }
  }

  claim every filing: Filing {
    if tree.leads_to(language, path, filing) { false }
  } by {
    a_path_goes_through_folders(tree, language, path, end, filing)
    prove every folder: Size {
      if tree.leads_to_folder(language, path[..end], folder) { false }
    } by {
      if found is some(file) and tree.filing_of(folder) is some(own) {
        a_path_leads_to_one_filing(tree, language, path[..end], file, own)
      }
    }
  }
}

pub proof fn a_path_leads_no_further_than_its_stop(
  tree: Tree,
  language: Language,
  path: [u8],
  end: Int,
  last: Filing,
  later: Int,
) {
  require tree.is_valid(), tree.stops_at(language, path, end, last)
  require end < later <= path.size, later == path.size or path[later] == '/'
  claim every filing: Filing { not tree.leads_to(language, path[..later], filing) }

  name = first_name(path[end..])
  next = end + 1 + name.size
  if last.item.node is :folder(folder) {
    the_last_name_decides(tree, language, path[..end], name, folder)
    if next < later {
      a_dead_end_is_final(tree, language, path[..later], next, none)
    }
  } else {
    a_dead_end_is_final(tree, language, path[..later], end, last)
  }
}

pub proof fn a_path_has_one_stop(
  tree: Tree,
  language: Language,
  path: [u8],
  end: Int,
  last: Filing,
  other_end: Int,
  other: Filing,
) {
  require tree.is_valid(), tree.stops_at(language, path, end, last)
  require tree.stops_at(language, path, other_end, other)
  claim end == other_end and last == other

  if end < other_end {
    a_path_leads_no_further_than_its_stop(tree, language, path, end, last, other_end)
  } else if other_end < end {
    a_path_leads_no_further_than_its_stop(tree, language, path, other_end, other, end)
  } else {
    a_path_leads_to_one_filing(tree, language, path[..end], last, other)
  }
}

pub proof fn a_new_path_stops_at_its_folder(
  tree: Tree,
  language: Language,
  folder: Size,
  names: [u8],
) {
  spec above = tree.folder_path(language, folder)

  require tree.is_valid(), tree.are_new_in(folder, names)

  claim is_well_formed(above + names) and above + names != "/"
  claim tree.filing_of(folder) is some(own)
    and own.item.node == :folder(folder)
    and tree.stops_at(language, above + names, above.size, own)

  a_folders_path_leads_to_it(tree, language, folder)
}

pub proof fn a_filings_path_is_not_new(tree: Tree, language: Language, filing: Filing) {
  spec path = tree.path_of(language, filing)

  require tree.is_valid(), tree.has(filing)

  claim every folder: Size {
    every names: Str {
      if tree.are_new_in(folder, names) { tree.folder_path(language, folder) + names != path }
    }
  } by {
    a_filings_path_finds_it(tree, language, filing)
    a_new_path_stops_at_its_folder(tree, language, folder, names)
    end = tree.folder_path(language, folder).size
    if tree.folder_path(language, folder) + names == path and tree.filing_of(folder) is some(own) {
      a_path_has_one_stop(tree, language, path, end, own, path.size, filing)
    }
  }
}

pub proof fn only_a_path_translates(tree: Tree, language: Language, path: [u8]) {
  require tree.is_valid()
  claim every filing: Filing {
    if tree.has(filing) and tree.path_of(language, filing) == path { is_path(path) }
  } by {
    a_filings_path_finds_it(tree, language, filing)
  }

  claim every folder: Size {
    every names: Str {
      if tree.are_new_in(folder, names) and tree.folder_path(language, folder) + names == path {
        is_path(path)
      }
    }
  } by {
    a_new_path_stops_at_its_folder(tree, language, folder, names)
  }
}

pub proof fn an_existing_path_translates_to_its_own(
  tree: Tree,
  language: Language,
  path: [u8],
  given: [u8],
) {
  require tree.is_valid(), tree.translates(language, path, given)
  claim every found: Filing {
    if tree.finds(language, path, found) { given == tree.path_of(language.other(), found) }
  } by {
    prove every filing: Filing {
      if tree.has(filing) and tree.path_of(language, filing) == path { filing == found }
    } by {
      a_filings_path_finds_it(tree, language, filing)
    }

    prove every folder: Size {
      every names: Str {
        if tree.are_new_in(folder, names) and tree.folder_path(language, folder) + names == path {
          false
        }
      }
    } by {
      a_new_path_stops_at_its_folder(tree, language, folder, names)
      if tree.filing_of(folder) is some(own) {
        a_path_has_one_stop(tree, language, path, path.size - names.size, own, path.size, found)
      }
    }
  }
}

// Whether `given` is the translation of a path whose new names start at `start`, in this folder.
pub spec fn Tree.is_new_from(
  self,
  language: Language,
  path: [u8],
  given: [u8],
  start: Int,
  folder: Size,
) -> Bool {
  0 <= start < path.size
    and @are_new_in(folder, path[start..])
    and @folder_path(language, folder) == path[..start]
    and @folder_path(language.other(), folder) + path[start..] == given
}

// Whether the name from `start` to `end` is the first one of a path that leads to nothing.
pub spec fn Tree.first_misses(self, language: Language, path: [u8], start: Int, end: Int) -> Bool {
  0 <= start < path.size
    and path[start] == '/'
    and end == start + 1 + first_name(path[start..]).size
    and not @finds_nothing(language, if start == 0 { "/".bytes } else { path[..start] })
    and @finds_nothing(language, path[..end])
}

proof fn the_first_name_is_allowed(names: [u8]) {
  spec end = 1 + first_name(names).size

  require is_well_formed(names), has_allowed_names(names)

  claim spelling.is_allowed(first_name(names))
  claim end == names.size or (is_well_formed(names[end..]) and has_allowed_names(names[end..]))
}

proof fn the_first_miss_is_the_stop(
  tree: Tree,
  language: Language,
  path: [u8],
  start: Int,
  end: Int,
  stop: Int,
  last: Filing,
) {
  require tree.is_valid(), is_well_formed(path), tree.first_misses(language, path, start, end)
  require tree.stops_at(language, path, stop, last)
  claim stop == start

  if stop < start {
    a_path_leads_no_further_than_its_stop(tree, language, path, stop, last, start)
  } else if stop > end {
    a_path_goes_through_folders(tree, language, path[..stop], end, last)
  }
}

pub proof fn the_next_name_is_new(
  tree: Tree,
  language: Language,
  path: [u8],
  given: [u8],
  start: Int,
  end: Int,
) {
  require tree.is_valid(), tree.translates(language, path, given)
  require tree.first_misses(language, path, start, end)
  claim last_name(path[..end]) == first_name(path[start..])
  claim spelling.is_allowed(last_name(path[..end]))
  claim any folder: Size {
    tree.is_new_from(language, path, given, start, folder)
      and tree.finds_parent(language, path[..end], folder)
  }

  prove every filing: Filing {
    if tree.has(filing) and tree.path_of(language, filing) == path { false }
  } by {
    a_filings_path_finds_it(tree, language, filing)
    the_first_miss_is_the_stop(tree, language, path, start, end, path.size, filing)
  }

  prove every folder: Size {
    every names: Str {
      if tree.are_new_in(folder, names)
          and tree.folder_path(language, folder) + names == path
          and tree.folder_path(language.other(), folder) + names == given {
        tree.is_new_from(language, path, given, start, folder)
          and tree.finds_parent(language, path[..end], folder)
      }
    }
  } by {
    a_new_path_stops_at_its_folder(tree, language, folder, names)
    if tree.filing_of(folder) is some(own) {
      the_first_miss_is_the_stop(tree, language, path, start, end, path.size - names.size, own)
    }
  }

  the_first_name_is_allowed(path[start..])
}

// Whether the only change is one new thing, which shows this name in both languages.
pub spec fn Tree.adds_untranslated(self, before: Tree, added: Filing, name: [u8]) -> Bool {
  @differs_by(before, none, added)
    and not before.has(added)
    and added.item.name(:english) == name
    and added.item.name(:french) == name
}

pub proof fn creating_keeps_a_translation(
  before: Tree,
  after: Tree,
  language: Language,
  path: Str,
  given: [u8],
  start: Int,
  added: Filing,
) {
  spec name = first_name(path.bytes[start..])
  spec end = start + 1 + name.size

  require before.is_valid(), after.is_valid()
  require before.is_new_from(language, path, given, start, added.folder)
  require after.adds_untranslated(before, added, name)
  require end == path.size or added.item.node is :folder(_)

  claim after.translates(language, path, given) and after.finds(language, path.bytes[..end], added)

  other_folders_keep_their_paths(before, after, none, added, language, added.folder)
  other_folders_keep_their_paths(before, after, none, added, language.other(), added.folder)
  the_first_name_is_allowed(path.bytes[start..])
  prove after.has(added) and after.is_well_filed(added) and added != root_filing()
  a_filings_path_finds_it(after, language, added)

  // The new folder is empty, so the rest of the names are new in it.
  if end < path.size and added.item.node is :folder(number) {
    rest = path[end..]
    prove before.filing_of(number) is none and number != root
    prove after.is_empty(number)
    prove after.are_new_in(number, rest)
  }
}

pub proof fn a_folders_path_leads_to_it(tree: Tree, language: Language, folder: Size) {
  spec path = tree.folder_path(language, folder)

  require tree.is_valid(), tree.filing_of(folder) is not none
  decreases tree.depth(folder)

  claim tree.leads_to_folder(language, path, folder)
  claim if folder == root { path.is_empty() } else { is_well_formed(path) and path.size >= 2 }

  if folder != root and tree.filing_of(folder) is some(own) {
    prove tree.has(own) and tree.is_well_filed(own) and own != root_filing()
    a_folders_path_leads_to_it(tree, language, own.folder)
  }
}

// So nothing that's filed is ever out of reach, in either language.
pub proof fn a_filings_path_finds_it(tree: Tree, language: Language, filing: Filing) {
  require tree.is_valid(), tree.has(filing)
  claim tree.finds(language, tree.path_of(language, filing), filing)
  claim every other: Filing {
    not tree.finds(language, tree.path_of(language, filing), other) or other == filing
  }

  claim (tree.path_of(language, filing) == "/") == (filing == root_filing())

  if filing != root_filing() { a_folders_path_leads_to_it(tree, language, filing.folder) }

  a_path_finds_one_filing(tree, language, tree.path_of(language, filing), filing)
}

pub proof fn other_folders_keep_their_paths(
  before: Tree,
  after: Tree,
  lost: Filing?,
  gained: Filing?,
  language: Language,
  folder: Size,
) {
  require before.is_valid(),
    after.is_valid(),
    after.differs_by(before, lost, gained),
    before.filing_of(folder) is not none
  require if number_of(lost) is some(top) { not before.is_within(folder, top) }
  decreases before.depth(folder)
  claim after.folder_path(language, folder) == before.folder_path(language, folder)

  if folder != root and before.filing_of(folder) is some(own) {
    other_folders_keep_their_paths(before, after, lost, gained, language, own.folder)
  }
}

pub proof fn paths_are_not_shared(tree: Tree, language: Language, path: [u8]) {
  require tree.is_valid()
  claim every a: Filing {
    every b: Filing {
      if tree.has(a)
          and tree.has(b)
          and tree.path_of(language, a) == path
          and tree.path_of(language, b) == path {
        a == b
      }
    }
  } by {
    a_filings_path_finds_it(tree, language, a)
    a_filings_path_finds_it(tree, language, b)
  }
}

pub proof fn a_name_finds_its_filing(tree: Tree, language: Language, above: [u8], filing: Filing) {
  spec name = filing.item.name(language)

  require tree.is_valid(), tree.has(filing), tree.leads_to_folder(language, above, filing.folder)
  require above.is_empty() or is_well_formed(above)

  claim tree.finds_only(language, above + "/" + name, filing)

  prove tree.is_well_filed(filing) and is_named(filing.item)
  a_path_finds_one_filing(tree, language, above + "/" + name, filing)
}
