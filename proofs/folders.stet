// Why the folders' counts, numbers and kept paths stay in step with the tree.
part of folders

spec fn is_at(groups: [Group], place: Place) -> Bool {
  opaque
  groups.get(place.folder / group_size) is some(group)
    and group.has_at(place.folder % group_size, place.offset)
}

spec fn item_at(groups: [Group], place: Place) -> Item {
  opaque
  if groups.get(place.folder / group_size) is some(group) {
    group.item(place.offset)
  } else {
    root_filing().item
  }
}

// A tree of which only `has` is wanted.
spec fn bare(groups: [Group]) -> Tree { Tree { groups, own_filings: [], depths: [] } }

spec fn are_valid(groups: [Group]) -> Bool {
  spelling.shortcuts_hold()
    and (every i in 0..groups.size { groups[i].is_valid() })
    and is_at(groups, root_place)
    and item_at(groups, root_place) == root_filing().item
}

spec fn is_in(filing: Filing?, folder: Int) -> Bool {
  filing is some(given) and given.folder == folder
}

spec fn is_accounted_for(tree: Tree, subfolder_counts: [Size], vacant: [Size]) -> Bool {
  opaque
  tree.is_valid()
    and are_valid(tree.groups)
    and tree.own_filings.size == subfolder_counts.size
    and (every folder in 0..subfolder_counts.size {
      subfolder_counts[folder] == tree.own_filings.count(filing => is_in(filing, folder))
    })
    and (every folder in vacant {
      root < folder < subfolder_counts.size and tree.filing_of(folder) is none
    })
    and every j in 0..vacant.size {
      every i in 0..j { vacant[i] != vacant[j] }
    }
}

spec fn is_home_of(home: Home?, filing: Filing) -> Bool {
  home is some(given)
    and given.parent == filing.folder
    and given.name == filing.item.name(given.language)
}

spec fn are_housed(tree: Tree, homes: [Home]) -> Bool {
  opaque
  every folder: Size {
    if tree.filing_of(folder) is some(own) { is_home_of(homes.get(folder), own) }
  }
}

spec fn with_filing(filings: [Filing?], folder: Size, filing: Filing?) -> [Filing?] {
  if folder < filings.size { filings.with_item_at(folder, filing) } else { filings + [filing] }
}

proof fn a_folder_is_in_its_group(tree: Tree, folder: Size) {
  require tree.is_valid()
  claim if tree.groups.get(folder / group_size) is some(group) {
    group.is_valid()
      and (every item: Item {
        tree.has(Filing { folder, item }) == group.holds(folder % group_size, item)
      })
      and every offset: Size {
        is_at(tree.groups, Place { folder, offset }) == group.has_at(folder % group_size, offset)
          and item_at(tree.groups, Place { folder, offset }) == group.item(offset)
          and if group.has_at(folder % group_size, offset) {
            tree.has(Filing { folder, item: group.item(offset) })
          }
      }
  }
}

// How much a filing adds to a folder's count of subfolders.
spec fn subfolders_in(filing: Filing?, folder: Int) -> Int {
  Int(tree.number_of(filing) is not none and is_in(filing, folder))
}

// Whether the groups have had an allowed change, which no other field has followed yet.
spec fn Folders.has_only_refiled(self, before: Folders, lost: Filing?, gained: Filing) -> Bool {
  before.is_valid()
    and before.tree().allows(lost, gained)
    and identical(self, Folders { ..before, groups: @groups })
    and are_valid(@groups)
    and bare(@groups).differs_by(bare(before.groups), lost, gained)
    and if lost is none and gained.item.node is :folder(number) { number == before.next_number() }
}

// Whether the fields beside the groups have followed a change.
spec fn has_followed(before: Folders, after: Folders, lost: Filing?, gained: Filing?) -> Bool {
  if gained is some(now) and now.item.node is :folder(number) {
    after.own_filings == with_filing(before.own_filings, number, now)
      and after.depths == before.tree().deepened(number, now.folder, after.subfolder_counts.size)
      and after.subfolder_counts.size == after.own_filings.size
      and if lost is not none {
        after.vacant == before.vacant
      } else if before.vacant.last() is some(last) {
        number == last and after.vacant == before.vacant[..before.vacant.size - 1]
      } else {
        number == before.subfolder_counts.size and after.vacant.is_empty()
      }
  } else {
    after.depths == before.depths
      and after.subfolder_counts.size == before.subfolder_counts.size
      and if tree.number_of(lost) is some(number) {
        after.own_filings == with_filing(before.own_filings, number, none)
          and after.vacant == before.vacant + [number]
      } else {
        after.own_filings == before.own_filings and after.vacant == before.vacant
      }
  }
}

proof fn a_change_is_accounted_for(
  before: Folders,
  after: Folders,
  lost: Filing?,
  gained: Filing?,
) {
  require before.is_valid(),
    before.tree().allows(lost, gained),
    has_followed(before, after, lost, gained)
  require are_valid(after.groups), bare(after.groups).differs_by(bare(before.groups), lost, gained)
  require every folder in 0..after.subfolder_counts.size {
    after.subfolder_counts[folder]
      == (before.subfolder_counts.get(folder) else 0)
        + subfolders_in(gained, folder)
        - subfolders_in(lost, folder)
  }

  require every folder in 0..before.homes.size {
    folder == tree.number_of(lost)
      or folder == tree.number_of(gained)
      or after.homes.get(folder) == before.homes[folder]
  }

  require if gained is some(now) and now.item.node is :folder(number) {
    is_home_of(after.homes.get(number), now)
  }

  require identical(after.known, before.known)
  claim after.is_a_tree() and after.tree().differs_by(before.tree(), lost, gained)
  claim after.tree().has_followed(before.tree(), lost, gained)

  // Only the path of a folder that was moved, renamed or removed can have gone stale.
  claim are_fresh(
    after.known,
    after.tree(),
    if tree.number_of(lost) is some(number) { [number] } else { [] },
  )

  prove before.tree().is_valid() and before.own_filings.size == before.subfolder_counts.size

  if lost is some(was) { prove before.tree().is_well_filed(was) }
  tree.an_allowed_change_keeps_a_tree(before.tree(), after.tree(), lost, gained)
  prove every folder: Size {
    if folder != tree.number_of(lost) { is_fresh(after.known, after.tree(), folder) }
  }

  prove every i in 0..before.own_filings.size {
    not is_in(before.own_filings[i], before.own_filings.size)
  }

  prove every folder in 0..after.subfolder_counts.size {
    after.subfolder_counts[folder] == after.own_filings.count(filing => is_in(filing, folder))
  } by {
    prove (before.subfolder_counts.get(folder) else 0)
      == before.own_filings.count(filing => is_in(filing, folder))
  }
}

// Whether a folder has no kept paths, or each is its parent's kept path and then its name.
spec fn is_fresh(known: KnownPaths, tree: Tree, folder: Size) -> Bool {
  opaque
  every language: Language {
    if folder == root {
      known.kept(language, folder) == ""
    } else if known.kept(language, folder) is some(path) {
      known.has(folder)
        and tree.filing_of(folder) is some(own)
        and known.kept(language, own.folder) is some(above)
        and path == above + "/" + own.item.name(language)
    } else {
      not known.has(folder)
    }
  }
}

spec fn are_fresh(known: KnownPaths, tree: Tree, suspects: [Size]) -> Bool {
  opaque
  every folder: Size {
    is_fresh(known, tree, folder) or (suspects.has(folder) and known.has(folder) and folder != root)
  }
}

proof fn forgetting_leaves_the_subfolders(
  before: KnownPaths,
  after: KnownPaths,
  tree: Tree,
  folder: Size,
  rest: [Size],
  pending: [Size],
) {
  require are_fresh(before, tree, rest + [folder]),
    folder != root,
    after.differs_only_at(before, folder)
  require every each in rest { pending.has(each) }
  require if before.has(folder) {
    (every language: Language { after.kept(language, folder) is none }) and every inner: Size {
      not is_in(tree.filing_of(inner), folder) or pending.has(inner)
    }
  } else {
    identical(after, before)
  }

  claim are_fresh(after, tree, pending)
}

// A kept path is its folder's real path.
pub proof fn a_kept_path_is_true(folders: Folders, language: Language, folder: Size) {
  require folders.is_valid()
  decreases folders.tree().depth(folder)
  claim if folders.known.kept(language, folder) is some(path) {
    folders.tree().filing_of(folder) is not none
      and path == folders.tree().folder_path(language, folder)
  }

  if folder != root and folders.tree().filing_of(folder) is some(own) {
    a_kept_path_is_true(folders, language, own.folder)
  }
}
