// A volume as claims see it: a set of filings, each of which puts one item in one folder.
//
// Nothing here is compiled. A path is resolved a name at a time, with no index and no kept path.
part proofs/tree

import ./group { Group }
import ./language { Language }
import ./record { Item, Node, Serial, group_size, root }
import ./spelling

pub spec data Filing { folder: Size, item: Item }

// `own_filings` has, by its number, the filing of each folder that exists.
pub spec data Tree { groups: List<Group>, own_filings: List<Filing?>, depths: List<Depth> }

// A folder's is more than its parent's.
pub spec data Depth { value: Int }

pub spec fn root_filing() -> Filing {
  Filing { folder: 0, item: Item { serial: 0, node: :folder(root), english: [], french: [] } }
}

pub spec fn Filing.goes_by(self, folder: Size, language: Language, name: [u8]) -> Bool {
  @folder == folder
    and name.size <= spelling.max_name_size
    and @item.key(language) == spelling.key(name)
}

pub spec fn Tree.has(self, filing: Filing) -> Bool {
  opaque
  @groups.get(filing.folder / group_size) is some(group)
    and group.holds(filing.folder % group_size, filing.item)
}

pub spec fn Tree.has_serial(self, serial: Serial) -> Bool {
  any filing: Filing { @has(filing) and filing.item.serial == serial }
}

pub spec fn Tree.filing_of(self, folder: Size) -> Filing? { @own_filings.get(folder) else none }

pub spec fn Tree.depth(self, folder: Size) -> Int {
  claim result >= 0

  if @depths.get(folder) is some(depth) { max(0, depth.value) } else { 0 }
}

// Whether the filings make one tree.
pub spec fn Tree.is_valid(self) -> Bool {
  opaque
  spelling.shortcuts_hold()
    and (every i in 0..@groups.size { @groups[i].is_valid() })
    and @filing_of(0) is none
    and @filing_of(root) == root_filing()
    and (every filing: Filing { not @has(filing) or @is_well_filed(filing) })
    and every folder: Size {
      if @filing_of(folder) is some(filing) { @has(filing) and filing.item.node == :folder(folder) }
    }
}

// Whether a filing is the root's, or is named and is in a folder that exists. A folder's also has
// to be its only one, and to put it further from the root than its parent.
pub spec fn Tree.is_well_filed(self, filing: Filing) -> Bool {
  (filing == root_filing() or (is_named(filing.item) and @filing_of(filing.folder) is not none))
    and if filing.item.node is :folder(number) {
      @filing_of(number) == filing and (number == root or @depth(filing.folder) < @depth(number))
    }
}

pub spec fn is_named(item: Item) -> Bool {
  opaque
  every language: Language {
    0 < item.name(language).size <= spelling.max_name_size and not item.name(language).has('/')
  }
}

// Whether the only change is that one filing was lost and one was gained. Either may be none.
pub spec fn Tree.differs_by(self, before: Tree, lost: Filing?, gained: Filing?) -> Bool {
  every filing: Filing {
    @has(filing) == (filing == gained or (filing != lost and before.has(filing)))
  }
}

pub spec fn Tree.only_adds_folders_to(self, before: Tree) -> Bool {
  every filing: Filing {
    if before.has(filing) {
      @has(filing)
    } else {
      not @has(filing) or filing.item.node is :folder(_)
    }
  }
}

// Whether a filing would clash with any other in its folder but the replaced one.
pub spec fn Tree.is_taken(self, wanted: Filing, replaced: Filing?) -> Bool {
  any other: Filing {
    @has(other)
      and other != replaced
      and other.folder == wanted.folder
      and other.item.clashes_with(wanted.item)
  }
}

pub spec fn Tree.is_empty(self, folder: Size) -> Bool {
  every filing: Filing { not @has(filing) or filing.folder != folder }
}

// Whether these are just the items in a folder, in a language's order, with no name shown twice.
pub spec fn Tree.is_listed_as(self, folder: Size, language: Language, items: [Item]) -> Bool {
  (every item: Item { items.has(item) == @has(Filing { folder, item }) })
    and every j in 0..items.size {
      every i in 0..j { items[i].key(language).less(items[j].key(language)) }
    }
}

// Whether a folder is `top`, or is somewhere inside it.
pub spec fn Tree.is_within(self, folder: Size, top: Size) -> Bool {
  decreases @depth(folder)

  folder == top
    or (@filing_of(folder) is some(own)
      and @depth(own.folder) < @depth(folder)
      and @is_within(own.folder, top))
}

// A folder's path, spelled as the volume spells it. The root's is empty.
pub spec fn Tree.folder_path(self, language: Language, folder: Size) -> [u8] {
  decreases @depth(folder)

  own = @filing_of(folder) else return []
  if folder == root or @depth(own.folder) >= @depth(folder) { return [] }
  @folder_path(language, own.folder) + "/" + own.item.name(language)
}

pub spec fn Tree.path_of(self, language: Language, filing: Filing) -> [u8] {
  if filing == root_filing() {
    "/"
  } else {
    @folder_path(language, filing.folder) + "/" + filing.item.name(language)
  }
}

// Whether this is the path of the thing that has this serial.
pub spec fn Tree.is_path_of(self, language: Language, serial: Serial, path: [u8]) -> Bool {
  any filing: Filing {
    @has(filing) and filing.item.serial == serial and @path_of(language, filing) == path
  }
}

// Whether two paths are one thing's, or are one folder's with the same new names after each.
pub spec fn Tree.translates(self, language: Language, path: [u8], other: [u8]) -> Bool {
  opaque
  (any filing: Filing {
    @has(filing)
      and @path_of(language, filing) == path
      and @path_of(language.other(), filing) == other
  })
    or any folder: Size {
      any names: Str {
        @are_new_in(folder, names)
          and @folder_path(language, folder) + names == path
          and @folder_path(language.other(), folder) + names == other
      }
    }
}

// Whether each of these names, which have a slash before them, is allowed, and neither view shows
// the first in this folder.
pub spec fn Tree.are_new_in(self, folder: Size, names: [u8]) -> Bool {
  @filing_of(folder) is not none
    and is_well_formed(names)
    and has_allowed_names(names)
    and not @shows(folder, :english, first_name(names))
    and not @shows(folder, :french, first_name(names))
}

pub spec fn Tree.shows(self, folder: Size, language: Language, name: [u8]) -> Bool {
  any filing: Filing { @has(filing) and filing.goes_by(folder, language, name) }
}

// Whether this is what's at a path, however its names are spelled.
pub spec fn Tree.finds(self, language: Language, path: [u8], filing: Filing) -> Bool {
  if path == "/" {
    filing == root_filing()
  } else {
    is_well_formed(path) and @leads_to(language, path, filing)
  }
}

pub spec fn Tree.finds_only(self, language: Language, path: [u8], found: Filing) -> Bool {
  @finds(language, path, found)
    and every other: Filing { not @finds(language, path, other) or other == found }
}

pub spec fn Tree.finds_nothing(self, language: Language, path: [u8]) -> Bool {
  every filing: Filing { not @finds(language, path, filing) }
}

// Whether there's something at a path that can be changed, as the root can't.
pub spec fn Tree.finds_subject(self, language: Language, path: [u8]) -> Bool {
  path != "/" and not @finds_nothing(language, path)
}

pub spec fn Tree.finds_folder(self, language: Language, path: [u8], folder: Size) -> Bool {
  @filing_of(folder) is some(own) and @finds(language, path, own)
}

// Whether something new at this path would be in this folder.
pub spec fn Tree.finds_parent(self, language: Language, path: [u8], folder: Size) -> Bool {
  is_well_formed(path)
    and path.find_last('/') is some(slash)
    and @leads_to_folder(language, path[..slash], folder)
}

pub spec fn first_name(path: [u8]) -> [u8] {
  if path.is_empty() { [] } else { path[1..][..path[1..].find('/') else path.size - 1] }
}

pub spec fn last_name(path: [u8]) -> [u8] {
  if path.find_last('/') is some(slash) { path[slash + 1..] } else { path }
}

// Like `finds`, except that the root's path is empty.
pub spec fn Tree.leads_to(self, language: Language, path: [u8], filing: Filing) -> Bool {
  opaque

  decreases path.size

  if path.is_empty() { return filing == root_filing() }
  slash = path.find_last('/') else return false
  @has(filing)
    and filing.goes_by(filing.folder, language, path[slash + 1..])
    and @filing_of(filing.folder) is some(above)
    and @leads_to(language, path[..slash], above)
}

pub spec fn Tree.leads_to_folder(self, language: Language, path: [u8], folder: Size) -> Bool {
  @filing_of(folder) is some(own) and @leads_to(language, path, own)
}

// Whether a path leads to a filing as far as `end`, and no further.
pub spec fn Tree.stops_at(self, language: Language, path: [u8], end: Int, filing: Filing) -> Bool {
  0 <= end <= path.size
    and @leads_to(language, path[..end], filing)
    and if end < path.size {
      path[end] == '/'
        and if filing.item.node is :folder(folder) {
          not @shows(folder, language, first_name(path[end..]))
        }
    }
}

pub spec fn has_allowed_names(path: [u8]) -> Bool {
  opaque
  not path.is_empty() and every name in path[1..].parts('/') { spelling.is_allowed(name) }
}

pub spec fn is_path(path: [u8]) -> Bool { path == "/" or is_well_formed(path) }

// Whether a path has one or more names, each with one slash before it.
pub spec fn is_well_formed(path: [u8]) -> Bool {
  opaque
  path.size >= 2
    and path[0] == '/'
    and path[path.size - 1] != '/'
    and every i in 0..path.size - 1 { path[i] != '/' or path[i + 1] != '/' }
}
