// The report of what still needs translating.
import ./folders { Folders, Place }
import ./language { Language }
import ./record { root }

// A folder or an untranslated file that the report has yet to reach, and the size of its folder's
// path.
type Pending { place: Place, parent_path_size: Size }

// Returns the path of everything that has no name in `missing`, as `Volume.untranslated` describes.
pub fn untranslated(folders: Folders, missing: Language) -> List<Text> {
  language = missing.other()
  var paths = List<Text>(), path = ""

  // This is a list, and not a recursion, because folders can nest deeper than the stack can.
  var pending = List<Pending>()
  push_entries(folders, edit pending, missing, root, 0)
  while pending.pop() is some(next) {
    found = folders.record(next.place)
    path.truncate(next.parent_path_size)
    path.add("/{found.name(language)}")
    if not found.has_name(missing) { paths.push(path) }

    if found.node() is :folder(number) {
      push_entries(folders, edit pending, missing, number, path.size)
    }
  }

  paths
}

// Pushes a folder's subfolders and untranslated files, so that they're popped in alphabetical
// order.
fn push_entries(
  folders: Folders,
  edit pending: List<Pending>,
  missing: Language,
  folder: Size,
  path_size: Size,
) {
  first = pending.size
  for offset in folders.offsets(folder, missing.other()) {
    place = Place { folder, offset }
    found = folders.record(place)
    if (found.kind() == :folder) | (not found.has_name(missing)) {
      pending.push(Pending { place, parent_path_size: path_size })
      if found.node() is :folder(number) { folders.prefetch_tables(number) }
    }
  }

  pending[first..].reverse()
}
