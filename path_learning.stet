// Keeps the known paths in step with the folders.
//
// Moving or renaming a folder changes the path of each folder in it. Those paths are all forgotten
// at once, but are learned again only as fast as changes earn credit for the work. So however often
// a large tree is moved, the average change costs little.
part of folders

// Reading through a folder's entries costs one credit for each.
const credit_per_change = 64
const credit_per_path = 32

// `unexplored` has the folders whose subfolders' paths are still to be learned, since a folder's
// path is only known if its parent's is. That work waits while `credit` is in debt.
data Backlog { unexplored: Set<Size> = Set(), credit: Int = credit_per_change }

// Learns a folder's path, or if there's no credit, leaves that for later.
fn Folders.learn_path(edit self, folder: Size, parent: Size, fields: Fields) {
  claim if (old self).is_valid()
      and (old self).tree().filing_of(folder) == Filing { folder: parent, item: fields.item() } {
    @is_valid()
  }

  if @backlog.credit < 0 {
    @backlog.unexplored.add(parent)
  } else if learn(edit @known, folder, parent, fields, proof_only(@tree()))
      and @subfolder_counts[folder] > 0 {
    @backlog.unexplored.add(folder)
  }
}

inline fn learn(
  edit known: KnownPaths,
  folder: Size,
  parent: Size,
  fields: Fields,
  tree: ProofOnly<Tree>,
) -> Bool {
  claim if are_fresh(old known, tree, [])
      and tree.filing_of(folder) == Filing { folder: parent, item: fields.item() } {
    are_fresh(known, tree, [])
  }

  known.learn(folder, parent, fields.shown_names())
}

// Forgets the path of a folder, and of each folder in it.
fn Folders.forget_paths(edit self, top: Size) {
  spec was_valid = (old self).is_a_tree() and are_fresh(old @known, (old self).tree(), [top])

  claim if was_valid { @is_valid() }

  var pending: List<Size> = [top]
  while pending.pop() is some(folder) {
    invariant if was_valid { are_fresh(@known, @tree(), pending) }

    spec known = @known
    spec rest = pending
    if @known.forget(folder) { @push_subfolders(edit pending, folder) }
    proof if was_valid {
      forgetting_leaves_the_subfolders(known, @known, @tree(), folder, rest, pending)
    }
  }
}

inline fn Folders.push_subfolders(edit self, edit pending: List<Size>, parent: Size) {
  claim every folder in old pending { pending.has(folder) }
  claim every folder: Size {
    if (old self).is_a_tree() and is_in(@tree().filing_of(folder), parent) { pending.has(folder) }
  }

  places = @read_subfolders(parent)
  for place in places { pending.push(folder_number(@record(place))) }
}

// Earns the credit for one change, and spends what it can on paths that are still to be learned.
inline fn Folders.catch_up(edit self) {
  claim if (old self).is_valid() { @is_valid() }

  @backlog.credit += credit_per_change
  while not @backlog.unexplored.is_empty() and @backlog.credit > 0 { @explore_next() }
}

fn Folders.explore_next(edit self) {
  claim if (old self).is_valid() { @is_valid() }

  parent = @backlog.unexplored.key_at(@backlog.unexplored.size - 1)
  @backlog.unexplored.swap_remove(parent)
  if @known.path(:english, parent) is none { return }
  for place in @read_subfolders(parent) {
    invariant if (old self).is_valid() { @is_valid() }

    record = @groups[parent / group_size].record(place.offset)
    proof if @is_a_tree() { a_folder_is_in_its_group(@tree(), parent) }
    prove if @is_a_tree() {
      record.is_whole()
        and record.item() == @filing(place).item
        and @tree().is_well_filed(@filing(place))
    }

    folder = folder_number(record)
    if not learn(edit @known, folder, parent, record.fields(), proof_only(@tree())) { continue }
    @backlog.credit -= credit_per_path
    if @subfolder_counts[folder] > 0 { @backlog.unexplored.add(folder) }
  }
}

// Returns the places of a folder's subfolders, and pays for reading through it.
fn Folders.read_subfolders(edit self, folder: Size) -> List<Place> {
  claim every place in result {
    not @is_a_tree() or (place.folder == folder and @has_at(place))
  }

  claim every inner: Size {
    if @is_a_tree() and is_in(@tree().filing_of(inner), folder) {
      any place in result { @filing(place).item.node == :folder(inner) }
    }
  }

  // A count of 0 can be trusted, since each change keeps the counts exact.
  prove if @is_a_tree() and folder < @subfolder_counts.size {
    @subfolder_counts[folder] == @own_filings.count(filing => is_in(filing, folder))
  }

  if @subfolder_counts[folder] == 0 { return [] }
  var places = List<Place>()
  @backlog.credit -= @size(folder)
  offsets = @offsets(folder, :english)
  spec listing = offsets.remaining()
  spec var done = 0
  for offset in offsets {
    invariant 0 <= done <= listing.size and _rest.remaining() == listing[done..]
    invariant every place in places {
      not @is_a_tree() or (place.folder == folder and @has_at(place))
    }

    invariant every i in 0..done {
      if @is_a_tree() and @filing(Place { folder, offset: listing[i] }).item.node is :folder(_) {
        places.has(Place { folder, offset: listing[i] })
      }
    }

    place = Place { folder, offset }
    if @record(place).kind() == :folder { places.push(place) }
    spec done += 1
  }

  prove every inner: Size {
    if @is_a_tree() and @tree().filing_of(inner) is some(own) {
      @tree().has(own) and own.item.node == :folder(inner)
    }
  }

  places
}

fn folder_number(record: Record) -> Size {
  claim if record.is_whole() { record.item().node == :folder(result) }

  :folder(number) = record.node() else panic("this is a folder's record")
  number
}
