// Finds what a path leads to, and the path that leads to something. Both try the kept paths first,
// and otherwise go a name at a time.
part of bilingual

simd fn Volume.place_of(self, language: Language, path: Str) -> Place fails Problem {
  claim never fails :clash(_, _)
  claim if @is_valid() { fails == @tree().finds_nothing(language, path) }
  claim if @is_valid() and succeeds { @is_only_answer(language, path, result) }

  place = @locate(language, path) else fail :missing(path)
  proof if @is_valid() {
    tree.a_path_finds_one_filing(@tree(), language, path, @folders.filing(place))
  }

  place
}

fn Volume.changeable_place(self, language: Language, path: Str) -> Place fails Problem {
  claim never fails :clash(_, _)
  claim if @is_valid() { succeeds == @tree().finds_subject(language, path) }
  claim if @is_valid() and succeeds { @is_only_answer(language, path, result) }

  if path == "/" { fail :is_root }
  @place_of(language, path)
}

simd fn Volume.folder_at(self, language: Language, path: Str) -> Size fails Problem {
  claim never fails :clash(_, _)
  claim every folder: Size {
    if @is_valid() {
      @tree().finds_folder(language, path, folder) == (succeeds and result == folder)
    }
  }

  if not path.is_empty() and @folders.known.find(language, path) is some(folder) {
    proof if @is_valid() {
      a_kept_path_leads_to_its_folder(self, language, path, folder)
      tree.a_path_leads_to_one_folder(@tree(), language, path, folder)
    }

    return folder
  }

  place = @place_of(language, path)
  :folder(number) = @record(place).node() else fail :not_a_folder(path)
  number
}

// Returns the folder that something new at this path would be in, and its name there.
simd fn Volume.parent_and_name(self, language: Language, path: Str) -> (Size, Name) fails Problem {
  from path
  claim never fails :clash(_, _)
  claim if succeeds {
    result.1.text == last_name(path) and is_allowed(last_name(path))
  }

  claim if @is_valid() and succeeds { @tree().finds_parent(language, path, result.0) }
  claim every parent: Size {
    if @is_valid()
        and @tree().finds_parent(language, path, parent)
        and is_allowed(last_name(path)) {
      succeeds and result.0 == parent
    }
  }

  if cut_name(path) is some((parent, name))
      and @folders.known.find(language, parent) is some(folder) {
    proof if @is_valid() {
      a_kept_path_leads_to_its_folder(self, language, parent, folder)
      tree.a_path_leads_to_one_folder(@tree(), language, parent, folder)
    }

    return (folder, check_name(name))
  }

  check_path(path)
  (parent, some(last)) = path.cut_last('/') else panic("a path has a slash")
  name = check_name(last)
  above = if parent.is_empty() { "/" } else { parent }
  prove every folder: Size {
    @tree().finds_folder(language, above, folder)
      == @tree().leads_to_folder(language, parent, folder)
  }

  (@folder_at(language, above), name)
}

// Follows these names for as long as they exist, and returns the last folder and its depth. Each
// folder has to go by the matching one of `others` in the other language.
fn Volume.deepest_folder(
  self,
  language: Language,
  names: [Name],
  others: List<Name>?,
) -> (Size, Size) fails Problem {
  claim if @is_valid() and succeeds { @tree().filing_of(result.0) is not none }

  var folder = root, depth = 0
  while depth < names.size and @folders.find(folder, language, names[depth].text) is some(place) {
    invariant if @is_valid() { @tree().filing_of(folder) is not none }

    prove if @is_valid() {
      @tree().is_valid() and @tree().is_well_filed(@folders.filing(place))
    }

    found = @record(place)
    :folder(number) = found.node() else fail :not_a_folder(path_form.join_names(names[..depth + 1]))
    if others is some(given)
        and spelling.compare(given[depth].text, found.name(language.other())) != 0 {
      fail :wrong_translation(path_form.join_names(given))
    }

    folder = number
    depth += 1
  }

  (folder, depth)
}

inline fn Volume.locate(self, language: Language, path: Str) -> Place? fails Problem {
  claim never fails :clash(_, _)
  claim if fails { fails :bad_path(_) }
  claim if @is_valid() { fails == not is_path(path) }
  claim if @is_valid() and succeeds { @is_answer(language, path, result) }

  if cut_name(path) is some((parent, name)) {
    shortcut = @folders.find_by_path(language, parent, name)
    proof if @is_valid() {
      a_shortcut_settles_a_path(self, language, parent, name, shortcut)
    }

    match shortcut {
      :found(place) => return place
      :absent => return none
      :unknown_path => {}
    }
  }

  @locate_from_above(language, path)
}

// Follows a path from the end of its longest known part. If that would take more than two steps, it
// first looks for another spelling of the path's folder.
simd fn Volume.locate_from_above(self, language: Language, path: Str) -> Place? fails Problem {
  claim fails == not is_path(path)
  claim if @is_valid() and succeeds { @is_answer(language, path, result) }

  check_path(path)
  if path == "/" { return root_place }

  var end = min(path.size, known_paths.max_path_size), steps = 0
  loop {
    steps += 1
    if steps == 3 {
      match @locate_loosely(language, path) {
        :found(place) => return place
        :absent => return none
        :unknown_path => {}
      }
    }

    end = scanning.last_slash(path.bytes[..end]) else panic("a path starts with a slash")
    folder = @folders.known.find(language, path[..end]) else continue
    proof if @is_valid() {
      a_kept_path_leads_to_its_folder(self, language, path[..end], folder)
    }

    return @descend(folder, language, path, end)
  }
}

inline fn Volume.locate_loosely(self, language: Language, path: Str) -> Shortcut {
  claim if @is_valid() { @is_settled_by(language, path, result) }

  (parent, name) = cut_name(path) else return :unknown_path
  shortcut = @folders.find_by_loose_path(language, parent, name)
  proof if @is_valid() {
    a_shortcut_settles_a_path(self, language, parent, name, shortcut)
  }

  shortcut
}

// Follows the rest of a path, whose first `known` bytes lead to a folder.
simd fn Volume.descend(self, folder: Size, language: Language, path: Str, known: Size) -> Place? {
  spec is_ready = @is_valid() and @tree().leads_to_folder(language, path[..known], folder)

  proved require known < path.size and path[known] == '/' and is_well_formed(path)
  claim if is_ready { @is_answer(language, path, result) }

  var node = Node.folder(folder), start = known
  spec var reached = @tree().filing_of(folder) else root_filing()
  loop {
    invariant if is_ready { @has_reached(language, path[..start], reached, node) }

    (place, end) = try @step(node, language, path, start, proof_only(reached))
    if end == path.size { return place }
    (node, start) = (@record(place).node(), end)
    spec reached = @folders.filing(place)
  }
}

// Looks in `node` for the name after the slash at `start`, and also returns where that name ends.
inline fn Volume.step(
  self,
  node: Node,
  language: Language,
  path: Str,
  start: Size,
  reached: ProofOnly<Filing>,
) -> (Place, Size)? {
  spec is_ready = @is_valid() and @has_reached(language, path[..start], reached, node)

  proved require start < path.size and path[start] == '/'
  claim if result is some((_, end)) {
    start < end <= path.size and (end == path.size or path[end] == '/')
  }

  claim if is_ready and result is some((place, end)) {
    @folders.has_at(place)
      and node == :folder(place.folder)
      and @has_reached(
        language,
        path[..end],
        @folders.filing(place),
        @folders.filing(place).item.node,
      )
  }

  claim if is_ready and result is none {
    @tree().stops_at(language, path, start, reached)
      and every filing: Filing { not @tree().leads_to(language, path, filing) }
  }

  proof if is_ready and node is not :folder(_) {
    tree.a_dead_end_is_final(@tree(), language, path, start, reached)
  }

  :folder(folder) = node else return none
  end = start + 1 + path[start + 1..].find_or_end('/')
  name = path[start + 1..end]
  found = @folders.find(folder, language, name)
  proof if is_ready {
    tree.the_last_name_decides(@tree(), language, path[..start], name, folder)
    if found is none and end < path.size {
      tree.a_dead_end_is_final(@tree(), language, path, end, none)
    }
  }

  (try found, end)
}

// Follows a path as far as it leads. Returns the trail so far, what's at the end of it, and the
// rest of the path, which has a slash before each name.
simd fn Volume.walk(self, language: Language, path: Str) -> (List<Place>, Node, Str) fails Problem {
  from path
  claim fails == not is_path(path)
  claim if @is_valid() and succeeds { @is_walk(language, path, result.0, result.1, result.2) }

  check_path(path)
  var places = List<Place>(), node = Node.folder(root), start = 0
  if path == "/" { return (places, node, "") }
  while start < path.size {
    invariant if @is_valid() {
      @is_trail(places) and @has_reached(language, path[..start], @end_of(places), node)
    }

    (place, end) = @step(node, language, path, start, proof_only(@end_of(places))) else break
    places.push(place)
    (node, start) = (@record(place).node(), end)
  }

  (places, node, path[start..])
}

// Returns the place of each entry that a path names, from the top down.
fn Volume.trail(self, language: Language, path: Str) -> List<Place> fails Problem {
  claim if @is_valid() { fails == @tree().finds_nothing(language, path) }
  claim if @is_valid() and succeeds {
    @is_trail(result)
      and @tree().finds(language, path, @end_of(result))
      and @tree().has(@end_of(result))
  }

  (places, _, rest) = @walk(language, path)
  if not rest.is_empty() { fail :missing(path) }
  places
}

// Whether the folder at a path, which is `folder`, is `top` or is somewhere inside it.
fn Volume.is_within(self, language: Language, path: Str, top: Size, folder: ProofOnly<Size>) -> Bool
    fails Problem {
  claim if @is_valid() and @tree().finds_folder(language, path, folder) and top > root {
    succeeds and result == @tree().is_within(folder, top)
  }

  trail = @trail(language, path)
  proof if @is_valid() {
    tree.a_path_finds_one_filing(@tree(), language, path, @end_of(trail))
  }

  proof if @is_valid() and @tree().finds_folder(language, path, folder) and top > root {
    a_trail_has_each_folder_above(self, trail, folder, top)
  }

  for place in trail {
    if @record(place).node() == :folder(top) { return true }
  }

  false
}

// Returns the path of the entry at a place.
fn Volume.path_to(self, place: Place, language: Language) -> Text {
  spec is_ready = @is_valid() and @folders.has_at(place) and @tree().has(@folders.filing(place))

  claim if is_ready { result == @tree().path_of(language, @folders.filing(place)) }

  if @folders.known.path(language, place.folder) is some(above) {
    proof if @is_valid() { a_kept_path_starts_a_path(self, language, place) }
    return path_form.join(above, @record(place).name(language))
  }

  var trail = List<Place>(), step = place
  while step.folder != root_place.folder {
    invariant if is_ready { @is_climb(trail + [step]) and (trail + [step])[0] == place }

    prove if is_ready {
      @tree().is_valid() and @tree().is_well_filed(@folders.filing(step))
    }

    trail.push(step)
    step = @folders.place_of(step.folder)
  }

  spec climb = trail + [step]
  trail.reverse()
  proof if is_ready { a_climb_is_a_trail_backward(self, climb, trail) }
  @path_along(trail, language)
}

// Returns the path that a trail has in a language, followed by `rest`.
fn Volume.path_along(self, trail: [Place], language: Language, rest: Str = "") -> Text {
  claim if @is_valid() and @is_trail(trail) {
    if trail.is_empty() and not rest.is_empty() {
      result == rest
    } else {
      result == @tree().path_of(language, @end_of(trail)) + rest
    }
  }

  if trail.is_empty() and rest.is_empty() { return "/" }
  var path = ""
  for done, place in trail {
    invariant if @is_valid() and @is_trail(trail) {
      if done == 0 {
        path.is_empty()
      } else {
        path == @tree().path_of(language, @folders.filing(trail[done - 1]))
      }
    }

    proof if @is_valid() and @is_trail(trail) {
      a_trail_follows_the_tree(self, trail, done, language)
    }

    path.push('/')
    path.add(@record(place).name(language))
  }

  path.add(rest)
  path
}
