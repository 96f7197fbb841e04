// The shortcut that `translate` tries first, and its reasons for refusing a path.
part of bilingual

// Translates the exact path of something that exists, if its folder's paths are kept.
inline fn Volume.translate_kept_path(self, language: Language, path: Str) -> Text? {
  (parent, name) = try cut_name(path)
  :found(place) =
    @folders.find_by_path(language, parent, name, is_translating: true) else return none
  above = try @folders.known.path(language.other(), place.folder)
  if not scanning.is_same_name(name, @record(place).name_bytes(language)) { return none }

  proof if @is_valid() {
    a_kept_path_starts_a_path(self, language, place)
    a_kept_path_starts_a_path(self, language.other(), place)
    tree.paths_are_not_shared(@tree(), language, path)
    tree.a_filings_path_is_not_new(@tree(), language, @folders.filing(place))
  }

  path_form.join(above, @record(place).name(language.other()))
}

// Refuses a path that couldn't be created, or wouldn't come back the same from its translation.
// It leads along `trail` to `node`, with `new_names` left over.
inline fn Volume.check_translatable(
  self,
  language: Language,
  path: Str,
  trail: [Place],
  node: Node,
  new_names: Str,
) fails Problem {
  has_new_names = not new_names.is_empty()
  if has_new_names and not can_go_in(node, new_names) { fail :missing(path) }

  spelled = @path_along(trail, language, new_names)
  if spelled != path { fail :spelled_differently(spelled) }

  // A name that the other view already shows here would come back as that entry's, and creating it
  // would clash.
  if has_new_names and @shows_first_name(node, language.other(), new_names) { fail :missing(path) }
}

inline fn can_go_in(node: Node, new_names: Str) -> Bool {
  node is :folder(_) and path_form.are_names(new_names)
}

inline fn Volume.shows_first_name(self, node: Node, language: Language, names: Str) -> Bool {
  node is :folder(folder) and @folders.find(folder, language, names[1..].cut('/').0) is not none
}
