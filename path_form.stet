// Checks, cuts up and joins paths and names as text, without looking at a volume.
import ./problem { Problem }
import ./scanning
import ./spelling { Name, is_allowed }
import ./tree { is_path }

// Returns what's before a path's last slash, and the name after it. If the first turns out to be a
// known path, then the whole is well formed.
pub inline fn cut_name(path: Str) -> (Str, Str)? {
  claim if result is some((parent, name)) {
    path == parent + "/" + name and not name.is_empty() and not name.has('/')
  }

  scanning.prefetch(path)
  slash = try scanning.last_slash(path)
  if slash == path.size - 1 { none } else { (path[..slash], path[slash + 1..]) }
}

// Returns the path of something in a folder.
pub inline fn join(folder_path: Str, name: Str) -> Text {
  claim result == folder_path + "/" + name

  var path = ""
  path.reserve(folder_path.size + 1 + name.size)
  path.add(folder_path)
  path.push('/')
  path.add(name)
  path
}

// A path has one form, since a translation couldn't bring back a doubled or a trailing slash.
pub fn check_path(path: Str) fails Problem {
  claim fails == not is_path(path)

  if path == "/" { return }
  if not path.starts_with("/") or path.ends_with("/") or scanning.has_double_slash(path) {
    fail :bad_path(path)
  }
}

pub fn names_in(path: Str) -> List<Name> fails Problem {
  check_path(path)
  if path == "/" { [] } else { path[1..].split('/').list().map(text => check_name(text)) }
}

// Returns the names in the translation of a path of `count` names, if one was given.
pub fn names_in_translation(translation: Str?, count: Size) -> List<Name>? fails Problem {
  given = try translation
  names = names_in(given)
  if names.size != count { fail :wrong_translation(given) }
  names
}

// Whether each name of a path that's well formed is allowed.
pub fn are_names(path: Str) -> Bool {
  claim result == tree.has_allowed_names(path)

  path[1..].split('/').all(text => Name.of(text) is not none)
}

pub fn join_names(names: [Name]) -> Text { names.map(name => "/{name.text}").join("") }

pub fn check_name(text: Str) -> Name fails Problem {
  claim if is_allowed(text) { succeeds and result.text == text } else { fails :bad_name(_) }

  Name.of(text) else fail :bad_name(text)
}

pub spec fn is_allowed_if_given(name: Str?) -> Bool {
  if name is some(text) { is_allowed(text) }
}

pub fn check_translation(translation: Str?) -> Name? fails Problem { check_name(try translation) }
