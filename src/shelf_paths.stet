// Paths below the shelf, as text with slashes between the names. The top folder's is "".

// Returns the folder that holds the path, and its last name.
pub fn split_path(path: Str) -> (Str, Str) {
  claim not result.1.has('/')
  claim path.starts_with("/") or join_path(result.0, result.1) == path

  (before, after) = path.cut_last('/')
  if after is some(name) { (before, name) } else { ("", path) }
}

pub fn names_in(path: Str) -> List<Str> {
  claim result.join("/") == path
  claim every name in result { not name.has('/') }
  claim result.is_empty() == path.is_empty()

  if path.is_empty() { [] } else { path.split('/').list() }
}

pub fn join_path(folder: Str, name: Str) -> Text {
  if folder.is_empty() { name } else { "{folder}/{name}" }
}
