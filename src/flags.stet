// Flags the paths that name two things of one kind, such as two provinces.
import ./catalog { Catalog, Folder }
import ./names { Id }

// Returns the labels on the folder's path that share their kind with another one there.
pub fn clashing_labels(shelf: Catalog, folder: Folder) -> List<Id> {
  claim every label: Id {
    result.has(label)
      == (folder.labels.has(label) and any other in folder.labels {
        other != label and shelf.kind_of(label) is some(kind) and shelf.kind_of(other) == kind
      })
  }

  folder.labels.filter(label => {
    shelf.kind_of(label) is some(kind)
      and folder.labels.any(other => other != label and shelf.kind_of(other) == kind)
  })
}

// Returns a remark such as "! tỉnh: Hà Nội + Huế", or none if the folder isn't flagged.
pub fn flag(shelf: Catalog, folder: Folder) -> Text? {
  claim (result is not none) == any first in folder.labels {
    any second in folder.labels {
      first != second and shelf.kind_of(first) is some(kind) and shelf.kind_of(second) == kind
    }
  }

  clashing = Set.of(clashing_labels(shelf, folder)).keys()
  if clashing.is_empty() { return none }
  parts = clashing.group_by(label => shelf.kind_of(label)).map((kind, labels) => {
    name = kind?.text else panic("a label that clashes has a kind")
    "{name}: {shelf.spelled(labels).join(" + ")}"
  })

  "! {parts.join("; ")}"
}
