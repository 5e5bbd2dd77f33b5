// Flags the folders that are under two things of one kind, such as two provinces.
import ./catalog { Catalog, Folder }
import ./names { Id, Kind }

// Two labels are of one kind, and neither is the other or lies within it.
spec fn clash(shelf: Catalog, first: Id, second: Id) -> Bool {
  shelf.kind_of(first) is some(kind)
    and shelf.kind_of(second) == kind
    and not shelf.nesting.is_in(first, second)
    and not shelf.nesting.is_in(second, first)
}

// Returns the labels over the folder that clash with another one there.
pub fn clashing_labels(shelf: Catalog, folder: Folder) -> Set<Id> {
  claim every label: Id {
    result.has(label)
      == (shelf.is_under(folder, label)
        and any other: Id { shelf.is_under(folder, other) and clash(shelf, label, other) })
  }

  over = shelf.labels_over(folder)
  if not repeats_a_kind(shelf, over) { return Set() }

  // Trying every pair would be slow on a long chain. The ways up to two labels that clash have to
  // part somewhere, either between the path's names or between one label's outer labels.
  var found = Set.of(parted(shelf, folder.labels))
  for label in over {
    found.extend(parted(shelf, shelf.nesting.directly_around(label)))
  }

  found
}

fn repeats_a_kind(shelf: Catalog, labels: Set<Id>) -> Bool {
  var seen = Set<Kind>()
  for label in labels {
    if shelf.kind_of(label) is some(kind) and not seen.add(kind) { return true }
  }

  false
}

// Returns both of each two labels of one kind where one of `fork` leads to just the first, and
// another to just the second. Neither is within the other, or the way to it would lead to both.
fn parted(shelf: Catalog, fork: [Id]) -> List<Id> {
  if fork.size < 2 { return [] }
  ways = fork.map(label => shelf.nesting.around([label]))
  ways.flat_map(way => way.keys().filter(label => {
    shelf.kind_of(label) is some(kind) and ways.any(other_way => {
      not other_way.has(label)
        and other_way.any(other => not way.has(other) and shelf.kind_of(other) == kind)
    })
  }))
}

// Returns a remark such as "! tỉnh: Hà Nội + Huế", or none if the folder isn't flagged.
pub fn flag(shelf: Catalog, folder: Folder) -> Text? {
  claim (result is not none) == any first: Id {
    any second: Id {
      shelf.is_under(folder, first)
        and shelf.is_under(folder, second)
        and clash(shelf, first, second)
    }
  }

  clashing = clashing_labels(shelf, folder)
  if clashing.is_empty() { return none }
  listed = Set.of(folder.labels.flat_map(name => {
    over = shelf.nesting.around([name]).keys().filter(label => clashing.has(label))
    over.filter(label => label == name) + shelf.sorted(over.filter(label => label != name))
  }))

  parts = listed.keys().group_by(label => shelf.kind_of(label)).map((kind, labels) => {
    name = kind?.text else panic("a label that clashes has a kind")
    "{name}: {shelf.spelled(labels).join(" + ")}"
  })

  "! {parts.join("; ")}"
}
