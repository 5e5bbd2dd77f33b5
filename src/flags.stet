// Flags the folders that are under two things of one kind, such as two provinces.
part proofs/flags

import ./catalog { Catalog, Folder }
import ./names { Id, Kind }
import ./nesting { chains_join, ways_part }

// Two labels are of one kind, and neither is the other or lies within it.
spec fn clash(shelf: Catalog, first: Id, second: Id) -> Bool {
  shelf.kind_of(first) is some(kind)
    and shelf.kind_of(second) == kind
    and not shelf.nesting.is_in(first, second)
    and not shelf.nesting.is_in(second, first)
}

spec fn has_clash(shelf: Catalog, path: [Id], label: Id) -> Bool {
  shelf.nesting.is_under(path, label) and any other: Id {
    shelf.nesting.is_under(path, other) and clash(shelf, label, other)
  }
}

// Returns the labels over the folder that clash with another one there.
pub fn clashing_labels(shelf: Catalog, folder: Folder) -> Set<Id> {
  claim every label: Id { result.has(label) == has_clash(shelf, folder.labels, label) }

  over = shelf.labels_over(folder)
  if not repeats_a_kind(shelf, over) { return Set() }

  prove every label: Id {
    has_clash(shelf, folder.labels, label) == is_parted_over(shelf, folder.labels, label)
  } by {
    clashing_is_parted(shelf, folder.labels, label)
  }

  // Trying every pair would be slow on a long chain. The ways up to two labels that clash have to
  // part somewhere, either between the path's names or between one label's outer labels.
  var found = Set.of(parted(shelf, folder.labels))
  for label in over {
    invariant every each in found { has_clash(shelf, folder.labels, each) }
    invariant every each: Id {
      if is_parted(shelf, folder.labels, each) { found.has(each) }
    }

    invariant every done in over {
      every each: Id {
        if not _rest.has(done) and is_parted(shelf, shelf.nesting.directly_around(done), each) {
          found.has(each)
        }
      }
    }

    found.extend(parted(shelf, shelf.nesting.directly_around(label)))
  }

  prove every label: Id {
    if is_parted_over(shelf, folder.labels, label) { found.has(label) }
  }

  found
}

fn repeats_a_kind(shelf: Catalog, labels: Set<Id>) -> Bool {
  claim if not result {
    every first in labels {
      every second in labels {
        first == second
          or shelf.kind_of(first) is none
          or shelf.kind_of(first) != shelf.kind_of(second)
      }
    }
  }

  var seen = Set<Kind>()
  for label in labels {
    invariant every done in labels {
      if not _rest.has(done) and shelf.kind_of(done) is some(kind) { seen.has(kind) }
    }

    invariant every first in labels {
      every second in labels {
        _rest.has(first)
          or _rest.has(second)
          or first == second
          or shelf.kind_of(first) is none
          or shelf.kind_of(first) != shelf.kind_of(second)
      }
    }

    if shelf.kind_of(label) is some(kind) and not seen.add(kind) { return true }
  }

  false
}

// Returns both of each two labels of one kind where one of `fork` leads to just the first, and
// another to just the second. Neither is within the other, or the way to it would lead to both.
fn parted(shelf: Catalog, fork: [Id]) -> List<Id> {
  claim every label: Id { result.has(label) == is_parted(shelf, fork, label) }

  if fork.size < 2 { return [] }
  ways = fork.map(label => shelf.nesting.around([label]))
  prove are_ways(shelf, fork, ways)
  var found = List<Id>()
  for at, way in ways {
    invariant every each: Id {
      found.has(each)
        == any done in ways[..at] { done.has(each) and has_rival(shelf, ways, done, each) }
    }

    spec before = found
    for label in way {
      invariant every each: Id {
        found.has(each)
          == (before.has(each)
            or (way.has(each) and not _rest.has(each) and has_rival(shelf, ways, way, each)))
      }

      if is_rivalled(shelf, ways, way, label) { found.push(label) }
    }
  }

  prove every label: Id { found.has(label) == is_parted(shelf, fork, label) } by {
    rivals_part(shelf, fork, ways, label)
  }

  found
}

// A way that misses the label has another of its kind, which the label's own way misses.
fn is_rivalled(shelf: Catalog, ways: [Set<Id>], way: Set<Id>, label: Id) -> Bool {
  claim result == has_rival(shelf, ways, way, label)

  shelf.kind_of(label) is some(kind) and ways.any(other_way => {
    not other_way.has(label)
      and other_way.any(other => not way.has(other) and shelf.kind_of(other) == kind)
  })
}

// Returns a remark such as "! tỉnh: Hà Nội + Huế", or none if the folder isn't flagged.
pub fn flag(shelf: Catalog, folder: Folder) -> Text? {
  claim (result is not none) == any first: Id {
    any second: Id {
      shelf.is_under(folder, first)
        and shelf.is_under(folder, second)
        and clash(shelf, first, second)
    }
  }

  clashing = clashing_labels(shelf, folder)
  if clashing.is_empty() { return none }
  prove has_clash(shelf, folder.labels, clashing.keys()[0])
  listed = Set.of(folder.labels.flat_map(name => {
    over = shelf.nesting.around([name]).keys().filter(label => clashing.has(label))
    over.filter(label => label == name) + shelf.sorted(over.filter(label => label != name))
  }))

  parts = listed.keys().group_by(label => shelf.kind_of(label)).map((kind, labels) => {
    name = kind?.text else panic("a label that clashes has a kind")
    "{name}: {shelf.spelled(labels).join(" + ")}"
  })

  "! {parts.join("; ")}"
}
