// Why looking only where ways part finds just the labels that clash.
part of flags

// Two labels are of one kind, and one of `fork` leads to just the first, and another to just the
// second. Then neither is within the other, or the way to it would lead to both.
spec fn parts_at(shelf: Catalog, fork: [Id], first: Id, second: Id) -> Bool {
  shelf.kind_of(first) is some(kind)
    and shelf.kind_of(second) == kind
    and (any way in fork {
      shelf.nesting.is_in(way, first) and not shelf.nesting.is_in(way, second)
    })
    and (any way in fork {
      shelf.nesting.is_in(way, second) and not shelf.nesting.is_in(way, first)
    })
}

spec fn is_parted(shelf: Catalog, fork: [Id], label: Id) -> Bool {
  opaque
  any other: Id { parts_at(shelf, fork, label, other) }
}

spec fn are_ways(shelf: Catalog, fork: [Id], ways: [Set<Id>]) -> Bool {
  ways.size == fork.size and every at, way in ways {
    every label: Id { way.has(label) == shelf.nesting.is_in(fork[at], label) }
  }
}

spec fn has_rival(shelf: Catalog, ways: [Set<Id>], way: Set<Id>, label: Id) -> Bool {
  opaque
  shelf.kind_of(label) is some(kind) and any other_way in ways {
    not other_way.has(label)
      and any other in other_way { not way.has(other) and shelf.kind_of(other) == kind }
  }
}

proof fn rivals_part(shelf: Catalog, fork: [Id], ways: [Set<Id>], label: Id) {
  require are_ways(shelf, fork, ways)
  claim is_parted(shelf, fork, label)
    == any way in ways { way.has(label) and has_rival(shelf, ways, way, label) }

  prove every i in 0..ways.size {
    every j in 0..ways.size {
      every other: Id {
        if ways[i].has(label)
            and not ways[i].has(other)
            and ways[j].has(other)
            and not ways[j].has(label)
            and shelf.kind_of(label) is some(kind)
            and shelf.kind_of(other) == kind {
          parts_at(shelf, fork, label, other) and has_rival(shelf, ways, ways[i], label)
        }
      }
    }
  }
}

spec fn parts_over(shelf: Catalog, path: [Id], first: Id, second: Id) -> Bool {
  parts_at(shelf, path, first, second) or any fork: Id {
    shelf.nesting.is_under(path, fork)
      and parts_at(shelf, shelf.nesting.directly_around(fork), first, second)
  }
}

proof fn clashes_part(shelf: Catalog, path: [Id], first: Id, second: Id) {
  claim (shelf.nesting.is_under(path, first)
      and shelf.nesting.is_under(path, second)
      and clash(shelf, first, second))
    == parts_over(shelf, path, first, second)

  prove every name in path {
    every fork: Id {
      if shelf.nesting.is_in(name, fork)
          and parts_at(shelf, shelf.nesting.directly_around(fork), first, second) {
        shelf.nesting.is_in(name, first) and shelf.nesting.is_in(name, second)
      }
    }
  } by {
    chains_join(shelf.nesting, name, fork, first)
    chains_join(shelf.nesting, name, fork, second)
  }

  if clash(shelf, first, second)
      and path.first_where(
        each => shelf.nesting.is_in(each, first) and shelf.nesting.is_in(each, second)
      ) is some(name) {
    ways_part(shelf.nesting, name, first, second)
  }
}

spec fn is_parted_over(shelf: Catalog, path: [Id], label: Id) -> Bool {
  is_parted(shelf, path, label) or any fork: Id {
    shelf.nesting.is_under(path, fork)
      and is_parted(shelf, shelf.nesting.directly_around(fork), label)
  }
}

proof fn clashing_is_parted(shelf: Catalog, path: [Id], label: Id) {
  claim has_clash(shelf, path, label) == is_parted_over(shelf, path, label)

  prove every other: Id {
    (shelf.nesting.is_under(path, label)
        and shelf.nesting.is_under(path, other)
        and clash(shelf, label, other))
      == parts_over(shelf, path, label, other)
  } by {
    clashes_part(shelf, path, label, other)
  }
}
