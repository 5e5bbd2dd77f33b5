// Facts about chains, and why a search finds just the labels on them.
part of nesting

proof fn ranks_fall(nesting: Nesting, inner: Id, outer: Id) {
  decreases rank(nesting.order, inner)
  claim if nesting.is_in(inner, outer) { rank(nesting.order, outer) <= rank(nesting.order, inner) }

  if nesting.directly_around(inner).first_where(each => nesting.is_in(each, outer)) is some(next) {
    ranks_fall(nesting, next, outer)
  }
}

// A label lies within whatever its outer labels do.
pub proof fn chains_join(nesting: Nesting, inner: Id, middle: Id, outer: Id) {
  decreases rank(nesting.order, inner)
  claim if nesting.is_in(inner, middle) and nesting.is_in(middle, outer) {
    nesting.is_in(inner, outer)
  }

  if nesting.directly_around(inner).first_where(each => nesting.is_in(each, middle)) is some(next) {
    chains_join(nesting, next, middle, outer)
  }
}

// Going up from a label that's in two others, there's a last that's in both.
pub proof fn ways_part(nesting: Nesting, inner: Id, first: Id, second: Id) {
  require nesting.is_in(inner, first) and nesting.is_in(inner, second)
  decreases rank(nesting.order, inner)
  claim any fork: Id {
    nesting.is_in(inner, fork)
      and nesting.is_in(fork, first)
      and nesting.is_in(fork, second)
      and every next in nesting.directly_around(fork) {
        not nesting.is_in(next, first) or not nesting.is_in(next, second)
      }
  }

  if nesting.directly_around(inner)
        .first_where(each => nesting.is_in(each, first) and nesting.is_in(each, second))
      is some(next) {
    ways_part(nesting, next, first, second)
  }
}

proof fn climbs(nesting: Nesting, found: Set<Id>, inner: Id, outer: Id) {
  require every label in found {
    every next in nesting.directly_around(label) { found.has(next) }
  }

  decreases rank(nesting.order, inner)
  claim if found.has(inner) and nesting.is_in(inner, outer) { found.has(outer) }

  if nesting.directly_around(inner).first_where(each => nesting.is_in(each, outer)) is some(next) {
    climbs(nesting, found, next, outer)
  }
}

proof fn descends(nesting: Nesting, found: Set<Id>, inner: Id, outer: Id) {
  require every label in found {
    every next in linked(nesting.inners, label) { found.has(next) }
  }

  decreases rank(nesting.order, inner)
  claim if found.has(outer) and nesting.is_in(inner, outer) { found.has(inner) }

  if nesting.directly_around(inner).first_where(each => nesting.is_in(each, outer)) is some(next) {
    descends(nesting, found, next, outer)
  }
}

proof fn found_is_over(nesting: Nesting, starts: [Id], found: [Id], at: Int) {
  require 0 <= at < found.size
  require every later, label in found {
    starts.has(label)
      or any earlier in 0..later { nesting.directly_around(found[earlier]).has(label) }
  }

  decreases at
  claim nesting.is_under(starts, found[at])

  if found[..at].find_where(each => nesting.directly_around(each).has(found[at])) is some(earlier) {
    found_is_over(nesting, starts, found, earlier)
    if starts.first_where(each => nesting.is_in(each, found[earlier])) is some(start) {
      chains_join(nesting, start, found[earlier], found[at])
    }
  }
}

proof fn found_is_inside(nesting: Nesting, starts: [Id], found: [Id], at: Int) {
  require 0 <= at < found.size
  require every later, label in found {
    starts.has(label)
      or any earlier in 0..later { linked(nesting.inners, found[earlier]).has(label) }
  }

  decreases at
  claim any start in starts { nesting.is_in(found[at], start) }

  if found[..at].find_where(each => linked(nesting.inners, each).has(found[at])) is some(earlier) {
    found_is_inside(nesting, starts, found, earlier)
  }
}
