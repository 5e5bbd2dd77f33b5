// Which labels lie within which. Only the direct links are kept, since a long chain implies far
// more than it says.
part proofs/nesting

import graph
import ./labels { Labels }
import ./names { Id }

pub type Nesting {
  // For each label, those that it's directly within, and those that are directly within it.
  outers: Map<Id, List<Id>>,
  inners: Map<Id, List<Id>>,
  // Each label comes after all that it lies within, which shows that there's no loop.
  order: Set<Id>,
}
  claim is_in_order(@outers, @order)
  claim every inner: Id {
    every outer: Id {
      linked(@outers, inner).has(outer) == linked(@inners, outer).has(inner)
    }
  }

// `name` is one of the labels on the loop.
pub data Loop { name: Text }

pub Loop is Shown {
  fn text(self) -> Text { "{@name} would lie within itself" }
}

pub fn Nesting.new(staff: Labels) -> Nesting {
  claim if succeeds { result.follows(staff) }

  links = Set.of(staff.within.map(((inner, outer)) => {
    (staff.label_of(inner), staff.label_of(outer))
  })).keys()

  outers = index(links)
  order = match graph.dependency_order(outers.keys(), links) {
    :sorted(labels) => Set.of(labels)
    :cycle(labels) => fail Loop { name: staff.spelling_of(labels[0]) }
  }

  if not is_in_order(outers, order) { panic("a label is sorted after what it lies within") }
  Nesting { outers, inners: index(links.map(((inner, outer)) => (outer, inner))), order }
}

// The links are just what staff said, of each name's whole label.
pub spec fn Nesting.follows(self, staff: Labels) -> Bool {
  every inner: Id {
    every outer: Id {
      @directly_around(inner).has(outer) == any pair in staff.within {
        staff.label_of(pair.0) == inner and staff.label_of(pair.1) == outer
      }
    }
  }
}

fn index(links: [(Id, Id)]) -> Map<Id, List<Id>> {
  claim every from: Id {
    every to: Id { linked(result, from).has(to) == links.has((from, to)) }
  }

  var found = Map<Id, List<Id>>()
  for (from, to) in links { found.get_or_insert(from, []).push(to) }
  found
}

fn linked(links: Map<Id, List<Id>>, label: Id) -> List<Id> { links.get(label) else [] }

fn rank(order: Set<Id>, label: Id) -> Int { order.position(label) else 0 }

fn is_in_order(outers: Map<Id, List<Id>>, order: Set<Id>) -> Bool {
  outers.all((inner, direct) => direct.all(outer => rank(order, outer) < rank(order, inner)))
}

pub fn Nesting.directly_around(self, label: Id) -> List<Id> { linked(@outers, label) }

// The first label is the second, or lies within it by a chain of any length.
pub spec fn Nesting.is_in(self, inner: Id, outer: Id) -> Bool {
  decreases rank(@order, inner)

  inner == outer or any next in @directly_around(inner) { @is_in(next, outer) }
}

// A path with these labels is under that one.
pub spec fn Nesting.is_under(self, path: [Id], label: Id) -> Bool {
  any name in path { @is_in(name, label) }
}

// Returns these labels and all that they lie within.
pub fn Nesting.around(self, labels: [Id]) -> Set<Id> {
  claim every label: Id { result.has(label) == @is_under(labels, label) }

  found = graph.reachable(labels, label => linked(@outers, label))
  prove every at in 0..found.size { @is_under(labels, found.keys()[at]) } by {
    found_is_over(self, labels, found.keys(), at)
  }

  prove every name in labels {
    every label: Id {
      if @is_in(name, label) { found.has(label) }
    }
  } by {
    climbs(self, found, name, label)
  }

  found
}

// Returns these labels and all that lie within them.
pub fn Nesting.inside(self, labels: [Id]) -> Set<Id> {
  claim every label: Id {
    result.has(label) == any outer in labels { @is_in(label, outer) }
  }

  found = graph.reachable(labels, label => linked(@inners, label))
  prove every at in 0..found.size {
    any outer in labels { @is_in(found.keys()[at], outer) }
  } by {
    found_is_inside(self, labels, found.keys(), at)
  }

  prove every outer in labels {
    every label: Id {
      if @is_in(label, outer) { found.has(label) }
    }
  } by {
    descends(self, found, label, outer)
  }

  found
}

// No label lies within itself, by a chain of any length.
pub proof fn has_no_loop(nesting: Nesting, label: Id) {
  claim every outer in nesting.directly_around(label) { not nesting.is_in(outer, label) }

  prove every outer in nesting.directly_around(label) { not nesting.is_in(outer, label) } by {
    ranks_fall(nesting, outer, label)
  }
}
