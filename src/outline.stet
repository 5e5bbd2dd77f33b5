// The shape of the shelf, which is all that inference sees. Names are reduced to numbers, and
// folders that differ only in spelling are merged.
import ./names { Id }

// Positions in an Outline's `names` and `places`.
pub type NameNumber = Int
pub type PlaceNumber = Int

// One occurrence of a name.
pub data Place {
  name: NameNumber,
  parent: PlaceNumber?,
  depth: Int,
  children: List<PlaceNumber> = [],
}

pub type Outline {
  pub readonly names: Set<Id> = Set(),
  // A place always comes after its parent.
  pub readonly places: List<Place> = [],
  // For each name, the other names that are above it on some path.
  above: List<Set<NameNumber>> = [],
}

pub fn Outline.new(paths: [List<Id>]) -> Outline {
  var outline = Outline {}, numbers = Map<(PlaceNumber?, NameNumber), PlaceNumber>()
  for path in paths {
    var parent: PlaceNumber? = none
    for depth, label in path {
      name = outline.number(label)
      parent = numbers.get_or_insert_by((parent, name), () => outline.add(name, parent, depth))
    }
  }

  outline
}

fn Outline.number(edit self, label: Id) -> NameNumber {
  if @names.position(label) is some(name) { return name }
  @names.add(label)
  @above.push(Set())
  @names.size - 1
}

fn Outline.add(edit self, name: NameNumber, parent: PlaceNumber?, depth: Int) -> PlaceNumber {
  number = @places.size
  @places.push(Place { name, parent, depth })
  if parent is some(holder) { @places[holder].children.push(number) }

  var next = parent
  while next is some(ancestor) {
    if @places[ancestor].name != name { @above[name].add(@places[ancestor].name) }
    next = @places[ancestor].parent
  }

  number
}

// Returns true if some path has two of these names, which is a sign that they aren't all one kind.
pub fn Outline.any_nested(self, group: Set<NameNumber>) -> Bool {
  // Either set can be huge, so the smaller one is searched.
  group.any(name => if group.size < @above[name].size {
    group.any(other => @above[name].has(other))
  } else {
    @above[name].any(other => group.has(other))
  })
}
