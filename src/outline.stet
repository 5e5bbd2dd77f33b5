// The shape of the shelf, which is all that inference sees. Names are reduced to numbers, and
// folders that differ only in spelling are merged.
import ./names { Id }

// Positions in an Outline's `names` and `places`.
pub type NameNumber = Int
pub type PlaceNumber = Int

// One occurrence of a name.
pub data Place {
  name: NameNumber,
  parent: PlaceNumber?,
  depth: Int,
  children: List<PlaceNumber> = [],
}

pub type Outline {
  pub readonly names: Set<Id> = Set(),
  // A place always comes after its parent.
  pub readonly places: List<Place> = [],
  // For each name, the other names that are above it on some path.
  above: List<Set<NameNumber>> = [],
  // Each place, by its parent and its name.
  numbers: Map<(PlaceNumber?, NameNumber), PlaceNumber> = Map(),
}

pub fn Outline.new(paths: [List<Id>]) -> Outline {
  var outline = Outline {}
  for path in paths {
    var parent: PlaceNumber? = none
    for label in path { parent = outline.enter(parent, label) }
  }

  outline
}

// Returns the outline as it would be if what's in these places were filed directly in their
// parents.
pub fn Outline.without(self, skipped: Set<PlaceNumber>) -> Outline {
  var outline = Outline {}, moved = List<PlaceNumber?>()
  for number, place in @places {
    parent: PlaceNumber? = if place.parent is some(holder) { moved[holder] } else { none }
    moved.push(
      if skipped.has(number) { parent } else { outline.enter(parent, @names.key_at(place.name)) }
    )
  }

  outline
}

// Returns the label's place directly inside the parent, and adds it if it's new.
fn Outline.enter(edit self, parent: PlaceNumber?, label: Id) -> PlaceNumber {
  name = @number(label)
  if @numbers.get((parent, name)) is some(number) { return number }
  @add(name, parent)
}

fn Outline.number(edit self, label: Id) -> NameNumber {
  if @names.position(label) is some(name) { return name }
  @names.add(label)
  @above.push(Set())
  @names.size - 1
}

fn Outline.add(edit self, name: NameNumber, parent: PlaceNumber?) -> PlaceNumber {
  number = @places.size
  depth = if parent is some(holder) { @places[holder].depth + 1 } else { 0 }
  @numbers[(parent, name)] = number
  @places.push(Place { name, parent, depth })
  if parent is some(holder) { @places[holder].children.push(number) }
  @above[name].extend(@names_above(number).filter(other => other != name))
  number
}

// Returns the names on the path to a place, from its parent up.
pub fn Outline.names_above(self, place: PlaceNumber) -> List<NameNumber> {
  var found = List<NameNumber>(), next = @places[place].parent
  while next is some(ancestor) {
    found.push(@places[ancestor].name)
    next = @places[ancestor].parent
  }

  found
}

// Returns true if some path has two of these names, which is a sign that they aren't all one kind.
pub fn Outline.any_nested(self, group: Set<NameNumber>) -> Bool {
  // Either set can be huge, so the smaller one is searched.
  group.any(name => if group.size < @above[name].size {
    group.any(other => @above[name].has(other))
  } else {
    @above[name].any(other => group.has(other))
  })
}
