// Works out which label a name in a search means, since it may be typed without its accents.
import ./catalog { Catalog }
import ./names { Id }

// Returns the names that a typed one may stand for. One that's on the shelf is only ever itself,
// since Hue and Huế are different labels until staff join them.
pub fn meanings(shelf: Catalog, typed: Id) -> List<Id> {
  if shelf.has_name(typed) { return [typed] }
  if typed.unaccented() != typed { return [] }
  shelf.known_names().filter(name => shelf.has_name(name) and name.unaccented() == typed)
}

// Returns the label that all these names have, or none if there'd be a choice to make.
pub fn only_label(shelf: Catalog, meant: [Id]) -> Id? {
  label = shelf.staff.label_of(try meant.first())
  if meant.all(name => shelf.staff.label_of(name) == label) { label } else { none }
}
