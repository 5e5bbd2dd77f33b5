// Works out what a name or a kind in a search means, since it may be typed without its accents.
import ./catalog { Catalog }
import ./names { Id, Kind }

// What a name is typed as: something to narrow by, or the name after `--for`.
pub type Purpose = subject | caller

// Tells whether the name could be typed in full. A caller's needs no folder, but with no kind, all
// that's filed elsewhere would be general.
pub fn accepts(shelf: Catalog, purpose: Purpose, name: Id) -> Bool {
  match purpose {
    :subject => shelf.has_name(name)
    :caller => shelf.kind_of(shelf.staff.label_of(name)) is not none
  }
}

// Returns the names that a typed one may stand for. One that's on the shelf is never another, even
// if it's refused, since Hue and Huế are different labels until staff join them.
pub fn meanings(shelf: Catalog, purpose: Purpose, typed: Id) -> List<Id> {
  if accepts(shelf, purpose, typed) { return [typed] }
  if shelf.has_name(typed) or typed.unaccented() != typed { return [] }
  shelf.names_like(typed).filter(name => accepts(shelf, purpose, name))
}

// Returns the label that all these names have, or none if there'd be a choice to make.
pub fn only_label(shelf: Catalog, meant: [Id]) -> Id? {
  label = shelf.staff.label_of(try meant.first())
  if meant.all(name => shelf.staff.label_of(name) == label) { label } else { none }
}

// Returns the kind that was typed, or else the only one with its letters.
pub fn kind_meant(known: [Kind], typed: Kind) -> Kind? {
  if known.has(typed) { return typed }
  if typed.unaccented() != typed { return none }
  meant = try known.first_where(kind => kind.unaccented() == typed)
  if known.any(kind => kind != meant and kind.unaccented() == typed) { none } else { meant }
}
