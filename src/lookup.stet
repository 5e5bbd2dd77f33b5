// Works out what a name or a kind in a search means, since it may be typed without its accents.
import ./catalog { Catalog }
import ./names { Id, Kind }

// What a name is typed as: something to narrow by, or the name after `--for`.
pub type Purpose = subject | caller

// Tells whether the name could be typed in full. A caller's needs no folder, but with no kind, all
// that's filed elsewhere would be general.
fn accepts(shelf: Catalog, purpose: Purpose, name: Id) -> Bool {
  match purpose {
    :subject => shelf.has_name(name)
    :caller => shelf.kind_of(shelf.staff.label_of(name)) is not none
  }
}

// The typed name may stand for `name`. One that's on the shelf is never another, even if it's
// refused, since Hue and Huế are different labels until staff join them.
spec fn stands_for(shelf: Catalog, purpose: Purpose, typed: Id, name: Id) -> Bool {
  accepts(shelf, purpose, name)
    and if shelf.has_name(typed) or accepts(shelf, purpose, typed) {
      name == typed
    } else {
      typed.unaccented() == typed and name.is_typed_as(typed)
    }
}

// The typed name stands for a name with this label, and for none with another.
spec fn means(shelf: Catalog, purpose: Purpose, typed: Id, label: Id) -> Bool {
  (any name: Id { stands_for(shelf, purpose, typed, name) }) and every name: Id {
    if stands_for(shelf, purpose, typed, name) { shelf.staff.label_of(name) == label }
  }
}

pub fn meanings(shelf: Catalog, purpose: Purpose, typed: Id) -> List<Id> {
  claim every name: Id { result.has(name) == stands_for(shelf, purpose, typed, name) }

  if accepts(shelf, purpose, typed) { return [typed] }
  if shelf.has_name(typed) or typed.unaccented() != typed { return [] }
  shelf.names_like(typed).filter(name => accepts(shelf, purpose, name))
}

// Returns none if the typed name stands for no label, or for several.
pub fn label_meant(shelf: Catalog, purpose: Purpose, typed: Id) -> Id? {
  claim every label: Id { (result == label) == means(shelf, purpose, typed, label) }

  meant = meanings(shelf, purpose, typed)
  label = shelf.staff.label_of(try meant.first())
  if meant.all(name => shelf.staff.label_of(name) == label) { label } else { none }
}

// Returns the names of other labels that the typed name could be taken for. One may come twice.
pub fn left_out(shelf: Catalog, purpose: Purpose, typed: Id) -> List<Id> {
  claim every name: Id {
    result.has(name)
      == (typed.unaccented() == typed
        and name.is_typed_as(typed)
        and (shelf.has_name(name) or accepts(shelf, purpose, name))
        and not means(shelf, purpose, typed, shelf.staff.label_of(name)))
  }

  if typed.unaccented() != typed { return [] }
  meant = label_meant(shelf, purpose, typed)
  shelf.names_like(typed).filter(name => {
    (shelf.has_name(name) or accepts(shelf, purpose, name)) and meant != shelf.staff.label_of(name)
  })
}

// A name without its accents gives the label that the full name does, unless another label is
// called just that, or could be typed there with the same letters.
pub proof fn accents_are_optional(shelf: Catalog, purpose: Purpose, full: Id, bare: Id) {
  require accepts(shelf, purpose, full) and full.is_typed_as(bare) and bare.unaccented() == bare
  require not shelf.has_name(bare) or shelf.staff.label_of(bare) == shelf.staff.label_of(full)
  require every other: Id {
    if accepts(shelf, purpose, other) and (other == bare or other.is_typed_as(bare)) {
      shelf.staff.label_of(other) == shelf.staff.label_of(full)
    }
  }

  claim label_meant(shelf, purpose, bare) == shelf.staff.label_of(full)
  claim label_meant(shelf, purpose, full) == shelf.staff.label_of(full)
}

// Returns the kind that was typed, or else the only one with its letters.
pub fn kind_meant(known: [Kind], typed: Kind) -> Kind? {
  claim if known.has(typed) { result == typed }
  claim every kind: Kind {
    if not known.has(typed) {
      (result == kind)
        == (typed.unaccented() == typed
          and known.has(kind)
          and every other in known { (other.unaccented() == typed) == (other == kind) })
    }
  }

  if known.has(typed) { return typed }
  if typed.unaccented() != typed { return none }
  meant = try known.first_where(kind => kind.unaccented() == typed)
  if known.any(kind => kind != meant and kind.unaccented() == typed) { none } else { meant }
}
