// Works out what a typed name or kind means, and which look-alikes that leaves out. A look-alike
// has the same letters once its accents are dropped. It's another label until staff join the two,
// so a stray Ha Noi would otherwise hide Hà Nội in silence.
part lookup_messages

import ./catalog { Catalog }
import ./hints
import ./labels { Labels }
import ./names { Id, Kind }

// What a search's words mean. A kind that was named twice is in `order` once.
pub data Search { chosen: List<Id>, callers: List<Id>, order: List<Kind>, warnings: List<Text> }

// Fails with NotFound at the first name or kind that means nothing, or could mean several things.
pub fn resolve(shelf: Catalog, subjects: [Text], callers: [Text], kinds: [Text]) -> Search {
  claim if succeeds {
    are_meant(shelf, :subject, subjects, result.chosen)
      and are_meant(shelf, :caller, callers, result.callers)
  }

  chosen = labels_named(shelf, :subject, subjects)
  caller_labels = labels_named(shelf, :caller, callers)
  var order = List<Kind>()
  var warnings = name_warnings(shelf, :subject, subjects, chosen)
    + name_warnings(shelf, :caller, callers, caller_labels)
  for spelling in kinds {
    known = shelf.kinds()
    typed = names.kind(spelling)
    meant = kind_meant(known, typed) else fail NotFound { message: no_such_kind(known, typed) }
    order.push_unique(meant)
    warnings += kind_warnings(known, typed, meant)
  }

  Search { chosen, callers: caller_labels, order, warnings }
}

fn labels_named(shelf: Catalog, purpose: Purpose, spellings: [Text]) -> List<Id> {
  // A name that's typed in full becomes a label just as a folder's name does.
  claim if every each in spellings { accepts(shelf, purpose, names.id(each)) } {
    succeeds and result == spellings.map(each => shelf.staff.label_of(names.id(each)))
  }

  claim succeeds
    == every each in spellings { label_meant(shelf, purpose, names.id(each)) is not none }
  claim if succeeds { are_meant(shelf, purpose, spellings, result) }
  claim if succeeds and purpose is :caller {
    every label in result { shelf.kind_of(label) is not none }
  }

  spellings.map(spelling => {
    label_meant(shelf, purpose, names.id(spelling))
      else fail NotFound { message: no_such_label(shelf, purpose, spelling) }
  })
}

spec fn are_meant(shelf: Catalog, purpose: Purpose, spellings: [Text], labels: [Id]) -> Bool {
  labels.size == spellings.size
    and every at, each in spellings { means(shelf, purpose, names.id(each), labels[at]) }
}

// What a name is typed as: something to narrow by, or the name after `--for`.
type Purpose = subject | caller

// Tells whether the name could be typed in full. A caller's needs no folder, but with no kind, all
// that's filed elsewhere would be general.
fn accepts(shelf: Catalog, purpose: Purpose, name: Id) -> Bool {
  match purpose {
    :subject => shelf.has_name(name)
    :caller => shelf.kind_of(shelf.staff.label_of(name)) is not none
  }
}

// The typed name may stand for `name`. One that's on the shelf is never another, even if it's
// refused, since Hue and Huế are different labels until staff join them.
spec fn stands_for(shelf: Catalog, purpose: Purpose, typed: Id, name: Id) -> Bool {
  accepts(shelf, purpose, name)
    and if shelf.has_name(typed) or accepts(shelf, purpose, typed) {
      name == typed
    } else {
      typed.unaccented() == typed and name.is_typed_as(typed)
    }
}

// The typed name stands for a name with this label, and for none with another.
spec fn means(shelf: Catalog, purpose: Purpose, typed: Id, label: Id) -> Bool {
  (any name: Id { stands_for(shelf, purpose, typed, name) }) and every name: Id {
    if stands_for(shelf, purpose, typed, name) { shelf.staff.label_of(name) == label }
  }
}

fn meanings(shelf: Catalog, purpose: Purpose, typed: Id) -> List<Id> {
  claim every name: Id { result.has(name) == stands_for(shelf, purpose, typed, name) }

  if accepts(shelf, purpose, typed) { return [typed] }
  if shelf.has_name(typed) or typed.unaccented() != typed { return [] }
  shelf.names_where(name => name.is_typed_as(typed)).filter(name => accepts(shelf, purpose, name))
}

// Returns none if the typed name stands for no label, or for several.
fn label_meant(shelf: Catalog, purpose: Purpose, typed: Id) -> Id? {
  claim every label: Id { (result == label) == means(shelf, purpose, typed, label) }

  meant = meanings(shelf, purpose, typed)
  label = shelf.staff.label_of(try meant.first())
  if meant.all(name => shelf.staff.label_of(name) == label) { label } else { none }
}

// A name without its accents gives the label that the full name does, unless another label is
// called just that, or could be typed there with the same letters.
pub proof fn accents_are_optional(shelf: Catalog, purpose: Purpose, full: Id, bare: Id) {
  require accepts(shelf, purpose, full) and full.is_typed_as(bare) and bare.unaccented() == bare
  require not shelf.has_name(bare) or shelf.staff.label_of(bare) == shelf.staff.label_of(full)
  require every other: Id {
    if accepts(shelf, purpose, other) and (other == bare or other.is_typed_as(bare)) {
      shelf.staff.label_of(other) == shelf.staff.label_of(full)
    }
  }

  claim label_meant(shelf, purpose, bare) == shelf.staff.label_of(full)
  claim label_meant(shelf, purpose, full) == shelf.staff.label_of(full)
}

// Returns the look-alikes of a name that means this label. One may come twice.
fn left_out(shelf: Catalog, purpose: Purpose, typed: Id, meant: Id) -> List<Id> {
  proved require means(shelf, purpose, typed, meant)
  claim every name: Id {
    result.has(name)
      == (typed.unaccented() == typed
        and name.is_typed_as(typed)
        and (shelf.has_name(name) or accepts(shelf, purpose, name))
        and not means(shelf, purpose, typed, shelf.staff.label_of(name)))
  }

  if typed.unaccented() != typed { return [] }
  shelf.names_where(name => name.is_typed_as(typed)).filter(name => {
    (shelf.has_name(name) or accepts(shelf, purpose, name)) and meant != shelf.staff.label_of(name)
  })
}

fn name_warnings(shelf: Catalog, purpose: Purpose, spellings: [Text], labels: [Id]) -> List<Text> {
  proved require are_meant(shelf, purpose, spellings, labels)

  var found = List<Text>()
  for at, spelling in spellings {
    others = left_out(shelf, purpose, names.id(spelling), labels[at])
    found += lookalike_warnings(
      spelling,
      others.map(name => describe(shelf.staff, name, shelf.spelling_of(name))),
    )
  }

  found
}

// Returns the kind that was typed, or else the only one with its letters.
fn kind_meant(known: [Kind], typed: Kind) -> Kind? {
  claim if known.has(typed) { result == typed }
  claim every kind: Kind {
    if not known.has(typed) {
      (result == kind)
        == (typed.unaccented() == typed
          and known.has(kind)
          and every other in known { (other.unaccented() == typed) == (other == kind) })
    }
  }

  if known.has(typed) { return typed }
  if typed.unaccented() != typed { return none }
  meant = try known.first_where(kind => kind.unaccented() == typed)
  if known.any(kind => kind != meant and kind.unaccented() == typed) { none } else { meant }
}

fn kind_warnings(known: [Kind], typed: Kind, meant: Kind) -> List<Text> {
  others = known.filter(kind => kind != meant and kind.unaccented() == typed)
  lookalike_warnings(typed.text, others.map(kind => kind.text))
}

// A command that saves takes each name as it's typed. This warns of their look-alikes among the
// saved names, however staff gave those.
pub fn saved_name_warnings(staff: Labels, spellings: [Text]) -> List<Text> {
  by_letters = staff.mentioned().keys().group_by(name => name.unaccented())
  spellings.flat_map(spelling => {
    typed = names.id(spelling)
    alike = by_letters.get(typed) else return []
    others = alike.filter(name => staff.label_of(name) != staff.label_of(typed))
    lookalike_warnings(spelling, others.map(name => describe(staff, name, staff.spelling_of(name))))
  })
}

// Does the same for its kind.
pub fn saved_kind_warnings(staff: Labels, typed: Kind) -> List<Text> {
  saved = staff.roles.filter_map((_, role) => if role is :kind(kind) { kind } else { none })
  kind_warnings(Set.of(saved).keys(), typed, typed)
}
