// Warns of what a name or a kind leaves out when it's typed without accents. Labels with the same
// letters stay apart, so a stray Ha Noi would otherwise hide Hà Nội.
import ./catalog { Catalog }
import ./labels { Labels }
import ./lookup { Purpose }
import ./names { Id, Kind }

// Returns the warnings for a search that has accepted all of these names and kinds.
pub fn in_search(shelf: Catalog, subjects: [Text], callers: [Text], kinds: [Text]) -> List<Text> {
  subjects.flat_map(spelling => on_shelf(shelf, :subject, spelling))
    + callers.flat_map(spelling => on_shelf(shelf, :caller, spelling))
    + kinds.flat_map(spelling => {
      meant = lookup.kind_meant(shelf.kinds(), names.kind(spelling)) else panic("it was accepted")
      among_kinds(shelf.kinds(), names.kind(spelling), meant)
    })
}

fn on_shelf(shelf: Catalog, purpose: Purpose, spelling: Str) -> List<Text> {
  others = lookup.left_out(shelf, purpose, names.id(spelling))
  warnings(spelling, others.map(name => describe(shelf.staff, name, shelf.spelling_of(name))))
}

// Returns the warnings for the names in a command that has saved these labels.
pub fn in_saved_names(staff: Labels, spellings: [Text]) -> List<Text> {
  // Any name that's saved could be the one that was meant, however staff gave it.
  by_letters = staff.mentioned().keys().group_by(name => name.unaccented())
  spellings.flat_map(spelling => {
    typed = names.id(spelling)
    alike = by_letters.get(typed) else return []
    others = alike.filter(name => staff.label_of(name) != staff.label_of(typed))
    warnings(spelling, others.map(name => describe(staff, name, staff.spelling_of(name))))
  })
}

// Returns the same for its kind.
pub fn in_saved_kinds(staff: Labels, typed: Kind) -> List<Text> {
  saved = staff.roles.filter_map((_, role) => if role is :kind(kind) { kind } else { none })
  among_kinds(Set.of(saved).keys(), typed, typed)
}

fn among_kinds(known: [Kind], typed: Kind, meant: Kind) -> List<Text> {
  others = known.filter(kind => kind != meant and kind.unaccented() == typed)
  warnings(typed.text, others.map(kind => kind.text))
}

fn describe(staff: Labels, name: Id, spelling: Str) -> Text {
  label = staff.joins.get(name) else return spelling
  "{spelling} (listed under {staff.spelling_of(label)})"
}

fn warnings(typed: Str, others: [Text]) -> List<Text> {
  others.sorted()
    .map(other => "{names.tidy(typed)} doesn't include {other}, which has the same letters")
}
