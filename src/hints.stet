// Suggestions for staff, from names that are spelled alike. That's a looser match than a search's,
// so nothing here decides what a name means.
import text_search
import ./catalog { Catalog }
import ./names { Id }

// Drops accents and word breaks, so that "Hà Nội", "HaNoi" and "ha-noi" are alike.
fn skeleton(spelling: Str) -> Text {
  text_search.fold(spelling).replace(" ", "").replace("-", "").replace("_", "")
}

// Returns each set of labels that differ only in accents or word breaks.
pub fn spelled_alike(shelf: Catalog) -> List<List<Id>> {
  alike = shelf.sorted(shelf.spellings.keys()).group_by(label => skeleton(shelf.spellings[label]))
  alike.values().filter(group => group.size > 1)
}

// Suggests the labels that are spelled alike, and any other names that the spelling may stand for.
pub fn no_such_name(shelf: Catalog, spelling: Str, meant: [Id]) -> Text {
  wanted = skeleton(spelling)
  var alike = shelf.spellings.values().filter(other => skeleton(other) == wanted)
  for name in meant { alike.push_unique(shelf.spelling_of(name)) }
  suggest(spelling, alike)
}

fn suggest(spelling: Str, alike: [Text]) -> Text {
  if alike.is_empty() { return "no folder is named {spelling}" }
  "no folder is named {spelling}. Did you mean {alike.sorted().join(" or ")}?"
}

// Returns a remark on each name that staff gave a role or gave to `within`, but that isn't on the
// shelf, as after a typo.
pub fn unused_labels(shelf: Catalog) -> List<Text> {
  // A join alone gives a name no kind and no place, so there's nothing of it to go unused.
  given = shelf.staff.mentioned(apart_from: :in_join)
  unused = given.keys().filter(name => not shelf.spellings.has(shelf.staff.label_of(name)))
  if unused.is_empty() { return [] }
  alike = shelf.spellings.values().group_by(spelling => skeleton(spelling))
  unused.map(name => {
    spelling = shelf.staff.spelling_of(name)
    suggest(spelling, alike.get(skeleton(spelling)) else [])
  })
}
