// The `survey` command, which shows what each name was taken to be, and why.
import ./catalog { Catalog }
import ./flags
import ./hints
import ./labels { Labels, role_text }
import ./names { Id }
import ./report { Report }

pub fn survey(shelf: Catalog) -> Report {
  var out = Report()
  counts = shelf.count_by_label()
  all = shelf.sorted(shelf.spellings.keys())
  folders = (shelf.folders.size - 1).with_noun("folder", "folders")  // The top doesn't count.
  out.add("{report.documents(catalog.count_documents(shelf.folders))} in {folders}")
  if shelf.kinds().is_empty() {
    out.add("No kinds yet. Give an example of each: shelf SHELF label KIND NAME")
  }

  for kind in shelf.kinds() {
    out.section(kind.text, rows(shelf, counts, all.filter(label => shelf.kind_of(label) == kind)))
  }

  out.section(
    "Ignored",
    rows(shelf, counts, all.filter(label => shelf.standing(label) is :ignored)),
  )
  out.section(
    "Not placed",
    rows(shelf, counts, all.filter(label => shelf.standing(label) is :unplaced)),
  )

  out.section(
    "Spelled alike, and kept apart unless you join them",
    hints.spelled_alike(shelf).map(group => [shelf.spelled(group).join(", ")]),
  )

  out.section("Staff labels that match nothing", hints.unused_labels(shelf).map(remark => [remark]))
  out.section("Flagged, and listed under each name", shelf.folders.filter_map(folder => {
    flags.flag(shelf, folder).map(flag => ["{folder.path}/", "{folder.documents.size}", flag])
  }))

  out
}

fn rows(shelf: Catalog, counts: Map<Id, Int>, labels: [Id]) -> List<List<Text>> {
  joined = shelf.staff.joins.keys().group_by(name => shelf.staff.label_of(name))
  labels.map(label => {
    said = remarks(shelf, label, joined.get(label) else [])
    [shelf.spellings[label], "{counts[label]}", said.join("; ")]
  })
}

fn remarks(shelf: Catalog, label: Id, joined: [Id]) -> List<Text> {
  reason: List<Text> = match shelf.standing(label) {
    :labelled(_) => ["staff label"]
    :inferred(guess) => ["inferred: {guess.clue.wording} {shelf.spellings[guess.witness]}"]
    :ignored | :unplaced => []
  }

  included = joined.map(name => joined_remark(shelf.staff, name))
  outers = shelf.spelled(shelf.sorted(shelf.nesting.directly_around(label)))
  reason + included + if outers.is_empty() { [] } else { ["within {outers.join(", ")}"] }
}

// A joined name's own role may differ from the one that it has now, and that mustn't be hidden.
fn joined_remark(staff: Labels, joined: Id) -> Text {
  own = staff.roles.get(joined)
  remark = "includes {staff.spelling_of(joined)}"
  if own is none or own == staff.role_of(joined) { return remark }
  "{remark} ({role_text(own)} if it's split off)"
}
