// The `browse` command, which narrows the catalog, and shows what's left in any order.
import ./callers { is_general, select }
import ./catalog { Catalog, Folder }
import ./flags
import ./names { Id, Kind }
import ./report { Report }
import ./shelf_paths

// With an order, shows the documents as if everyone had nested their folders that way. Without one,
// shows what else they could be narrowed by.
pub fn browse(shelf: Catalog, chosen: [Id], callers: [Id], order: [Kind]) -> Report {
  var out = Report()
  folders = select(shelf, chosen, callers).filter(folder => not folder.documents.is_empty())
  out.add("{subject(shelf, chosen, callers)}: {report.documents(catalog.count_documents(folders))}")
  if folders.is_empty() { return out }

  if not order.is_empty() {
    out.add("")
    add_tree(edit out, shelf, folders, callers, order, "")
    return out
  }

  if not chosen.is_empty() or not callers.is_empty() {
    out.heading("Documents")
    add_documents(edit out, shelf, folders, callers, "  ")
  }

  for kind in shelf.kinds() {
    counts = count_by_kind(shelf, folders, kind)
    choices = in_order(shelf, counts.keys())
      .filter(label => { not (label is some(known) and chosen.has(known)) })

    if choices.all(label => label is none) { continue }
    out.section("Narrow by {kind.text}", choices.map(label => {
      [title(shelf, kind, label), "{counts[label]}"]
    }))
  }

  out
}

fn subject(shelf: Catalog, chosen: [Id], callers: [Id]) -> Text {
  if callers.is_empty() { return shelf.subject(chosen) }
  spelled = callers.map(label => shelf.spelling_of(label))
  "{shelf.subject(chosen)}, for {spelled.join(" + ")}"
}

// This doesn't build the groups, which would copy a folder for each label in a chain above it.
fn count_by_kind(shelf: Catalog, folders: [Folder], kind: Kind) -> Map<Id?, Int> {
  var counts = Map<Id?, Int>()
  for folder in folders {
    for label in headings(shelf, folder, kind) {
      counts.get_or_insert(label, 0) += folder.documents.size
    }
  }

  counts
}

// Lists each folder under each of its labels of this kind, outer ones too, or else under none.
fn group_by_kind(shelf: Catalog, folders: [Folder], kind: Kind) -> Map<Id?, List<Folder>> {
  claim every heading: Id? {
    (result.get(heading) else [])
      == folders.filter(folder => goes_under(shelf, folder, kind, heading))
  }

  claim every _, group in result { not group.is_empty() }

  // Grouping never hides a folder.
  claim every folder in folders {
    any _, group in result { group.has(folder) }
  }

  var groups = Map<Id?, List<Folder>>()
  for at, folder in folders {
    invariant every heading: Id? {
      (groups.get(heading) else [])
        == folders[..at].filter(done => goes_under(shelf, done, kind, heading))
    }

    spec before = groups
    under = headings(shelf, folder, kind)
    for label in under {
      invariant every heading: Id? {
        (groups.get(heading) else [])
          == (before.get(heading) else [])
            + if under.has(heading) and not _rest.has(heading) { [folder] } else { [] }
      }

      groups.get_or_insert(label, []).push(folder)
    }
  }

  groups
}

spec fn goes_under(shelf: Catalog, folder: Folder, kind: Kind, heading: Id?) -> Bool {
  match heading {
    some(label) => shelf.is_under(folder, label) and shelf.kind_of(label) == kind
    none => not shelf.is_under_kind(folder, kind)
  }
}

// Returns the headings that a folder goes under when the shelf is grouped by this kind.
fn headings(shelf: Catalog, folder: Folder, kind: Kind) -> Set<Id?> {
  // A path with two provinces is listed under both, and under no other.
  claim every label: Id {
    result.has(label) == (shelf.is_under(folder, label) and shelf.kind_of(label) == kind)
  }

  // No document drops out for lack of a province.
  claim result.has(none) == not shelf.is_under_kind(folder, kind)

  var found = Set<Id?>()
  for label in shelf.labels_over(folder) {
    if shelf.kind_of(label) == kind { found.add(label) }
  }

  if found.is_empty() { found.add(none) }
  found
}

fn in_order(shelf: Catalog, labels: [Id?]) -> List<Id?> {
  claim every label: Id? { result.has(label) == labels.has(label) }

  var ordered: List<Id?> = shelf.sorted(labels.filter_map(label => label)).map(label => some(label))
  if labels.has(none) { ordered.push(none) }
  ordered
}

fn title(shelf: Catalog, kind: Kind, label: Id?) -> Text {
  if label is some(known) { shelf.spellings[known] } else { "(no {kind.text})" }
}

fn add_tree(
  edit out: Report,
  shelf: Catalog,
  folders: [Folder],
  callers: [Id],
  order: [Kind],
  indent: Str,
) {
  kind = order.first() else return add_documents(edit out, shelf, folders, callers, indent)
  groups = group_by_kind(shelf, folders, kind)
  for label in in_order(shelf, groups.keys()) {
    out.add("{indent}{title(shelf, kind, label)} ({catalog.count_documents(groups[label])})")
    add_tree(edit out, shelf, groups[label], callers, order[1..], "{indent}  ")
  }
}

fn add_documents(edit out: Report, shelf: Catalog, folders: [Folder], callers: [Id], indent: Str) {
  for folder in folders {
    general = is_general(shelf, folder, callers)
    flag = flags.flag(shelf, folder)
    for document in folder.documents {
      var line = "{indent}{shelf_paths.join_path(folder.path, document.name)}"
      if document.is_link { line.add("  (link)") }
      if general { line.add("  (general)") }
      if flag is some(remark) { line.add("  {remark}") }
      out.add(line)
    }
  }
}
