// The `scattered` command, which shows where one subject is spread over several branches.
import ./catalog { Catalog, Folder }
import ./names { Id }
import ./nesting { Nesting }
import ./report { Report }
import ./shelf_paths

// A topmost folder that's under the whole subject. All that's below it is on that subject.
data Branch { labels: List<Id>, documents: Int = 0 }

// Shows the subject's branches, or with no subject, every label that has more than one.
pub fn scattered(shelf: Catalog, subject: [Id]) -> Report {
  if subject.is_empty() { return overview(shelf) }
  var branches = Map<Text, Branch>()
  for folder in shelf.narrow(shelf.folders, subject) {
    depth = branch_depth(shelf.nesting, folder.labels, subject) else panic("it's on the subject")
    add_folder(edit branches, folder, depth)
  }

  var out = Report()
  documents = report.documents(branches.values().sum(branch => branch.documents))
  summary =
    "{shelf.subject(subject)}: {documents} in {branches.size.with_noun("branch", "branches")}"
  if branches.is_empty() { out.add(summary) }
  out.section(summary, branches.map((path, branch) => {
    order = branch.labels.map(label => shelf.kind_of(label)?.text else "…").join(" > ")
    ["{path}/", "{branch.documents}", order]
  }))

  out
}

fn overview(shelf: Catalog) -> Report {
  var branches = Map<Id, Map<Text, Branch>>()
  for folder in shelf.folders {
    for label, depth in depths(shelf.nesting, folder.labels) {
      add_folder(edit branches.get_or_insert(label, Map()), folder, depth)
    }
  }

  var out = Report()
  several = shelf.sorted(branches.keys().filter(label => branches[label].size > 1))
    .sorted_by(label => -branches[label].size)
  for kind in shelf.kinds() {
    out.section(kind.text, several.filter(label => shelf.kind_of(label) == kind).map(label => {
      documents = branches[label].values().sum(branch => branch.documents)
      [shelf.spellings[label], "{branches[label].size} branches", report.documents(documents)]
    }))
  }

  if out.lines.is_empty() {
    out.add("No label of a known kind is in more than one branch")
  }

  out
}

// Counts the folder's documents in the branch that's this far down its path.
fn add_folder(edit branches: Map<Text, Branch>, folder: Folder, depth: Int) {
  if folder.documents.is_empty() { return }
  path = shelf_paths.names_in(folder.path)[..depth].join("/")
  edit branch =
    branches.get_or_insert_by(path, () => Branch { labels: copy folder.labels[..depth] })
  branch.documents += folder.documents.size
}

// Returns how many of the path's names it takes to be under the whole subject.
fn branch_depth(nesting: Nesting, path: [Id], subject: [Id]) -> Int? {
  claim (result is not none) == every label in subject { nesting.is_under(path, label) }

  // The branch is under the whole subject, and the folder above it isn't.
  claim if result is some(needed) {
    0 <= needed <= path.size and every label in subject { nesting.is_under(path[..needed], label) }
  }

  claim if result is some(needed) and needed > 0 {
    any label in subject { not nesting.is_under(path[..needed - 1], label) }
  }

  each_needs = depths(nesting, path)
  var depth = 0
  for label in subject { depth = max(depth, try each_needs.get(label)) }
  depth
}

// Returns the same for each label that the path is under.
fn depths(nesting: Nesting, path: [Id]) -> Map<Id, Int> {
  claim every label: Id { result.has(label) == nesting.is_under(path, label) }
  claim every label, needed in result {
    0 < needed <= path.size
      and nesting.is_in(path[needed - 1], label)
      and not nesting.is_under(path[..needed - 1], label)
  }

  var found = Map<Id, Int>()
  for at, name in path {
    for label in nesting.around([name]) {
      if not found.has(label) { found[label] = at + 1 }
    }
  }

  found
}
