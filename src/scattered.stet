// The `scattered` command, which shows where one subject is spread over several branches.
import ./catalog { Catalog, Folder }
import ./listing
import ./names { Id }
import ./report { Report }

// A topmost folder whose path names the whole subject. All that's below it is on that subject.
data Branch { labels: List<Id>, documents: Int = 0 }

// Shows the subject's branches, or with no subject, every label that has more than one.
pub fn scattered(shelf: Catalog, subject: [Id]) -> Report {
  if subject.is_empty() { return overview(shelf) }
  var branches = Map<Text, Branch>()
  for folder in shelf.folders { add_folder(edit branches, folder, subject) }

  var out = Report()
  documents = report.documents(branches.values().sum(branch => branch.documents))
  summary =
    "{shelf.subject(subject)}: {documents} in {branches.size.with_noun("branch", "branches")}"
  if branches.is_empty() { out.add(summary) }
  out.section(summary, branches.map((path, branch) => {
    order = branch.labels.map(label => shelf.kind_of(label)?.text else "…").join(" > ")
    ["{path}/", "{branch.documents}", order]
  }))

  out
}

fn overview(shelf: Catalog) -> Report {
  var branches = Map<Id, Map<Text, Branch>>()
  for folder in shelf.folders {
    for label in Set.of(folder.labels) {
      add_folder(edit branches.get_or_insert(label, Map()), folder, [label])
    }
  }

  var out = Report()
  several = shelf.sorted(branches.keys().filter(label => branches[label].size > 1))
    .sorted_by(label => -branches[label].size)
  for kind in shelf.kinds() {
    out.section(kind.text, several.filter(label => shelf.kind_of(label) == kind).map(label => {
      documents = branches[label].values().sum(branch => branch.documents)
      [shelf.spellings[label], "{branches[label].size} branches", report.documents(documents)]
    }))
  }

  if out.lines.is_empty() {
    out.add("No label of a known kind is in more than one branch")
  }

  out
}

// Counts the folder's documents in its branch, if it's on the subject.
fn add_folder(edit branches: Map<Text, Branch>, folder: Folder, subject: [Id]) {
  if folder.documents.is_empty() { return }
  depth = branch_depth(folder.labels, subject) else return
  path = listing.names_in(folder.path)[..depth].join("/")
  edit branch =
    branches.get_or_insert_by(path, () => Branch { labels: copy folder.labels[..depth] })
  branch.documents += folder.documents.size
}

// Returns how many of the path's names it takes to name the whole subject.
fn branch_depth(path: [Id], subject: [Id]) -> Int? {
  claim (result is not none) == every label in subject { path.has(label) }

  // The branch names the whole subject, and the folder above it doesn't.
  claim if result is some(needed) {
    0 <= needed <= path.size and every label in subject { path[..needed].has(label) }
  }

  claim if result is some(needed) and needed > 0 {
    any label in subject { not path[..needed - 1].has(label) }
  }

  var depth = 0
  for label in subject { depth = max(depth, (try path.find(label)) + 1) }
  depth
}
