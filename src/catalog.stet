// The shelf's folders, each with the labels that its path names, and the kind of each label.
import ./inference { Guess }
import ./labels { Labels }
import ./listing { Document, Listing }
import ./names { Id, Kind }
import ./nesting { Nesting }
import ./outline { Outline }
import ./shelf_paths

// `labels` has one item for each name in `path`, from the top down.
pub data Folder { path: Text, labels: List<Id>, documents: List<Document> }

pub type Catalog {
  pub readonly folders: List<Folder>,
  pub readonly staff: Labels,
  pub readonly nesting: Nesting,
  // Every label that a folder is under, and the spelling to show for it.
  pub readonly spellings: Map<Id, Text>,
  // This is private so that no other module can take a guess over staff's word.
  guesses: Map<Id, Guess>,
}
  claim @folders.all_distinct(folder => folder.path)
  claim @nesting.follows(@staff)
  // A folder's labels are the names in its own path, after staff's joins.
  claim every folder in @folders {
    folder.labels == shelf_paths.names_in(folder.path).map(name => @staff.label_of(names.id(name)))
  }

// What a label is, and on whose word.
pub type Standing = labelled(Kind) | ignored | inferred(Guess) | unplaced

pub fn Catalog.new(found: Listing, take staff: Labels) -> Catalog {
  claim identical(result.staff, old staff)

  // It has every folder that was found, with all of its documents, and nothing else.
  claim result.folders.size == found.folders.size
  claim every at, entry in found.folders.entry_list() {
    result.folders[at].path == entry.key and result.folders[at].documents == entry.value
  }

  folders = found.folders.map((path, documents) => Folder {
    path,
    labels: shelf_paths.names_in(path).map(name => staff.label_of(names.id(name))),
    documents,
  })

  guesses = inference.infer(Outline(folders.map(folder => folder.labels)), staff)
  nesting = Nesting(staff) catch _ { panic("labels with a loop aren't loaded") }
  var spellings = choose_spellings(folders, staff)
  for label in nesting.around(spellings.keys()) {
    if not spellings.has(label) { spellings[label] = staff.spelling_of(label) }
  }

  Catalog { spellings, folders, staff, nesting, guesses }
}

// Chooses the spelling that most folders use, and for joined names, one of the name staff kept.
fn choose_spellings(folders: [Folder], staff: Labels) -> Map<Id, Text> {
  var uses = Map<Id, Map<Text, Int>>()
  for folder in folders {
    label = folder.labels.last() else continue
    (_, name) = shelf_paths.split_path(folder.path)
    edit counts = uses.get_or_insert(label, Map())
    if names.id(name) == label { counts.increment(names.tidy(name)) }
  }

  Map.of_pairs(uses.map((label, counts) => {
    (label, counts.entry_list().max_by(entry => entry.value)?.key else staff.spelling_of(label))
  }))
}

pub fn Catalog.standing(self, label: Id) -> Standing {
  claim if @staff.role_of(label) is some(:kind(kind)) { result == :labelled(kind) }
  claim if @staff.role_of(label) is some(:ignored) { result is :ignored }

  // A label is only left to inference if staff have said nothing of any name that's under it.
  claim every name, _ in @staff.roles {
    if @staff.label_of(name) == label { result is :labelled(_) | :ignored }
  }

  match @staff.role_of(label) {
    some(:kind(kind)) => :labelled(kind)
    some(:ignored) => :ignored
    none => if @guesses.get(label) is some(guess) { :inferred(guess) } else { :unplaced }
  }
}

pub fn Catalog.kind_of(self, label: Id) -> Kind? {
  // What staff said stands, whatever inference came up with.
  claim if @staff.role_of(label) is some(:kind(kind)) { result == kind }
  claim if @staff.role_of(label) is some(:ignored) { result is none }

  // A guess that the survey shows is also the kind that's browsed by and flagged.
  claim if @standing(label) is :inferred(guess) { result == guess.kind }
  claim if @standing(label) is :unplaced { result is none }

  match @standing(label) {
    :labelled(kind) => kind
    :inferred(guess) => guess.kind
    :ignored | :unplaced => none
  }
}

// Returns the kinds that staff have named, in alphabetical order.
pub fn Catalog.kinds(self) -> List<Kind> {
  // The reports go through these kinds, so one that was missing would hide its labels.
  claim every name: Id {
    if @staff.role_of(name) is some(:kind(kind)) { result.has(kind) }
  }

  used = @staff.roles.filter_map((name, role) => {
    if role is :kind(kind) and not @staff.joins.has(name) { kind } else { none }
  })

  Set.of(used).keys().sorted_by(kind => names.sort_key(kind.text))
}

// Tells whether any folder is under this name's label.
pub fn Catalog.has_name(self, name: Id) -> Bool { @spellings.has(@staff.label_of(name)) }

// Returns known names that pass the test, including all that are on the shelf or have a kind. One
// may come twice.
pub fn Catalog.names_where(self, passes: pure fn(Id) -> Bool) -> List<Id> {
  claim every name in result { passes(name) }
  claim every name: Id {
    if passes(name) and (@has_name(name) or @kind_of(@staff.label_of(name)) is not none) {
      result.has(name)
    }
  }

  keys_where(@spellings, passes)
    + keys_where(@guesses, passes)
    + keys_where(@staff.roles, passes)
    + keys_where(@staff.joins, passes)
}

fn keys_where<T>(map: Map<Id, T>, passes: pure fn(Id) -> Bool) -> List<Id> {
  map.filter_map((name, _) => if passes(name) { name } else { none })
}

// A known name that isn't a label on the shelf came from staff, so they've spelled it.
pub fn Catalog.spelling_of(self, name: Id) -> Text {
  @spellings.get(name) else @staff.spelling_of(name)
}

// Returns the labels in alphabetical order.
pub fn Catalog.sorted(self, labels: [Id]) -> List<Id> {
  keyed = labels.map(label => (names.sort_key(@spellings[label]), label))
  keyed.sorted_by(((key, _)) => (key.0[..], key.1[..])).map(((_, label)) => label)
}

pub fn Catalog.spelled(self, labels: [Id]) -> List<Text> { labels.map(label => @spellings[label]) }

pub fn Catalog.subject(self, chosen: [Id]) -> Text {
  if chosen.is_empty() { return "The whole shelf" }
  @spelled(chosen).join(" + ")
}

pub spec fn Catalog.is_under(self, folder: Folder, label: Id) -> Bool {
  @nesting.is_under(folder.labels, label)
}

pub spec fn Catalog.is_under_kind(self, folder: Folder, kind: Kind) -> Bool {
  any label: Id { @is_under(folder, label) and @kind_of(label) == kind }
}

// Returns the labels on the folder's path, and all that they lie within.
pub fn Catalog.labels_over(self, folder: Folder) -> Set<Id> {
  claim every label: Id { result.has(label) == @is_under(folder, label) }

  @nesting.around(folder.labels)
}

// Returns the folders that are under all the chosen labels.
pub fn Catalog.narrow(self, folders: [Folder], chosen: [Id]) -> List<Folder> {
  claim every folder in result {
    folders.has(folder) and every label in chosen { @is_under(folder, label) }
  }

  claim every folder in folders {
    if every label in chosen { @is_under(folder, label) } { result.has(folder) }
  }

  // No folder is listed twice.
  claim if folders.all_distinct(folder => folder.path) {
    result.all_distinct(folder => folder.path)
  }

  // Searching down from each choice follows a long chain once, and not once for each folder.
  wanted = chosen.map(label => @nesting.inside([label]))
  folders.filter(folder => wanted.all(labels => folder.labels.any(label => labels.has(label))))
}

// Narrowing by one choice and then another gives the same folders in either order.
pub proof fn order_of_choices_is_ignored(
  shelf: Catalog,
  folders: [Folder],
  first: [Id],
  second: [Id],
  folder: Folder,
) {
  claim shelf.narrow(shelf.narrow(folders, first), second).has(folder)
    == shelf.narrow(shelf.narrow(folders, second), first).has(folder)
}

pub fn count_documents(folders: [Folder]) -> Int { folders.sum(folder => folder.documents.size) }

// Counts the documents under each label. One that's under a label in two ways counts once.
pub fn Catalog.count_by_label(self) -> Map<Id, Int> {
  claim every label: Id {
    (result.get(label) else 0)
      == @folders.sum(folder => if @is_under(folder, label) { folder.documents.size } else { 0 })
  }

  var counts = Map<Id, Int>()
  for folder in @folders {
    for label in @labels_over(folder) { counts.get_or_insert(label, 0) += folder.documents.size }
  }

  counts
}
