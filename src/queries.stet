// What the commands that only read have in common. Each reads the shelf afresh, so no answer is
// stale.
import ./callers { is_wanted, select }
import ./catalog { Catalog, Folder }
import ./hints
import ./labels_file
import ./listing { Document }
import ./lookup { label_meant }
import ./names { Id, Kind }

// A name that the user asked for and that isn't on the shelf, or a caller's that has no kind.
pub data NotFound { message: Text }

pub NotFound is Shown {
  fn text(self) -> Text { @message }
}

// Builds the catalog, and adds a message to `problems` for each part that couldn't be read.
pub fn open(shelf: Path, edit problems: List<Text>) -> Catalog {
  claim never uses files except [files.read]

  found = listing.read_shelf(shelf)
  problems.extend(found.problems)
  Catalog(found, labels_file.load(shelf))
}

pub fn labels_named(shelf: Catalog, spellings: [Text]) -> List<Id> {
  // A name that's typed in full becomes a label just as a folder's name does.
  claim if every each in spellings { shelf.has_name(names.id(each)) } {
    succeeds and result == spellings.map(each => shelf.staff.label_of(names.id(each)))
  }

  claim succeeds
    == every each in spellings { label_meant(shelf, :subject, names.id(each)) is not none }
  claim if succeeds {
    result.size == spellings.size
      and every at, each in spellings { label_meant(shelf, :subject, names.id(each)) == result[at] }
  }

  spellings.map(spelling => {
    label_meant(shelf, :subject, names.id(spelling)) else {
      meant = lookup.meanings(shelf, :subject, names.id(spelling))
      fail NotFound { message: hints.no_such_name(shelf, spelling, meant) }
    }
  })
}

pub fn callers_named(shelf: Catalog, spellings: [Text]) -> List<Id> {
  claim if every each in spellings {
    shelf.kind_of(shelf.staff.label_of(names.id(each))) is not none
  } {
    succeeds and result == spellings.map(each => shelf.staff.label_of(names.id(each)))
  }

  claim succeeds
    == every each in spellings { label_meant(shelf, :caller, names.id(each)) is not none }
  claim if succeeds {
    result.size == spellings.size
      and every at, each in spellings { label_meant(shelf, :caller, names.id(each)) == result[at] }
  }

  claim if succeeds {
    every label in result { shelf.kind_of(label) is not none }
  }

  spellings.map(spelling => {
    label_meant(shelf, :caller, names.id(spelling))
      else fail NotFound { message: no_such_caller(shelf, spelling) }
  })
}

fn no_such_caller(shelf: Catalog, spelling: Str) -> Text {
  typed = names.id(spelling)
  if shelf.has_name(typed) { return needs_kind(spelling) }
  rivals = lookup.meanings(shelf, :caller, typed)
  if rivals.is_empty() and label_meant(shelf, :subject, typed) is not none {
    return needs_kind(shelf.spelling_of(lookup.meanings(shelf, :subject, typed)[0]))
  }

  "{needs_kind(spelling)}: {hints.no_such_name(shelf, spelling, rivals)}"
}

fn needs_kind(spelling: Str) -> Text { "--for needs a name with a kind, and {spelling} has none" }

// A kind that's named twice counts once.
pub fn kinds_named(shelf: Catalog, spellings: [Text]) -> List<Kind> {
  known = shelf.kinds()
  kinds = spellings.map(spelling => {
    typed = names.kind(spelling)
    lookup.kind_meant(known, typed) else fail NotFound { message: no_such_kind(known, typed) }
  })

  Set.of(kinds).keys()
}

fn no_such_kind(known: [Kind], typed: Kind) -> Text {
  if known.is_empty() { return "no kind is named {typed.text}" }
  "no kind is named {typed.text}. The kinds are {known.map(kind => kind.text).join(", ")}"
}

// Returns the paths of the documents that are under all the chosen labels and apply to the callers,
// starting from the folder `top`.
pub fn find(shelf: Catalog, chosen: [Id], callers: [Id], top: Str) -> List<Text> {
  // No document is missed.
  claim every folder in shelf.folders {
    if is_wanted(shelf, folder, chosen, callers) {
      every document in folder.documents { result.has(full_path(top, folder, document)) }
    }
  }

  // Nothing comes from a folder that isn't wanted.
  claim every path in result {
    any folder in shelf.folders {
      is_wanted(shelf, folder, chosen, callers)
        and any document in folder.documents { path == full_path(top, folder, document) }
    }
  }

  claim result.size == select(shelf, chosen, callers).sum(folder => folder.documents.size)

  folders = select(shelf, chosen, callers)
  var paths = List<Text>()
  for at, folder in folders {
    invariant every done in folders[..at] {
      every document in done.documents { paths.has(full_path(top, done, document)) }
    }

    paths.append(folder.documents.map(document => full_path(top, folder, document)))
  }

  paths
}

fn full_path(top: Str, folder: Folder, document: Document) -> Text {
  "{top.trim_suffix("/")}/{listing.join_path(folder.path, document.name)}"
}
