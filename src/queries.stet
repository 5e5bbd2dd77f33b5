// What the commands that only read have in common. Each reads the shelf afresh, so no answer is
// stale.
import ./callers { is_wanted, select }
import ./catalog { Catalog, Folder }
import ./labels_file
import ./listing { Document }
import ./names { Id }
import ./shelf_paths

// Builds the catalog, and adds a message to `problems` for each part that couldn't be read.
pub fn open(shelf: Path, edit problems: List<Text>) -> Catalog {
  claim never uses files except [files.read]

  found = listing.read_shelf(shelf)
  problems.extend(found.problems)
  Catalog(found, labels_file.load(shelf))
}

// Returns the paths of the documents that are under all the chosen labels and apply to the callers,
// starting from the folder `top`.
pub fn find(shelf: Catalog, chosen: [Id], callers: [Id], top: Str) -> List<Text> {
  // No document is missed.
  claim every folder in shelf.folders {
    if is_wanted(shelf, folder, chosen, callers) {
      every document in folder.documents { result.has(full_path(top, folder, document)) }
    }
  }

  // Nothing comes from a folder that isn't wanted.
  claim every path in result {
    any folder in shelf.folders {
      is_wanted(shelf, folder, chosen, callers)
        and any document in folder.documents { path == full_path(top, folder, document) }
    }
  }

  claim result.size == select(shelf, chosen, callers).sum(folder => folder.documents.size)

  folders = select(shelf, chosen, callers)
  var paths = List<Text>()
  for at, folder in folders {
    invariant every done in folders[..at] {
      every document in done.documents { paths.has(full_path(top, done, document)) }
    }

    paths.append(folder.documents.map(document => full_path(top, folder, document)))
  }

  paths
}

fn full_path(top: Str, folder: Folder, document: Document) -> Text {
  "{top.trim_suffix("/")}/{shelf_paths.join_path(folder.path, document.name)}"
}
