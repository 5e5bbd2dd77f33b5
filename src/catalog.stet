// The shelf's folders, each with the labels that its path names, so that nesting order is gone.
import ./labels { Labels }
import ./listing { Document, Listing }
import ./names { Id }

// `labels` has one item for each name in `path`, from the top down.
pub data Folder { path: Text, labels: List<Id>, documents: List<Document> }

pub data Catalog { folders: List<Folder> }

pub fn Catalog.new(found: Listing, staff: Labels) -> Catalog {
  Catalog {
    folders: found.folders.map((path, documents) => Folder {
      path,
      labels: if path.is_empty() {
        []
      } else {
        path.split('/').map(name => staff.label_of(names.id(name)))
      },
      documents,
    }),
  }
}

// Returns the folders whose paths name all the chosen labels.
pub fn narrow(folders: [Folder], chosen: [Id]) -> List<Folder> {
  claim every folder in result {
    folders.has(folder) and every label in chosen { folder.labels.has(label) }
  }

  claim every folder in folders {
    if every label in chosen { folder.labels.has(label) } { result.has(folder) }
  }

  folders.filter(folder => chosen.all(label => folder.labels.has(label)))
}
