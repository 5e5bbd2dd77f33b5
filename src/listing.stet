// Lists the folders and documents on a shelf. It never opens a document or follows a link.
part rechecking

import cores
import file_details
import file_trees
import io
import system { FileTime }
import unix { FileInfo, Metadata }
import ./shelf_paths { join_path, split_path }

// A file, or a symbolic link to anything. Names are in `system.decode_file_name`'s form.
pub data Document { name: Text, is_link: Bool = false }

pub data Listing {
  // The documents directly in each folder, by its path below the shelf. A folder comes before
  // those inside it.
  folders: Map<Text, List<Document>>,
  // A message for each part of the shelf that couldn't be read.
  problems: List<Text> = [],
}

// How often a shelf that keeps changing is walked, before the search settles for a warning.
const max_walks = 3

pub fn read_shelf(shelf: Path) -> Listing {
  claim if succeeds and result.problems.is_empty() {
    Listing.add never failed and last Walk.saw_whole_shelf returned true
  }

  top = io.Folder.open_to_read(shelf)
  var walks = 0
  loop {
    var done = walk(top)
    walks += 1
    if done.saw_whole_shelf(top) { return done.listing }
    if walks == max_walks or not done.listing.problems.is_empty() {
      done.listing.problems.push("the shelf changed while it was being read")
      return done.listing
    }
  }
}

// What a walk found, and what it takes to check that later.
data Walk {
  listing: Listing,
  started: Moment,
  // Each folder's stamp, from just before it was listed.
  stamps: List<(Text, Stamp)>,
  // The paths that couldn't be read, and so are among the problems already.
  failed: Set<Text> = Set(),
}

fn walk(top: io.Folder) -> Walk {
  claim if succeeds and result.listing.problems.is_empty() { Listing.add never failed }

  var done = Walk {
    listing: Listing { folders: Map() },
    started: Clock.now(),
    stamps: [("", Stamp.of(file_details.metadata_of(top)))],
  }

  done.listing.folders[""] = []
  file_trees.walk_in(top, entry => {
    if is_hidden(entry.name) { return :skip }
    done.listing.add(entry) catch e {
      done.listing.problems.push("{e}")
      done.failed.add(system.decode_file_name(entry.relative_path))
    }

    if entry.event is :found(:folder) {
      details = file_trees.metadata_of(entry) else panic("the walk keeps a folder's metadata")
      done.stamps.push((system.decode_file_name(entry.relative_path), Stamp.of(details)))
    }

    :enter
  })

  done
}

fn is_hidden(name: [u8]) -> Bool { name.starts_with(".") }

fn Listing.add(edit self, entry: file_trees.WalkEntry) {
  claim fails == (entry.event is :failed(_) | :found(:unknown))

  // Each folder, file or link that the walk reports is recorded.
  spec found = system.escaped_name(entry.relative_path)
  claim if entry.event is :found(:folder) { @folders.has(found) }
  claim if entry.event is :found(:file | :link) {
    (@folders.get(split_path(found).0) else []).has(Document {
      name: split_path(found).1,
      is_link: entry.event is :found(:link),
    })
  }

  path = system.decode_file_name(entry.relative_path)
  match entry.event {
    :found(:folder) => @folders[path] = []
    :found(:file) => @add_document(path, is_link: false)
    :found(:link) => @add_document(path, is_link: true)
    :failed(reason) => fail file_trees.error_at(entry, reason)
    :found(:unknown) => fail file_trees.error_at(entry, :unsupported)
    :found(:pipe | :socket | :char_device | :block_device) | :leaving(_) => {}
  }
}

pub fn Listing.add_document(edit self, path: Str, is_link: Bool) {
  // The document goes in its own folder, and displaces nothing.
  claim @folders.get(split_path(path).0)
    == ((old @folders).get(split_path(path).0) else [])
      + [Document { name: split_path(path).1, is_link }]
  claim every other: Text {
    other == split_path(path).0 or @folders.get(other) == (old @folders).get(other)
  }

  (folder, name) = split_path(path)
  @folders.get_or_insert(folder, []).push(Document { name, is_link })
}
