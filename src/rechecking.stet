// Checks that a walk found the shelf as it stood at one moment. A walk alone can't tell, since it
// misses whatever is moved from a folder that it hasn't reached into one that it has passed.
//
// Why the check is enough:
// 1. Whatever comes, goes or moves changes the stamp of each folder that it enters or leaves, and
//    the walk took each stamp before it listed that folder. So a folder that still has its stamp
//    has held the same names all along, unless the stamp was too recent to show a second change.
// 2. The other folders are in doubt, but may only have had a hidden file saved, such as the labels.
//    So they're listed again and compared with the walk. A folder that has gone fails that itself.
// 3. Those listings come one after another, so a move between two of the folders could fool them.
//    But it would change both stamps, so a round of listings needs to see at most one change.
// 4. Before that round, something could have left one of them for a folder that had passed step 1.
//    So if any stamp had changed, all are read once more, and no other may have.
//
// README.md lists the moves that still can't be noticed.
part of listing

// A folder gets a new stamp when it's replaced, or a name in it comes or goes.
data Stamp { device: Int, inode: Int, modified: FileTime, changed: FileTime }

fn Stamp.of(details: Metadata) -> Stamp {
  Stamp {
    device: details.device,
    inode: details.inode,
    modified: details.modified,
    changed: details.changed,
  }
}

// Linux takes file times from a clock that ticks every 10 ms at the slowest. This allows twice
// that.
const fine_tick = 20ms

// Some disks keep coarser times, and FAT's steps are the longest.
const coarse_tick = 2s

// Those disks keep nothing finer than a hundredth of a second, which is how they're recognized.
const hundredth_in_nanos = 10_000_000

// A second change within a tick of the disk's clock can leave the stamp as it was.
fn Stamp.is_too_recent(self, walk_started: Moment) -> Bool {
  is_coarse = @changed.subsecond_nanos % hundredth_in_nanos == 0
  @changed.moment() + (if is_coarse { coarse_tick } else { fine_tick }) >= walk_started
}

// Returns none if the folder has gone, or can't be looked at.
fn stamp_now(top: io.Folder, path: Str) -> Stamp? {
  Stamp.of(try (file_details.metadata_in(top, path) catch _ { return none }))
}

// Makes the whole check.
fn Walk.saw_whole_shelf(self, top: io.Folder) -> Bool {
  touched = @touched(top)
  recent = @stamps.filter_map(((path, stamp)) => {
    if stamp.is_too_recent(@started) { copy path } else { none }
  })

  doubtful = Set.of(touched + recent).difference(@failed).keys()
  if not @relisting_agrees(top, doubtful) { return false }

  // This is step 4.
  touched.is_empty() or Set.of(touched).has_all(Set.of(@touched(top)))
}

// Returns the folders that have new stamps. On one core, this would add a third to a search's time.
fn Walk.touched(self, top: io.Folder) -> List<Text> {
  cores
    .map(@stamps.chunks(4096).list(), batch => touched_among(top, batch))
    .flat_map(paths => paths)
}

// A path that's too long for one system call is slow to look up, so a folder is kept open each time
// that it grows by this many bytes.
const stage_bytes = 2048

type Stage { prefix: Text, folder: io.Folder }

fn touched_among(top: io.Folder, stamps: [(Text, Stamp)]) -> List<Text> {
  var touched = List<Text>(), stages = List<Stage>()
  for (path, stamp) in stamps {
    while stages.last() is some(stage) and not path.starts_with(stage.prefix) { _ = stages.pop() }
    from = if stages.last() is some(stage) { stage.folder } else { top }
    rest = path[(stages.last()?.prefix.size else 0)..]
    if stamp_now(from, rest) != stamp {
      touched.push(path)
    } else if rest.size > stage_bytes {
      folder = from.subfolder(rest) catch _ { continue }
      stages.push(Stage { prefix: "{path}/", folder })
    }
  }

  touched
}

// A long listing can miss a name that's being changed, so a round that sees a change is repeated.
const max_rounds = 16

// Does steps 2 and 3. If no round is free of changes, it settles for one in which a single folder
// changed, as the top does while labels keep being saved.
fn Walk.relisting_agrees(self, top: io.Folder, paths: [Text]) -> Bool {
  var had_round_with_one_change = false
  for _ in 0..max_rounds {
    before = paths.map(path => (path, stamp_now(top, path)))
    if not paths.all(path => @has_same_names(top, path) catch _ { false }) { return false }
    changes = before.count(((path, stamp)) => stamp_now(top, path) != stamp)
    if changes == 0 { return true }
    if changes == 1 { had_round_with_one_change = true }
  }

  had_round_with_one_change
}

// Tells whether the folder at `path` has the documents that the walk found there, and no new
// folder.
fn Walk.has_same_names(self, top: io.Folder, path: Str) -> Bool {
  below = if path.is_empty() { none } else { some(top.subfolder(path)) }
  folder = if below is some(opened) { opened } else { top }
  :ok(entries) = FileInfo.read_folder(folder.handle) else return false
  var documents = Set<Text>()
  for entry in entries {
    inner = join_path(path, entry.text())
    if is_hidden(entry.name) or @failed.has(inner) { continue }
    kind = if entry.kind is :unknown {
      file_details.metadata_in(folder, entry.text())?.kind else return false
    } else {
      entry.kind
    }

    if kind is :folder and not @listing.folders.has(inner) { return false }
    if kind is :file | :link { documents.add(entry.text()) }
  }

  documents == Set.of(@listing.folders[path].map(document => document.name))
}
