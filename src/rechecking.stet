// Checks that a walk found the shelf as it stood at one moment. A walk says nothing of what's moved
// from a folder that it hasn't reached into one that it has passed.
part of listing

// A folder gets a new stamp when it's replaced, or a name in it comes or goes.
data Stamp { device: Int, inode: Int, modified: FileTime, changed: FileTime }

fn Stamp.of(details: Metadata) -> Stamp {
  Stamp {
    device: details.device,
    inode: details.inode,
    modified: details.modified,
    changed: details.changed,
  }
}

// A second change within a tick of the disk's clock can leave the stamp as it was.
fn Stamp.may_hide_change(self, since: Moment) -> Bool {
  tick = if @changed.subsecond_nanos % 10_000_000 == 0 { 2s } else { 20ms }
  @changed.moment() + tick >= since
}

// Returns none if the folder has gone, or can't be looked at.
fn stamp_now(top: io.Folder, path: Str) -> Stamp? {
  Stamp.of(try (file_details.metadata_in(top, path) catch _ { return none }))
}

fn Walk.is_current(self, top: io.Folder) -> Bool {
  // A new stamp may only mean that a hidden file was saved, such as the labels.
  touched = @touched(top)
  recent = @stamps.filter_map(((path, stamp)) => if stamp.may_hide_change(@started) {
    copy path
  } else {
    none
  })

  doubtful = Set.of(touched + recent)
  if not @hold_together(top, doubtful.difference(@failed).keys()) { return false }

  // Something could have left those for another folder, just before they were listed again.
  touched.is_empty() or Set.of(touched).has_all(Set.of(@touched(top)))
}

// Returns the folders that have new stamps. On one core, this would add a third to a search's time.
fn Walk.touched(self, top: io.Folder) -> List<Text> {
  cores
    .map(@stamps.chunks(4096).list(), batch => touched_among(top, batch))
    .flat_map(paths => paths)
}

// A path that's too long for one system call is slow to look up, so a folder is kept open each time
// that it grows by this many bytes.
const stage_bytes = 2048

type Stage { prefix: Text, folder: io.Folder }

fn touched_among(top: io.Folder, stamps: [(Text, Stamp)]) -> List<Text> {
  var touched = List<Text>(), stages = List<Stage>()
  for (path, stamp) in stamps {
    while stages.last() is some(stage) and not path.starts_with(stage.prefix) { _ = stages.pop() }
    from = if stages.last() is some(stage) { stage.folder } else { top }
    rest = path[(stages.last()?.prefix.size else 0)..]
    if stamp_now(from, rest) != stamp {
      touched.push(path)
    } else if rest.size > stage_bytes {
      folder = from.subfolder(rest) catch _ { continue }
      stages.push(Stage { prefix: "{path}/", folder })
    }
  }

  touched
}

// A long listing can miss a name that's being changed, so one that's disturbed is repeated.
const max_listings = 16

// Tells whether these folders all hold what the walk found, at one moment. One of them may be
// changing even then, as the top is while labels are saved, since a move out of it would touch two.
fn Walk.hold_together(self, top: io.Folder, paths: [Text]) -> Bool {
  var was_calm = false
  for _ in 0..max_listings {
    before = paths.map(path => (path, stamp_now(top, path)))
    if not paths.all(path => @holds(top, path) catch _ { false }) { return false }
    disturbed = before.count(((path, stamp)) => stamp_now(top, path) != stamp)
    if disturbed == 0 { return true }
    if disturbed == 1 { was_calm = true }
  }

  was_calm
}

fn Walk.holds(self, top: io.Folder, path: Str) -> Bool {
  if path.is_empty() { @matches(top, path) } else { @matches(top.subfolder(path), path) }
}

// Tells whether the folder has the documents that the walk found at `path`, and no new folder.
fn Walk.matches(self, folder: io.Folder, path: Str) -> Bool {
  :ok(entries) = FileInfo.read_folder(folder.handle) else return false
  var documents = Set<Text>()
  for entry in entries {
    inner = join_path(path, entry.text())
    if is_hidden(entry.name) or @failed.has(inner) { continue }
    kind = if entry.kind is :unknown {
      file_details.metadata_in(folder, entry.text())?.kind else return false
    } else {
      entry.kind
    }

    if kind is :folder and not @listing.folders.has(inner) { return false }
    if kind is :file | :link { documents.add(entry.text()) }
  }

  documents == Set.of(@listing.folders[path].map(document => document.name))
}
