// Saves staff's labels at the top of the shelf, where everyone who uses it shares them.
part regrouping, sharing

import backoff { Backoff }
import file_changes { SaveOptions }
import file_details
import io
import system { Disk, FileId, FsError, OpenFile }
import tasks
import unix { FileControl, FileInfo, Metadata }
import ./access_lists { AccessList }
import ./labels { Labels }
import ./labels_format { Damaged, decode, encode }

const file_name = ".shelf-labels.json"

fn path_on(shelf: Path) -> Path { "{shelf}/.shelf-labels.json" }

// Returns the labels file's path. It may be a link, so that shelves can share labels, but following
// one mustn't open an advice file, or take labels that are out of reach for no labels.
fn locate(shelf: Path) -> Path {
  claim if succeeds { result == path_on(shelf) }

  path = path_on(shelf)
  if file_details.metadata(path, follow: false) is some(found) and found.kind is not :file {
    if io.stat(path)?.kind is not some(:file) {
      fail Damaged { reason: "it isn't a file, or a link to one" }
    }

    if io.is_within(path, shelf) {
      fail Damaged { reason: "it's a link to another file on the shelf" }
    }
  }

  path
}

pub fn load(shelf: Path) -> Labels {
  path = locate(shelf)
  decode(io.read(path) catch io.Error { reason: :missing, .. } {
    // A shelf that was renamed during the search took its labels with it.
    if not io.exists(shelf) { fail io.error(shelf, :missing) }
    return Labels()
  })
}

// The labels after a change, and any warning on who can use the file.
pub data Changed { staff: Labels, warnings: List<Text> }

// Changes the saved labels. Other runs wait their turn. Nothing is saved if `edit_labels` fails or
// puts a label within itself, or if the file is damaged.
pub fn change<E>(shelf: Path, edit_labels: fn(edit Labels) fails E) -> Changed {
  var retries = Backoff(max_attempts: 8, first_delay: 10ms)
  loop {
    return try_change(shelf, edit_labels) catch io.Error(e) {
      // A colleague's draft is private for an instant, and a run that finds it then is denied.
      if e.reason is :changed | :denied and retries.wait() { continue }
      fail e
    }
  }
}

// Creates the file if there's none, and otherwise replaces it.
fn try_change<E>(shelf: Path, edit_labels: fn(edit Labels) fails E) -> Changed {
  path = locate(shelf)
  var staff = Labels()
  if not io.exists(path) {
    edit_labels(edit staff)
    match create(path, encode(staff)) {
      :created(reach) => return Changed { staff, warnings: reach.warnings() }
      :colleague_was_first => {}
    }
  }

  reach = update(path, contents => {
    staff = decode(contents)
    edit_labels(edit staff)
    encode(staff)
  })

  Changed { staff, warnings: reach.warnings() }
}

type Creation = created(Reach) | colleague_was_first

// The file is shared before it gets its name, so a crash can't leave one that locks colleagues out.
fn create(path: Path, contents: [u8]) -> Creation {
  file_details.with_parent(path, (top, name) => {
    file_changes.with_uncommitted_file_in(top, name, SaveOptions { overwrite: :nothing }, draft => {
      reach = share_like_folder(draft.file, top)
      if Disk.write_at(draft.file, 0, contents) is :failed(reason) { fail reason }
      draft.commit()
      Creation.created(reach)
    })
  }) catch io.Error { reason: :exists | :busy, .. } {
    :colleague_was_first
  }
}

// Replaces the file with what `revised` makes of it. It keeps its group, if the saver may give
// that.
fn update<E>(path: Path, revised: fn([u8]) -> List<u8> fails E) -> Reach {
  match update_in_own_group(path, revised) {
    :regrouped(reach) => reach
    :not_needed => {
      // Only `create` may make the file. It's missing if it was just removed, or its maker gave up.
      io.update(path, contents => revised(contents else fail io.error(path, :changed)))
      :complete
    }
  }
}
