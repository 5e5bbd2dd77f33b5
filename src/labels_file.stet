// Saves staff's labels at the top of the shelf, where everyone who uses it shares them.
part regrouping, sharing

import backoff { Backoff }
import file_changes { SaveOptions }
import file_details
import io
import system { Disk, FileId, FsError, OpenFile }
import tasks
import unix { FileControl, FileInfo, Metadata }
import ./access_lists { AccessList }
import ./labels { Labels }
import ./labels_format { Damaged, decode, encode }

const file_name = ".shelf-labels.json"

fn path_on(shelf: Path) -> Path { "{shelf}/.shelf-labels.json" }

// Returns the labels file's path. It may be a link, so that shelves can share labels, but following
// one mustn't open an advice file, or take labels that are out of reach for no labels.
fn locate(shelf: Path) -> Path {
  claim if succeeds { result == path_on(shelf) }

  path = path_on(shelf)
  if file_details.metadata(path, follow: false) is some(found) and found.kind is not :file {
    if io.stat(path)?.kind is not some(:file) {
      fail Damaged { reason: "it isn't a file, or a link to one" }
    }

    if io.is_within(path, shelf) {
      fail Damaged { reason: "it's a link to another file on the shelf" }
    }
  }

  path
}

pub fn load(shelf: Path) -> Labels {
  path = locate(shelf)
  decode(io.read(path) catch io.Error { reason: :missing, .. } {
    // A shelf that was renamed during the search took its labels with it.
    if not io.exists(shelf) { fail io.error(shelf, :missing) }
    return Labels()
  })
}

// The labels after a change, and any warning on who can use the file.
pub data Changed { staff: Labels, warnings: List<Text> }

// Changes the saved labels. Other runs wait their turn. Nothing is saved if `edit_labels` fails or
// puts a label within itself, or if the file is damaged.
pub fn change<E>(shelf: Path, edit_labels: fn(edit Labels) fails E) -> Changed {
  var retries = Backoff(max_attempts: 8, first_delay: 10ms)
  loop {
    return try_change(shelf, edit_labels) catch io.Error(e) {
      // A colleague's draft is private for an instant, and a run that finds it then is denied.
      if e.reason is :changed | :denied and retries.wait() { continue }
      fail e
    }
  }
}

fn try_change<E>(shelf: Path, edit_labels: fn(edit Labels) fails E) -> Changed {
  path = locate(shelf)
  var staff = Labels()
  if not io.exists(path) {
    edit_labels(edit staff)
    if create(path, encode(staff)) is some(reach) {
      return Changed { staff, warnings: reach.warnings() }
    }
  }

  regrouped = update_in_own_group(path, contents => revise(edit staff, contents, edit_labels))
  if regrouped is some(reach) { return Changed { staff, warnings: reach.warnings() } }
  io.update(path, contents => {
    // Only `create` may make the file. It's missing if it was just removed, or its maker gave up.
    revise(edit staff, contents else fail io.error(path, :changed), edit_labels)
  })

  Changed { staff, warnings: [] }
}

fn revise<E>(edit staff: Labels, contents: [u8], edit_labels: fn(edit Labels) fails E) -> List<u8> {
  staff = decode(contents)
  edit_labels(edit staff)
  encode(staff)
}

// Makes the labels file and returns its reach, or none if another run got there first. It's
// shared before it gets its name, so a crash can't leave one that locks colleagues out.
fn create(path: Path, contents: [u8]) -> Reach? {
  file_details.with_parent(path, (top, name) => {
    file_changes.with_uncommitted_file_in(top, name, SaveOptions { overwrite: :nothing }, draft => {
      reach = share_like_folder(draft.file, top)
      if Disk.write_at(draft.file, 0, contents) is :failed(reason) { fail reason }
      draft.commit()
      some(reach)
    })
  }) catch io.Error { reason: :exists | :busy, .. } {
    none
  }
}
