// Saves staff's labels at the top of the shelf, where everyone who uses it shares them.
part regrouping

import backoff { Backoff }
import file_changes { SaveOptions }
import file_details
import io
import system { Disk, FileId, FsError, OpenFile }
import tasks
import unix { FileControl, FileInfo, Metadata }
import ./access_lists { AccessList }
import ./labels { Labels }
import ./labels_format { Damaged, decode, encode }
import ./permissions

const file_name = ".shelf-labels.json"

fn path_on(shelf: Path) -> Path { "{shelf}/.shelf-labels.json" }

// Returns the labels file's path. It may be a link, so that shelves can share labels, but following
// one mustn't open an advice file, or take labels that are out of reach for no labels.
fn locate(shelf: Path) -> Path {
  claim if succeeds { result == path_on(shelf) }

  path = path_on(shelf)
  if file_details.metadata(path, follow: false) is some(found) and found.kind is not :file {
    if io.stat(path)?.kind is not some(:file) {
      fail Damaged { reason: "it isn't a file, or a link to one" }
    }

    if io.is_within(path, shelf) {
      fail Damaged { reason: "it's a link to another file on the shelf" }
    }
  }

  path
}

pub fn load(shelf: Path) -> Labels {
  path = locate(shelf)
  decode(io.read(path) catch io.Error { reason: :missing, .. } {
    // A shelf that was renamed during the search took its labels with it.
    if not io.exists(shelf) { fail io.error(shelf, :missing) }
    return Labels()
  })
}

// The labels after a change. `is_shared` is false if colleagues may have been shut out of the file.
pub data Changed { staff: Labels, is_shared: Bool }

// Changes the saved labels. Other runs wait their turn. Nothing is saved if `edit_labels` fails or
// puts a label within itself, or if the file is damaged.
pub fn change<E>(shelf: Path, edit_labels: fn(edit Labels) fails E) -> Changed {
  var retries = Backoff(max_attempts: 8, first_delay: 10ms)
  loop {
    return try_change(shelf, edit_labels) catch io.Error(e) {
      // A colleague's draft is private for an instant, and a run that finds it then is denied.
      if e.reason is :changed | :denied and retries.wait() { continue }
      fail e
    }
  }
}

fn try_change<E>(shelf: Path, edit_labels: fn(edit Labels) fails E) -> Changed {
  path = locate(shelf)
  var staff = Labels()
  if not io.exists(path) {
    edit_labels(edit staff)
    if create(path, encode(staff)) is some(is_shared) { return Changed { staff, is_shared } }
  }

  regrouped = update_in_own_group(path, contents => revise(edit staff, contents, edit_labels))
  if regrouped is some(is_shared) { return Changed { staff, is_shared } }
  io.update(path, contents => {
    // Only `create` may make the file. It's missing if it was just removed, or its maker gave up.
    revise(edit staff, contents else fail io.error(path, :changed), edit_labels)
  })

  Changed { staff, is_shared: true }
}

fn revise<E>(edit staff: Labels, contents: [u8], edit_labels: fn(edit Labels) fails E) -> List<u8> {
  staff = decode(contents)
  edit_labels(edit staff)
  encode(staff)
}

// Makes the labels file and returns what `share` does, or none if another run got there first. It's
// shared before it gets its name, so a crash can't leave one that locks colleagues out.
fn create(path: Path, contents: [u8]) -> Bool? {
  file_details.with_parent(path, (top, name) => {
    file_changes.with_uncommitted_file_in(top, name, SaveOptions { overwrite: :nothing }, draft => {
      is_shared = share(draft.file, top)
      if Disk.write_at(draft.file, 0, contents) is :failed(reason) { fail reason }
      draft.commit()
      some(is_shared)
    })
  }) catch io.Error { reason: :exists | :busy, .. } {
    none
  }
}

// Gives the draft the top folder's group and permissions, as far as this user and this disk can.
// Returns false if the folder has an access list, and someone may get less than that gives them.
// It calls the ports, since file_details doesn't take a draft.
fn share(draft: OpenFile, top: io.Folder) -> Bool {
  folder = file_details.metadata_of(top)
  made = try_group(draft, folder.group)

  // The draft is still private, which is all that's safe if the list can't be read.
  found = folder_list(top, folder) catch _ { return false }
  var list = found else {
    mode = permissions.new_file_mode(
      folder.mode,
      same_owner: made.user == folder.user,
      same_group: made.group == folder.group,
    )

    if FileControl.chmod_in(draft, "", mode) is :failed(reason) {
      if not is_refusal(reason) { fail reason }
    }

    return true
  }

  list.add_owner(folder.user, folder.mode)
  is_exact = list.add_group(made.group)
  if FileControl.set_attribute(draft, own_list, list.encode(made.group)) is :done {
    return is_exact
  }

  _ = FileControl.chmod_in(draft, "", list.safe_mode())
  false
}

// Gives the draft this group if that's allowed, and returns what it has then.
fn try_group(draft: OpenFile, group: Int) -> Metadata {
  if FileControl.chown_in(draft, "", none, group) is :failed(reason) {
    if not is_refusal(reason) { fail reason }
  }

  match FileInfo.stat_of(draft) {
    :ok(found) => found
    :failed(reason) => fail reason
  }
}

const own_list = "system.posix_acl_access"
const inherited_list = "system.posix_acl_default"

fn folder_list(top: io.Folder, folder: Metadata) -> AccessList? {
  if read_list(top.handle, own_list, folder.group) is some(list) { return list }

  // What new files inherit may give more than the folder does, so it has to be replaced too.
  _ = try read_list(top.handle, inherited_list, folder.group)
  access_lists.of_mode(folder.mode, folder.group)
}

fn read_list(file: OpenFile, attribute: Str, group: Int) -> AccessList? {
  match FileInfo.get_attribute(file, attribute) {
    :ok(bytes) => some(access_lists.decode(bytes, group) else fail FsError.invalid)
    :failed(:missing | :unsupported) => none
    :failed(reason) => fail reason
  }
}

// Tells a change that can't be made here from one that met a failing disk.
fn is_refusal(reason: FsError) -> Bool { reason is :denied | :unsupported | :invalid }
