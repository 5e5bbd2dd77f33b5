// Decides who may read and write the labels file, gives a draft of it those rights, and warns if it
// can't. It calls the ports, since file_details doesn't take a draft.
part of labels_file

// Whether the file has all the rights that it should. Nobody ever gets more.
type Reach = complete | may_shut_out

fn Reach.warnings(self) -> List<Text> {
  match self {
    :complete => []
    :may_shut_out => [
      "colleagues may be shut out of .shelf-labels.json, which couldn't be given "
        + "the whole access list. See \"Sharing a shelf\" in the README",
    ]
  }
}

// Gives a new file the top folder's group and rights, as far as this user and this disk can.
fn share_like_folder(draft: OpenFile, top: io.Folder) -> Reach {
  folder = file_details.metadata_of(top)
  made = try_group(draft, folder.group)

  // The draft is still private, which is all that's safe if the list can't be read.
  found = folder_list(top, folder) catch _ { return :may_shut_out }
  if found is some(list) { return share_by_list(draft, made, folder, list) }
  share_by_mode(draft, made, folder)
  :complete
}

fn share_by_mode(draft: OpenFile, made: Metadata, folder: Metadata) {
  mode = new_file_mode(
    folder.mode,
    same_owner: made.user == folder.user,
    same_group: made.group == folder.group,
  )

  if FileControl.chmod_in(draft, "", mode) is :failed(reason) {
    if not is_refusal(reason) { fail reason }
  }
}

// Returns the mode for a new file in a folder of this mode, given whether the file has the folder's
// owner and its group.
fn new_file_mode(folder: Int, same_owner: Bool, same_group: Bool) -> Int {
  require 0 <= folder <= 0o7777
  claim if same_owner and same_group { result == (folder & 0o666) }

  // Those who can read and write the folder through its group can do so to the file, even the one
  // who made it.
  claim if same_group and (folder & 0o060) == 0o060 {
    (result & 0o060) == 0o060 and (same_owner or (result & 0o600) == 0o600)
  }

  // Outsiders get just what the folder gives them, even if they're in the file's group.
  claim (result & 0o007) == (folder & 0o006)
  claim if not same_group { ((result >> 3) & 0o007) == (folder & 0o006) }

  others = folder & 0o6
  members = (folder >> 3) & 0o6
  owner = ((folder >> 6) & 0o6) | (if same_owner { 0 } else { members })
  group = if same_group { members } else { others }
  (owner << 6) | (group << 3) | others
}

fn share_by_list(
  draft: OpenFile,
  made: Metadata,
  folder: Metadata,
  take list: AccessList,
) -> Reach {
  // The file belongs to whoever saved it last, so the folder's owner has to be listed by name.
  list.add_owner(folder.user, folder.mode)
  set_list(draft, made.group, edit list) catch _ {
    // A mode's group bits also limit any entries that the draft has inherited.
    _ = FileControl.chmod_in(draft, "", 0o600 + 0o011 * list.least().bits())
    :may_shut_out
  }
}

// Gives the draft the list of the file that it replaces, though their groups differ.
fn share_like_file(draft: OpenFile, draft_group: Int, file: OpenFile, file_group: Int) -> Reach {
  var list = read_list(file, own_list, file_group) else fail FsError.changed
  set_list(draft, draft_group, edit list)
}

// Fits the list to the draft's group, and gives it to the draft.
fn set_list(draft: OpenFile, group: Int, edit list: AccessList) -> Reach {
  is_exact = list.add_group(group)
  if FileControl.set_attribute(draft, own_list, list.encode(group)) is :failed(reason) {
    fail reason
  }

  if is_exact { :complete } else { :may_shut_out }
}

// Gives the draft this group if that's allowed, and returns what it has then.
fn try_group(draft: OpenFile, group: Int) -> Metadata {
  if FileControl.chown_in(draft, "", none, group) is :failed(reason) {
    if not is_refusal(reason) { fail reason }
  }

  match FileInfo.stat_of(draft) {
    :ok(found) => found
    :failed(reason) => fail reason
  }
}

// Tells a change that can't be made here from one that met a failing disk.
fn is_refusal(reason: FsError) -> Bool { reason is :denied | :unsupported | :invalid }

const own_list = "system.posix_acl_access"
const inherited_list = "system.posix_acl_default"

fn folder_list(top: io.Folder, folder: Metadata) -> AccessList? {
  if read_list(top.handle, own_list, folder.group) is some(list) { return list }

  // What new files inherit may give more than the folder does, so it has to be replaced too.
  _ = try read_list(top.handle, inherited_list, folder.group)
  access_lists.of_mode(folder.mode, folder.group)
}

fn read_list(file: OpenFile, attribute: Str, group: Int) -> AccessList? {
  match FileInfo.get_attribute(file, attribute) {
    :ok(bytes) => some(access_lists.decode(bytes, group) else fail FsError.invalid)
    :failed(:missing | :unsupported) => none
    :failed(reason) => fail reason
  }
}
