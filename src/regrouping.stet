// Saves for someone whom the labels file's access list lets write, but who isn't in its group.
// `io.update` denies them, since the file that replaces it can't have that group.
part of labels_file

type Regrouping = regrouped(Reach) | not_needed

// Replaces the file with one of the saver's own group, if it has an access list and its group can't
// be kept. Only trying that group on a draft can tell.
fn update_in_own_group<E>(path: Path, revised: fn([u8]) -> List<u8> fails E) -> Regrouping {
  // It opens only that file. Its drafts take that file's name, in that file's folder, so nothing
  // else can be replaced.
  claim before io.open(opened) { opened == path }
  claim before Disk.draft_in_turn(folder, name) {
    last FileInfo.open_parent(inner) returned :ok(parent)
      and inner == path
      and folder == parent
      and name == ".shelf-labels.json".bytes
  }

  claim never uses files except [
    file_details.metadata,
    file_details.metadata_of,
    file_details.with_parent,
    io.open,
    io.read,
    io.Folder.sync,
    FileInfo.get_attribute,
    FileInfo.open_parent,
    FileInfo.stat_of,
    FileControl.check_write_access_in,
    FileControl.chown_in,
    FileControl.set_attribute,
    Disk.draft_in_turn,
    Disk.write_at,
    Disk.sync,
    Disk.publish,
    Disk.unlink,
  ]

  if file_details.metadata(path, follow: false)?.kind != :file { return :not_needed }
  if FileInfo.get_attribute(io.open(path).handle, own_list) is not :ok(_) { return :not_needed }
  file_details.with_parent(path, (top, _) => {
    // A proof can't tell which folder `top` is, so the draft is made through a second handle, which
    // has to stay open for as long as the draft does.
    parent = match FileInfo.open_parent(path, :manage) {
      :ok(folder) => folder
      :failed(reason) => fail reason
    }

    draft = take_turn(parent)
    _removal = Removal { draft: draft.id() }
    file = io.open(path)
    group = file_details.metadata_of(file).group
    made = try_group(draft, group)
    if made.group == group { return Regrouping.not_needed }
    if FileControl.check_write_access_in(top.handle, file_name, true) is not :done {
      fail FsError.denied
    }

    reach = share_like_file(draft, made.group, file.handle, group)
    draft.write_at(0, revised(io.read(path)))

    // `draft.sync()` might leave out the list.
    if Disk.sync(draft, true) is :failed(reason) { fail reason }
    match Disk.publish(draft, true, true) {
      :done => top.sync()
      :failed(reason) => fail reason
      else => fail FsError.other
    }

    Regrouping.regrouped(reach)
  })
}

// Removes the draft however the save ends, unless it has been published.
unique type Removal { draft: FileId } cleanup Disk.unlink(draft)

// Waits for other saves, as `io.update` does, and returns a private draft of the labels file.
fn take_turn(top: OpenFile) -> OpenFile {
  loop {
    match Disk.draft_in_turn(top, file_name, :any_file, 0o600) {
      :ok(draft) => return draft
      :failed(:busy) => if tasks.sleep(10ms) is not :woke { fail FsError.canceled }
      :failed(reason) => fail reason
    }
  }
}
