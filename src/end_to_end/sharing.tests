// The labels file's group and mode. The simulated disk has no access lists, so those are tried in
// test/access_lists.py.
import file_details
import io
import server/scenarios { read_file, run_command, write_file }
import ./harness { labels_path, make_link, output, with_shelf }
import ./staff_model

const staff_group = 50

data Access { mode: Int, group: Int }

fn set_access(path: Path, mode: Int, group: Int = staff_group) {
  scenarios.main_host().run_function(() => {
    file_details.chown(path, none, group)
    file_details.chmod(path, mode)
  })
}

fn access_to(path: Path) -> Access? {
  found = try scenarios.main_host().run_function(() => file_details.metadata(path, follow: true))
  Access { mode: found.mode, group: found.group }
}

fn set_umask(mask: Int) {
  scenarios.main_host().edit_disk(disk => disk.default_umask = mask)
}

// Goes on as a user who isn't root, and is in just this group.
fn log_in(user: Int, group: Int) {
  scenarios.main_host().edit_disk(disk => {
    disk.user = user
    disk.group = group
  })
}

test "the first person to save a label leaves the file open to the shelf's group" with scenarios {
  with_shelf(["Huế/a"], () => {
    set_access("s", 0o2775)
    set_umask(0o022)
    _ = output("label tỉnh Huế")
    expect access_to(labels_path) == Access { mode: 0o664, group: staff_group }
  })
}

type Permissions = Int where 0 <= it <= 0o777

test "a new labels file is shared as its folder is, whatever the umask" (
  permissions: Permissions,
  umask: Permissions,
  is_setgid: Bool,
  is_sticky: Bool,
  command: staff_model.Command,
) with scenarios {
  with_shelf(["Huế/a"], () => {
    scenarios.main_host().edit_disk(disk => disk.ignores_modes = true)
    special = (if is_setgid { 0o2000 } else { 0 }) | (if is_sticky { 0o1000 } else { 0 })
    set_access("s", special | permissions)
    set_umask(umask)
    make_link("s", "alias")
    others: List<Path> = ["s", "s/Huế", "s/Huế/a"]
    before = others.map(path => access_to(path))
    ran = run_command("{each("s", "alias")} {command.line()}")
    if command is :within(outer, inners) and inners.any(inner => inner.means == outer.means) {
      expect ran.exit_code == 2 and access_to(labels_path) is none
      return
    }

    expect ran.exit_code == 0
    expect access_to(labels_path) == Access { mode: permissions & 0o666, group: staff_group }
    expect others.map(path => access_to(path)) == before
  })
}

test "colleagues can all save, whatever the folder allows its owner" with scenarios {
  with_shelf(["Huế/a"], () => {
    set_access("s", each(0o770, 0o2770, 0o570, 0o2070))
    set_umask(0o077)
    for user in [1001, 1002, 1001] {
      log_in(user, staff_group)
      _ = output("label kind{user} Huế")
      expect access_to(labels_path) == Access { mode: 0o660, group: staff_group }
    }
  })
}

test "a saver outside the shelf's group gives their own group nothing extra" with scenarios {
  (folder, file) = each((0o775, 0o644), (0o770, 0o600), (0o777, 0o666), (0o757, 0o666))
  with_shelf(["Huế/a"], () => {
    set_access("s", folder)
    scenarios.main_host().run_function(() => file_details.chown("s", 1001, none))
    set_umask(each(0, 0o077))
    log_in(1001, 1001)
    _ = output("label tỉnh Huế")
    expect access_to(labels_path) == Access { mode: file, group: 1001 }
  })
}

test "a labels file that's there, or that a link leads to, keeps its permissions" with scenarios {
  with_shelf(["Huế/a"], () => {
    file: Path = each(labels_path, "elsewhere.json")
    write_file("{file}", `{"names": []}`)
    if access_to(labels_path) is none { make_link("../elsewhere.json", labels_path) }
    set_access("s", 0o2775)
    set_access(file, 0o640, group: 60)
    _ = output("label tỉnh Huế")
    expect scenarios.holds(read_file("{file}"), "Huế")
    expect access_to(file) == Access { mode: 0o640, group: 60 }
  })
}

test "the first label is saved on a disk that has no permissions" with scenarios {
  with_shelf(["Huế/a"], () => {
    scenarios.main_host().edit_disk(disk => disk.fixed_mode = 0o777)
    _ = output("label tỉnh Huế")
    expect output("survey").ends_with("  Huế  1  staff label\n")
  })
}

test "a first save that's cut short never leaves a file that colleagues can't use" with scenarios {
  with_shelf(["Huế/a"], () => {
    set_access("s", 0o770)
    scenarios.main_host().run_function(() => io.sync_tree("s"))
    changes = each(0..=10)
    if each(false, true) {
      scenarios.main_host().edit_disk(disk => disk.power_loss_after = changes)
      _ = run_command("s label tỉnh Huế")
      seed = each(0..4)
      scenarios.main_host().edit_disk(disk => disk.restart(seed))
    } else {
      scenarios.main_host().edit_disk(disk => disk.failing_changes = [changes])

      // The last choice is past the save's last change, so each one has been tried.
      expect run_command("s label tỉnh Huế").exit_code == 0 or changes < 10
      scenarios.main_host().edit_disk(disk => disk.failing_changes = [])
    }

    _ = output("label năm 2023")
    expect access_to(labels_path) == Access { mode: 0o660, group: staff_group }
  })
}
