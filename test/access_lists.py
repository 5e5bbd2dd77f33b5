#!/usr/bin/env python3
# Saves labels on real shelves that have access lists, and reads the labels file's list back. The
# lists are in setfacl's form, but are set as extended attributes, since setfacl may be missing.
import itertools
import json
import os
import random
import struct
import subprocess
import sys
from concurrent.futures import ThreadPoolExecutor

TAGS = {1: "u", 2: "u", 4: "g", 8: "g", 16: "m", 32: "o"}
LETTERS = ["---", "-w-", "r--", "rw-"]
NO_ID = 0xFFFFFFFF
ME, MY_GROUP = os.getuid(), os.getgid()
OFFICE, STAFF, OWNER, LAN, STRANGER = range(5000, 5005)
WITH_LAN = f"u::rwx,u:{LAN}:rwx,g::r-x,m::rwx,o::---"
WITH_STAFF = f"u::rwx,g::rwx,g:{STAFF}:rwx,m::rwx,o::---"

# A refused fchown stands for a saver who's outside the group.
OUTSIDER = ["fchown:error=EPERM"]
NO_SETTING = [f"fsetxattr:error={error}" for error in ("EPERM", "EOPNOTSUPP", "ENOSPC", "EINVAL")]
NO_READING = ["fgetxattr:error=EIO"]


def set_list(path, kind, entries):
    data = struct.pack("<I", 2)
    for entry in entries.split(","):
        letter, name, rights = entry.split(":")
        tag = [tag for tag in TAGS if TAGS[tag] == letter][1 if name else 0]
        bits = sum(bit for bit, right in zip((4, 2, 1), rights) if right != "-")
        data += struct.pack("<HHI", tag, bits, int(name) if name else NO_ID)
    os.setxattr(path, f"system.posix_acl_{kind}", data)


def get_list(path):
    if "system.posix_acl_access" not in os.listxattr(path):
        return ""
    entries = struct.iter_unpack("<HHI", os.getxattr(path, "system.posix_acl_access")[4:])
    return ",".join(
        f"{TAGS[tag]}:{'' if name == NO_ID else name}:{LETTERS[bits >> 1]}"
        for tag, bits, name in entries
    )


def make_shelf(shelf, mode, access=None, default=None, owner=ME):
    os.mkdir(shelf)
    os.chown(shelf, owner, OFFICE)
    os.chmod(shelf, mode)
    for kind, entries in ("access", access), ("default", default):
        if entries:
            set_list(shelf, kind, entries)


def labels_on(shelf):
    return f"{shelf}/.shelf-labels.json"


def saved_names(shelf):
    with open(labels_on(shelf), encoding="utf-8") as file:
        return {entry["name"] for entry in json.load(file)["names"]}


# Runs a command while the system calls in `faults` fail.
def run(shelf, faults, *words):
    tracer = ["strace", "-f", "-o", "/dev/null"] + [f"--inject={fault}" for fault in faults]
    command = tracer + [os.environ["PROGRAM"], shelf, *words]
    return subprocess.run(command, capture_output=True, encoding="utf-8")


# Saves a label, and tells whether that warned.
def save(shelf, faults=(), name="Huế"):
    ran = run(shelf, faults, "label", "tỉnh", name)
    assert (ran.returncode, ran.stdout) == (0, f"{name}: labelled tỉnh\n"), (shelf, ran)
    assert ran.stderr == "" or "colleagues may be shut out" in ran.stderr, (shelf, ran)
    return ran.stderr != ""


def check_save(shelf, mode, group, entries, faults=(), name="Huế"):
    assert not save(shelf, faults, name), shelf
    path = labels_on(shelf)
    found = (oct(os.stat(path).st_mode & 0o777), os.stat(path).st_gid, get_list(path))
    assert found == (oct(mode), group, entries), (shelf, found)


# Returns which of r and w this person has, by the rules in acl(5).
def rights(path, user, groups):
    found = os.stat(path)
    owner, group, others = (LETTERS[(found.st_mode >> at & 7) >> 1] for at in (6, 3, 0))
    entries = (get_list(path) or f"u::{owner},g::{group},o::{others}").split(",")
    given = {entry[:-4]: set(entry[-3:]) - {"-"} for entry in entries}
    mask = given.get("m:", {"r", "w"})
    if user == found.st_uid:
        return given["u:"]
    if f"u:{user}" in given:
        return given[f"u:{user}"] & mask
    keys = [f"g:{group}" for group in groups] + (["g:"] if found.st_gid in groups else [])
    matches = [given[key] for key in keys if key in given]
    return set().union(*matches) & mask if matches else given["o:"]


# Checks that nobody but the saver gets more than the folder gives, and tells whether any get less.
def shuts_anyone_out(shelf):
    is_short = False
    for user, size in itertools.product((OWNER, LAN, STRANGER), range(4)):
        for groups in itertools.combinations((MY_GROUP, OFFICE, STAFF), size):
            wanted, got = rights(shelf, user, groups), rights(labels_on(shelf), user, groups)
            story = (shelf, user, groups, get_list(shelf), get_list(labels_on(shelf)))
            assert got <= wanted, story
            is_short |= got != wanted
    return is_short


def random_list(draw):
    def some(letter, ids):
        return [f"{letter}:"] + [f"{letter}:{name}" for name in ids if draw.random() < 0.5]

    keys = some("u", (ME, OWNER, LAN)) + some("g", (MY_GROUP, OFFICE, STAFF)) + ["m:", "o:"]
    choices = ["---", "r-x", "r-x", "rwx", "rwx", "-wx"]
    return ",".join(f"{key}:{draw.choice(choices)}" for key in keys)


def skip_unless_supported():
    try:
        make_shelf("probe", 0o700, access=f"u::rwx,u:{LAN}:rwx,g::---,m::rwx,o::---")
        subprocess.run(["strace", "-o", "/dev/null", "true"], check=True)
    except (OSError, subprocess.CalledProcessError) as error:
        with open(os.environ["SKIP_FILE"], "w") as skip:
            skip.write(f"this needs root, strace and a disk with access lists: {error}")
        sys.exit()


def test_a_listed_user_may_write_while_the_group_only_reads():
    make_shelf("lan", 0o750, access=WITH_LAN)
    check_save("lan", 0o660, OFFICE, f"u::rw-,u:{ME}:rw-,u:{LAN}:rw-,g::r--,m::rw-,o::---")


def test_a_group_gets_in_through_an_entry_that_new_files_inherit():
    make_shelf("staff", 0o770, access=WITH_STAFF, default=WITH_STAFF)
    shared = f"u::rw-,u:{ME}:rw-,g::---,g:{OFFICE}:rw-,g:{STAFF}:rw-,m::rw-,o::---"
    check_save("staff", 0o660, MY_GROUP, shared, faults=OUTSIDER)


def test_a_listed_user_can_save_without_keeping_the_files_group():
    make_shelf("later", 0o750, access=WITH_LAN)
    assert not save("later")
    lans = f"u::rw-,u:{ME}:rw-,u:{LAN}:rw-,g::---,g:{OFFICE}:r--,m::rw-,o::---"
    check_save("later", 0o660, MY_GROUP, lans, faults=OUTSIDER, name="Vinh")


def test_random_lists_give_nobody_more_and_warn_if_anyone_gets_less():
    draw = random.Random(1)
    for number in range(200):
        shelf = f"random{number}"
        access, default = draw.choice([(True, False), (True, True), (False, True)])
        lists = [random_list(draw) if is_wanted else None for is_wanted in (access, default)]
        mode = draw.choice([0o750, 0o775, 0o2770])
        make_shelf(shelf, mode, *lists, owner=draw.choice([ME, OWNER]))
        outsider = draw.choice([[], OUTSIDER])
        trouble = [draw.choice(NO_SETTING + NO_READING)] if draw.random() < 0.25 else []
        has_warned = save(shelf, outsider + trouble)
        assert os.listdir(shelf) == [".shelf-labels.json"], shelf
        assert has_warned == (shuts_anyone_out(shelf) or bool(trouble)), shelf
        assert outsider or trouble or not has_warned, shelf

        # A later save by someone outside the file's group is held to the same.
        if not has_warned:
            assert save(shelf, OUTSIDER, name="Vinh") == shuts_anyone_out(shelf), shelf
            assert saved_names(shelf) == {"Huế", "Vinh"}, shelf


def test_savers_inside_and_outside_the_files_group_take_turns():
    make_shelf("busy", 0o750, access=WITH_LAN)
    names = {f"name{number}" for number in range(12)}
    for turn in range(4):
        save("busy")

        # Switching the folder's setgid bit changes the group that drafts start with, so the
        # outsiders are outside again in each round.
        os.chmod("busy", os.stat("busy").st_mode ^ 0o2000)
        faults = [OUTSIDER if number % 3 else [] for number in range(len(names))]
        labelled = [f"{name} {turn}" for name in names]
        with ThreadPoolExecutor(len(names)) as pool:
            list(pool.map(save, itertools.repeat("busy"), faults, labelled))
    assert len(saved_names("busy")) == 1 + 4 * len(names) and not shuts_anyone_out("busy")


def test_a_refused_or_failed_save_leaves_the_file_as_it_was_and_no_draft():
    make_shelf("failing", 0o750, access=WITH_LAN)
    save("failing")
    before = os.stat(labels_on("failing")).st_ino
    failures = "faccessat2:error=EACCES fsetxattr:error=EIO pwrite64:error=ENOSPC fsync:error=EIO"
    for call in failures.split():
        assert run("failing", OUTSIDER + [call], "label", "tỉnh", "Vinh").returncode == 2, call
        assert os.listdir("failing") == [".shelf-labels.json"], call
    assert run("failing", OUTSIDER, "within", "Vinh", "Vinh").returncode == 2
    assert os.listdir("failing") == [".shelf-labels.json"]
    assert os.stat(labels_on("failing")).st_ino == before


skip_unless_supported()
for title, test in list(globals().items()):
    if title.startswith("test_"):
        test()
