#!/usr/bin/env python3
# Saves labels on real shelves that have access lists, and reads the labels file's list back. The
# lists are in setfacl's form, but are set as extended attributes, since setfacl may be missing.
import os
import struct
import subprocess
import sys

TAGS = {1: "u", 2: "u", 4: "g", 8: "g", 16: "m", 32: "o"}
NO_ID = 0xFFFFFFFF
ME, MY_GROUP = os.getuid(), os.getgid()
OFFICE, STAFF, LAN = 5000, 5001, 5002


def set_list(path, kind, entries):
    data = struct.pack("<I", 2)
    for entry in entries.split(","):
        letter, name, rights = entry.split(":")
        tag = [tag for tag in TAGS if TAGS[tag] == letter][1 if name else 0]
        bits = sum(bit for bit, right in zip((4, 2, 1), rights) if right != "-")
        data += struct.pack("<HHI", tag, bits, int(name) if name else NO_ID)
    os.setxattr(path, f"system.posix_acl_{kind}", data)


def get_list(path):
    if "system.posix_acl_access" not in os.listxattr(path):
        return ""
    entries = struct.iter_unpack("<HHI", os.getxattr(path, "system.posix_acl_access")[4:])
    return ",".join(
        f"{TAGS[tag]}:{'' if name == NO_ID else name}:{['---', '-w-', 'r--', 'rw-'][bits >> 1]}"
        for tag, bits, name in entries
    )


def make_shelf(shelf, mode, access=None, default=None):
    os.mkdir(shelf)
    os.chown(shelf, -1, OFFICE)
    os.chmod(shelf, mode)
    for kind, entries in ("access", access), ("default", default):
        if entries:
            set_list(shelf, kind, entries)


# Saves a label while the system calls in `faults` fail, and checks the file that's left.
def check_save(shelf, mode, group, entries, faults=(), warns=False, name="Huế"):
    tracer = ["strace", "-f", "-o", "/dev/null"] + [f"--inject={fault}" for fault in faults]
    command = tracer + [os.environ["PROGRAM"], shelf, "label", "tỉnh", name]
    ran = subprocess.run(command, capture_output=True, encoding="utf-8")
    assert (ran.returncode, ran.stdout) == (0, f"{name}: labelled tỉnh\n"), (shelf, ran)
    assert "shut out" in ran.stderr if warns else ran.stderr == "", (shelf, ran)
    path = f"{shelf}/.shelf-labels.json"
    found = (oct(os.stat(path).st_mode & 0o777), os.stat(path).st_gid, get_list(path))
    assert found == (oct(mode), group, entries), (shelf, found)


try:
    make_shelf("probe", 0o700, access=f"u::rwx,u:{LAN}:rwx,g::---,m::rwx,o::---")
    subprocess.run(["strace", "-o", "/dev/null", "true"], check=True)
except (OSError, subprocess.CalledProcessError) as error:
    with open(os.environ["SKIP_FILE"], "w") as skip:
        skip.write(f"this needs root, strace and a disk with access lists: {error}")
    sys.exit()

# A refused fchown stands for a saver who's outside the group.
OUTSIDER = ["fchown:error=EPERM"]
WITH_LAN = f"u::rwx,u:{LAN}:rwx,g::r-x,m::rwx,o::---"
WITH_STAFF = f"u::rwx,g::rwx,g:{STAFF}:rwx,m::rwx,o::---"

# The folder's group may only read, and Lan may write.
make_shelf("lan", 0o750, access=WITH_LAN)
check_save("lan", 0o660, OFFICE, f"u::rw-,u:{ME}:rw-,u:{LAN}:rw-,g::r--,m::rw-,o::---")

# Staff get in through an entry that new files inherit.
make_shelf("staff", 0o770, access=WITH_STAFF, default=WITH_STAFF)
shared = f"u::rw-,u:{ME}:rw-,g::---,g:{OFFICE}:rw-,g:{STAFF}:rw-,m::rw-,o::---"
check_save("staff", 0o660, MY_GROUP, shared, faults=OUTSIDER)
