#!/usr/bin/env python3
"""Checks that a run by root keeps a file's mode, owner, group and extended attributes.

Another user's run may give the file that user's owner and group, which src/saving.tests covers.
The simulated disk can't store most of these attributes, and only root can set them all.
"""
import itertools
import os
import struct
import subprocess
import sys
from pathlib import Path

NOBODY = 0xFFFFFFFF
ACL_ENTRIES = [(1, 6, NOBODY), (2, 4, 77), (4, 0, NOBODY), (16, 4, NOBODY), (32, 0, NOBODY)]
ATTRIBUTES = {
    # What `setfacl -m u:77:r` and `setcap cap_net_bind_service=ep` store.
    "system.posix_acl_access": struct.pack("<I" + "HHI" * 5, 2, *itertools.chain(*ACL_ENTRIES)),
    "security.capability": struct.pack("<5I", 0x02000001, 1 << 10, 0, 0, 0),
    "trusted.origin": b"build",
    "user.origin": b"build",
}

file = Path("gen/app")


def create(contents, mode, owner, attributes):
    file.unlink(missing_ok=True)
    file.write_bytes(contents)
    try:
        os.chown(file, owner, owner)
        for name in attributes:
            os.setxattr(file, name, ATTRIBUTES[name])
    except (AttributeError, OSError) as error:
        Path(os.environ["SKIP_FILE"]).write_text(f"can't set a file's permissions here: {error}")
        sys.exit(0)
    file.chmod(mode)


def permissions():
    stat = file.stat()
    attributes = {name: os.getxattr(file, name) for name in os.listxattr(file)}
    return oct(stat.st_mode), stat.st_uid, stat.st_gid, attributes


def stamp(*flags):
    """Returns the exit code, the message and the file's contents."""
    before = permissions()
    values = ["--version=1", "--date=2027-01-07", "--commit=a"]
    run = subprocess.run([os.environ["PROGRAM"], *values, *flags, "gen", "app"], capture_output=True)
    assert permissions() == before, f"a run changed {before} to {permissions()}"
    return run.returncode, run.stderr, file.read_bytes()


os.mkdir("gen")
mixes = [mix for size in range(5) for mix in itertools.combinations(ATTRIBUTES, size)]
for mode, owner, mix in itertools.product([0o640, 0o755, 0o4755, 0o2755, 0o1755], [0, 1234], mixes):
    create(b"[@VERSION@]", mode, owner, mix)
    exit_code, message, contents = stamp()

    # The scanner's sandbox gives up root's right to read other users' private files.
    is_readable = owner == 0 or mode & 0o004 != 0
    assert (b"the scan failed: PermissionError" not in message) == is_readable, message

    can_be_kept = mode <= 0o777 and "security.capability" not in mix
    expected = (0, b"1          ") if is_readable and can_be_kept else (2, b"[@VERSION@]")
    assert (exit_code, contents) == expected, (oct(mode), owner, mix, exit_code, contents)

create(b"[@VERSION@]", 0o755, 0, ["security.capability"])
refusal = (2, b"stamp: app: saving it would drop its capabilities\n", b"[@VERSION@]")
assert stamp() == refusal
assert stamp("--dry-run") == refusal

create(b"nothing to stamp", 0o755, 0, ["security.capability"])
assert stamp() == (0, b"", b"nothing to stamp")
