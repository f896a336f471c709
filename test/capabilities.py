#!/usr/bin/env python3
"""Runs the built program on a file that has a capability, which only a privileged user can give."""
import os
import struct
import subprocess
import sys
from pathlib import Path

# What `setcap cap_net_bind_service=ep` stores.
ATTRIBUTE, BIND_LOW_PORTS = "security.capability", struct.pack("<5I", 0x02000001, 1 << 10, 0, 0, 0)

os.mkdir("gen")
file = Path("gen/server")
command = [os.environ["PROGRAM"], "--version=1", "--date=2027-01-07", "--commit=a", "gen", "server"]
refusal = b"stamp: server: saving it would drop its capabilities\n"

for contents, flags, exit_code, stderr in [
    (b"[@VERSION@]", [], 2, refusal),
    (b"[@VERSION@]", ["--dry-run"], 2, refusal),
    (b"nothing to stamp", [], 0, b""),
]:
    file.write_bytes(contents)
    try:
        os.setxattr(file, ATTRIBUTE, BIND_LOW_PORTS)
    except (AttributeError, OSError) as error:
        Path(os.environ["SKIP_FILE"]).write_text(f"a file can't be given a capability: {error}")
        sys.exit(0)

    run = subprocess.run(command + flags, capture_output=True)
    assert ATTRIBUTE in os.listxattr(file), "the capability was dropped"
    assert (run.returncode, run.stderr) == (exit_code, stderr), run
    assert file.read_bytes() == contents
