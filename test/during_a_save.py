#!/usr/bin/env python3
"""Stops the built program partway through a real save, changes something, and lets it go on."""
import os
import shutil
import signal
import subprocess
from pathlib import Path

COMMAND = [os.environ["PROGRAM"], "--version=1.4.0", "--date=2027-01-07", "--commit=a"]


def create(folder):
    shutil.rmtree(folder, ignore_errors=True)
    os.mkdir(folder)
    for name, padding in [("a", 0), ("b", 20_000_000), ("c", 0)]:
        Path(folder, name).write_bytes(b"[@VERSION@]" + bytes(padding))
        Path(folder, name).chmod(0o644)


def stamped(folder):
    return [name for name in "abc" if Path(folder, name).read_bytes().startswith(b"1.4.0")]


def is_saving_b():
    try:
        return any(draft.stat().st_size > 0 for draft in Path("r1").glob(".b.*.saving~"))
    except FileNotFoundError:
        return False


def run_with_change(arguments, change):
    """Calls `change` while r1/b is being saved. Returns the exit code, the report and the errors."""
    for _ in range(20):
        create("r1")
        run = subprocess.Popen([*COMMAND, *arguments], stdout=subprocess.PIPE, stderr=subprocess.PIPE)
        while run.poll() is None and not is_saving_b():
            pass
        run.send_signal(signal.SIGSTOP)
        try:
            if run.returncode is None:
                os.waitid(os.P_PID, run.pid, os.WSTOPPED | os.WEXITED | os.WNOWAIT)
            was_in_time = is_saving_b()
            if was_in_time:
                change()
        finally:
            run.send_signal(signal.SIGCONT)
            report, errors = run.communicate(timeout=120)
        if was_in_time:
            # A development build may add a hint about the time for which it was stopped.
            lines = [line for line in errors.splitlines() if line.startswith(b"stamp: ")]
            return run.returncode, report, b"\n".join(lines)
    raise AssertionError("the save was always over too soon")


LINES_OF_A = b"a: version at byte 0, length 11: 1.4.0\na: 1 stamp\n"

changes = [lambda: os.chmod("r1/b", 0o600)]
if os.geteuid() == 0:
    changes += [lambda: os.chown("r1/b", 1234, -1), lambda: os.chown("r1/b", -1, 1234)]
for change in changes:
    for which, lines in [("b", b""), ("--all", LINES_OF_A)]:
        exit_code, report, errors = run_with_change(["r1", which], change)
        assert (exit_code, report) == (2, lines), (exit_code, report, errors)
        assert errors.startswith(b"stamp: b: its permissions changed"), errors
        assert "c" not in stamped("r1")


def link_to(folder):
    os.symlink(folder, "next")
    os.replace("next", "cur")


# FOLDER is switched to another release with the same files. Only that save may reach the twin.
for which, lines in [("b", b""), ("--all", LINES_OF_A)]:
    create("r2")
    link_to("r1")
    exit_code, report, errors = run_with_change(["cur", which], lambda: link_to("r2"))
    assert exit_code == 2 and errors.startswith(b"stamp: cur: FOLDER changed"), (exit_code, errors)
    assert report.startswith(lines) and "c" not in stamped("r1"), report
    assert stamped("r2") in ([], ["b"]), stamped("r2")
