#!/usr/bin/env python3
"""Runs the built program with --all on real trees.

It should do what a loop of runs on one file does, and nothing at all if any of those would fail.
"""
import os
import random
import shutil
import socket
import subprocess
import time
from pathlib import Path

COMMAND = [os.environ["PROGRAM"], "--version=1.4.0", "--date=2027-01-07", "--commit=9fceb02d0ae5"]
NAMES = [b"a", b"a.b", b"a-b", b"a0", b"ab", b"A", b".a", b"-a", b"a b", b"a\n", b"\x80", "é".encode()]
CONTENTS = [b"", b"plain\0\xff", b"v[@VERSION@]", b"[@DATE__@] [@COMMIT____@]\n"]
LEFTOVER = b".z.af63f74c86021a6d.saving~"

# Stet's runtime prints this once in each process, but only in a development build.
HARD_LINK_HINT = (
    b"A saved file had other names (hard links), which still have the old contents."
    b" (said once an hour)\n"
)


def stamp(*arguments):
    run = subprocess.run([*COMMAND, *arguments], capture_output=True, timeout=120)
    run.stderr = run.stderr.replace(HARD_LINK_HINT, b"")
    return run


def write(path, contents):
    os.makedirs(os.path.dirname(path), exist_ok=True)
    with open(path, "wb") as file:
        file.write(contents)


def regular_files(top):
    """Returns each file's inode, modification time, mode and contents, by its name below `top`."""
    files = {}
    for folder, _, names in os.walk(top):
        for path in (os.path.join(folder, name) for name in names):
            if os.path.isfile(path) and not os.path.islink(path):
                stat = os.stat(path)
                contents = Path(os.fsdecode(path)).read_bytes()
                files[path[len(top) + 1:]] = (stat.st_ino, stat.st_mtime_ns, stat.st_mode, contents)
    return files


def generate(top, seed):
    """Builds a tree, and returns the names of its files and folders."""
    rng, made = random.Random(seed), []

    def fill(prefix, depth):
        os.mkdir(top + b"/" + prefix)
        for name in (prefix + name for name in rng.sample(NAMES, rng.randint(2, 5))):
            path = top + b"/" + name
            files = [other for other in made if os.path.isfile(top + b"/" + other)]
            kind = rng.choices(["file", "folder", "hard link", "link", "pipe"], [10, 5, 2, 2, 1])[0]
            if kind == "link":
                os.symlink(rng.choice([b"..", b"a", os.path.abspath(b"outside")]), path)
                continue
            if kind == "pipe":
                os.mkfifo(path)
            elif kind == "folder" and depth < 2:
                fill(name + b"/", depth + 1)
            elif kind == "hard link" and files:
                os.link(top + b"/" + rng.choice(files), path)
            else:
                write(path, b"[@DATE@]" if rng.random() < 0.04 else rng.choice(CONTENTS))
                os.chmod(path, rng.choices([0o644, 0o750, 0o4755], [20, 10, 1])[0])
            made.append(name)

    fill(b"", 0)
    write(top + b"/" + LEFTOVER, b"[@DATE@]")
    return made


def counted(count, noun):
    return f"{count} {noun}" + ("" if count == 1 else "s")


def compare_with_loop(seed, *options):
    for top in ["gen", "twin"]:
        shutil.rmtree(top, ignore_errors=True)
    made = generate(b"gen", seed)
    generate(b"twin", seed)
    skips = random.Random(seed).sample(made, min(len(made), seed % 3))

    def is_wanted(name):
        return name != LEFTOVER and not any((name + b"/").startswith(skip + b"/") for skip in skips)

    before = regular_files(b"gen")
    wanted = sorted(filter(is_wanted, before))
    alone = {name: stamp(*options, "twin", "--", name) for name in wanted}
    exit_code = max((run.returncode for run in alone.values()), default=0)
    stamped = [name for name, run in alone.items() if b" at byte " in run.stdout]
    report = b"".join(alone[name].stdout for name in stamped)
    stamps = counted(report.count(b" at byte "), "stamp")
    report += f"total: {stamps} in {len(stamped)} of {counted(len(alone), 'file')}\n".encode()
    errors = b"".join(run.stderr for run in alone.values())

    arguments = [*options, "--all", *(b"--skip=" + skip for skip in skips), "gen"]
    dry_run = stamp("--dry-run", *arguments)
    assert regular_files(b"gen") == before, seed
    run = stamp(*arguments)
    expected = (exit_code, b"" if exit_code else report)
    assert (dry_run.returncode, dry_run.stdout) == expected, (seed, dry_run)
    assert (run.returncode, run.stdout) == expected, (seed, run)
    assert run.stderr == errors, (seed, run.stderr, errors)

    after, twins = regular_files(b"gen"), regular_files(b"twin")
    assert after.keys() == before.keys(), seed
    for name in after:
        if exit_code == 0 and name in stamped:
            assert after[name][2:] == twins[name][2:], (seed, name)
        else:
            assert after[name] == before[name], (seed, name)
    return exit_code


write(b"outside/file", b"[@VERSION@]")
outside = regular_files(b"outside")
assert {compare_with_loop(seed) for seed in range(30)} == {0, 1, 2}
for pad in ["nul", "\u200b"]:
    assert {compare_with_loop(seed, "--pad", pad) for seed in range(12)} == {0, 1, 2}, pad
assert regular_files(b"outside") == outside

# FOLDER itself may be a link, and a socket is passed over.
write("real/file", b"[@VERSION@]")
with socket.socket(socket.AF_UNIX) as server:
    server.bind("real/socket")
os.symlink("real", "link")
assert stamp("--all", "link/").stdout.endswith(b"\ntotal: 1 stamp in 1 of 1 file\n")

for folder in ["missing", "real/file"]:
    run = stamp("--all", folder)
    assert (run.returncode, run.stdout) == (2, b"") and folder.encode() in run.stderr, run

# 5,000 small files. The limit leaves room for a slow disk, but a loop of runs would take minutes.
for number in range(5000):
    contents = b"[@VERSION@] [@DATE__@]" if number % 10 == 0 else b"plain"
    write(f"many/{number % 70}/{number}", contents)
started = time.monotonic()
run = stamp("--all", "many")
assert run.stdout.endswith(b"\ntotal: 1000 stamps in 500 of 5000 files\n"), run.stderr
assert time.monotonic() - started < 60
