#!/usr/bin/env python3
"""Checks that a real zip archive and a real SQLite database still work after a run."""
import os
import sqlite3
import subprocess
import zipfile
from contextlib import closing

COMMAND = [os.environ["PROGRAM"], "--version=1.4.0", "--date=2027-01-07", "--commit=a", "gen"]

os.mkdir("gen")
with zipfile.ZipFile("gen/app", "w") as archive:
    archive.writestr("about.txt", "v[@VERSION@]")
with closing(sqlite3.connect("gen/cache")) as database:
    database.executescript(
        "create table names (name text primary key); insert into names values ('A'), ('[@VERSION@]');"
    )

for which, words in [("app", [b"zip"]), ("cache", [b"SQLite"]), ("--all", [b"zip", b"SQLite"])]:
    run = subprocess.run([*COMMAND, which], capture_output=True)
    with zipfile.ZipFile("gen/app") as archive:
        assert archive.testzip() is None, which
    with closing(sqlite3.connect("gen/cache")) as database:
        assert database.execute("pragma integrity_check").fetchall() == [("ok",)], which
    assert run.returncode == 2 and all(word in run.stderr for word in words), run
