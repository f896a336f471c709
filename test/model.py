#!/usr/bin/env python3
"""Builds files from known pieces, and compares the built program's result and report with them."""
import os
import random
import subprocess
from pathlib import Path

VALUES = {"version": "10.2.0-é", "date": "2027-01-07", "commit": "0123456789ab"}

# None of these can join up with its neighbors to make a placeholder.
FILLER = [b"", b"\r\n", b"\0\xff", "é".encode(), b"[@", b"@]", b"__", b"[@DATE_ ", b"[@date@]"]

# Each choice of --pad, and what it stands for.
PADS = {"nul": "\0", **{char: char for char in ".0é\u200b🙂"}}


def generate(rng, stamp_count, gap, least_spare, pad=" "):
    """Returns a file, what it should become and the report, which is None if it's to be refused."""
    before, after, lines, fits = bytearray(), bytearray(), [], True
    for _ in range(stamp_count):
        filler = b"".join(rng.choices(FILLER, k=3)) + b"x" * gap
        before += filler
        after += filler

        kind = rng.choice(list(VALUES))
        value = VALUES[kind].encode()
        opening = f"[@{kind.upper()}".encode()
        placeholder = opening.ljust(len(value) + rng.randint(least_spare, 6) - 2, b"_") + b"@]"
        lines.append(f"{kind} at byte {len(before)}, length {len(placeholder)}: {VALUES[kind]}")
        before += placeholder
        while len(value) < len(placeholder):
            value += pad.encode()
        after += value
        fits = fits and len(value) == len(placeholder)

    lines.append({0: "no placeholders", 1: "1 stamp"}.get(stamp_count, f"{stamp_count} stamps"))
    report = "".join(f"file: {line}\n" for line in lines).encode()
    return (before, after, report) if fits else (before, before, None)


def check(before, after, report, options=()):
    file = Path("gen/file")
    file.write_bytes(before)
    command = [os.environ["PROGRAM"], *(f"--{kind}={VALUES[kind]}" for kind in VALUES), "gen", "file"]
    for flags, expected in [(["--dry-run"], before), ([], after)]:
        run = subprocess.run([*command, *options, *flags], capture_output=True)
        assert run.returncode == (1 if report is None else 0), (run.stderr, before[:200])
        assert run.stdout == (report or b""), (run.stdout[:200], before[:200])
        assert file.read_bytes() == expected, before[:200]


os.mkdir("gen")
rng = random.Random(1)
cases = [generate(rng, rng.randint(0, 5), gap=0, least_spare=-1) for _ in range(60)]
assert {report is None for _, _, report in cases} == {True, False}
for case in cases:
    check(*case)

check(*generate(rng, 200_000, gap=0, least_spare=0))  # very many stamps
check(*generate(rng, 10, gap=10_000_000, least_spare=0))  # 100 MB

for choice, pad in PADS.items():
    cases = [generate(rng, rng.randint(1, 2), gap=0, least_spare=-1, pad=pad) for _ in range(16)]
    assert {report is None for _, _, report in cases} == {True, False}, choice
    for case in cases:
        check(*case, options=["--pad", choice])

check(*generate(rng, 200_000, gap=0, least_spare=0, pad="\0"), options=["--pad", "nul"])
