#!/usr/bin/env python3
"""Tests the Python module by itself, as its other callers would use it."""
import itertools
import sys
import unittest
from pathlib import Path

sys.dont_write_bytecode = True
sys.path.insert(0, str(Path(__file__).resolve().parent.parent / "python"))

from stamp_offsets import Stamp, scan


def plain_scan(contents):
    """Tries every start and every length, with no regular expression."""
    return [
        Stamp(start, length, kind)
        for start in range(len(contents))
        if contents.startswith(b"[@", start)
        for length in range(len(contents) - start + 1)
        for kind in ["version", "date", "commit"]
        if contents[start:start + length] == f"[@{kind.upper()}".encode().ljust(length - 2, b"_") + b"@]"
    ]


class ScanTest(unittest.TestCase):
    def test_each_kind_is_reported_with_its_start_and_length(self):
        self.assertEqual(
            scan(b"v=[@VERSION@] d=[@DATE__@] c=[@COMMIT______@]\n"),
            [Stamp(2, 11, "version"), Stamp(16, 10, "date"), Stamp(29, 16, "commit")],
        )

    def test_placeholders_may_touch_each_other_and_the_ends_of_the_file(self):
        self.assertEqual(scan(b"[@DATE@][@DATE@]"), [Stamp(0, 8, "date"), Stamp(8, 8, "date")])

    def test_offsets_count_bytes(self):
        self.assertEqual(scan("é\r\n".encode() + b"\0\xff[@DATE@]"), [Stamp(6, 8, "date")])

    def test_near_misses_are_not_placeholders(self):
        for text in [b"", b"[@date@]", b"[@DATES@]", b"[@_DATE@]", b"[@DATE_\n_@]", b"[@DATE__"]:
            with self.subTest(text):
                self.assertEqual(scan(text), [])

    def test_a_near_miss_does_not_hide_the_next_placeholder(self):
        self.assertEqual(scan(b"[@DATE_[@DATE@]"), [Stamp(7, 8, "date")])

    def test_placeholders_in_utf16_are_not_found(self):
        for encoding in ["utf-16-le", "utf-16-be"]:
            self.assertEqual(scan("[@DATE__@]".encode(encoding)), [])

    def test_any_number_of_underscores_makes_room(self):
        self.assertEqual(scan(b"[@DATE" + b"_" * 100_000 + b"@]"), [Stamp(0, 100_008, "date")])

    def test_every_mix_of_five_pieces_agrees_with_a_plain_scan(self):
        pieces = [b"[@", b"@]", b"VERSION", b"DATE", b"COMMIT", b"_", b"@", b"[", b"]", b" ", b""]
        for mix in itertools.product(pieces, repeat=5):
            contents = b"".join(mix)
            self.assertEqual(scan(contents), plain_scan(contents), contents)


if __name__ == "__main__":
    unittest.main()
