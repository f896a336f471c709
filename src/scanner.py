"""The Python side of scanner.stet. It passes on what stamp_offsets reports, without checking it."""
import hashlib
import os

import stamp_offsets
from stet import Kind, Range


def path_bytes(path: str) -> bytes:
    """Stet spells a byte of a path that isn't UTF-8 as U+10FE00 plus that byte."""
    escapes = {0x10FE00 + byte: 0xDC00 + byte for byte in range(0x80, 0x100)}
    return path.translate(escapes).encode("utf-8", "surrogateescape")


def scan(folder: str, name: str, size: int, digest: bytes) -> list[Range]:
    with open(path_bytes(os.path.join(folder, name)), "rb") as file:
        contents = file.read()

    # A file that's still being generated may not be what the command read, even at the same size.
    if len(contents) != size or hashlib.sha256(contents).digest() != digest:
        raise RuntimeError("the file changed while it was being read")

    stamps = stamp_offsets.scan(contents)
    return [Range(stamp.start, stamp.length, Kind(stamp.kind)) for stamp in stamps]
