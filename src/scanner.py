"""The Python side of scanner.stet. It passes on what stamp_offsets reports, without checking it."""
import os

import stamp_offsets
from stet import Kind, Range


def scan(folder: str, name: bytes, size: int) -> list[Range]:
    with open(os.path.join(os.fsencode(folder), name), "rb") as file:
        contents = file.read()

    # A file that's still being generated could have stamps that this read missed.
    if len(contents) != size:
        raise RuntimeError("the file changed while it was being read")

    stamps = stamp_offsets.scan(contents)
    return [Range(stamp.start, stamp.length, Kind(stamp.kind)) for stamp in stamps]
