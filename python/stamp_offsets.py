"""Reports where the build stamps sit in a generated file.

A placeholder is [@VERSION@], [@DATE@] or [@COMMIT@], with any number of underscores after the
name to make room for the value, as in [@COMMIT______@].

This module needs only the standard library, and knows nothing of the command that calls it.
"""
import re
from collections import namedtuple

# start and length count bytes, and cover the whole placeholder. kind is its name in lower case.
Stamp = namedtuple("Stamp", "start length kind")

_PLACEHOLDER = re.compile(rb"\[@(VERSION|DATE|COMMIT)_*@\]")


def scan(contents):
    """Returns the stamps in a file's bytes, in order."""
    return [
        Stamp(match.start(), match.end() - match.start(), match.group(1).decode("ascii").lower())
        for match in _PLACEHOLDER.finditer(contents)
    ]
