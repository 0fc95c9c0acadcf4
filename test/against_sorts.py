#!/usr/bin/env python3
"""Compares the built program's three orders with Python's sort of the names that are on the disk."""
import ctypes
import functools
import os
import random
import re
import subprocess
from pathlib import Path

# An old project may have names in Latin-1 beside names in UTF-8.
PIECES = [b"0", b"0", b"1", b"9", b"10", b"a", b"B", b"_", b".", b"\xe9", "é".encode(), "한".encode()]


def by_numbers(name):
    number = re.search(rb"\d+", name)
    return (0, int(number[0]), name) if number else (1, 0, name)


KEYS = {
    "plain numbers": by_numbers,
    "strverscmp": functools.cmp_to_key(ctypes.CDLL(None).strverscmp),
    "bytes": bytes,
}

rng = random.Random(1)
for number in range(20):
    names = {
        b"v" + b"".join(rng.choices(PIECES, k=rng.randint(1, 4))) + b".sql" for _ in range(120)
    }
    folder = b"db%d" % number
    os.mkdir(folder)
    for name in names:
        Path(os.fsdecode(folder + b"/" + name)).write_bytes(b"-- " + name)

    new = b"new%d" % number
    command = [os.environ["PROGRAM"], folder, "--out", new]
    report = subprocess.run(command, capture_output=True, text=True, check=True).stdout
    for title, key in KEYS.items():
        order = ", ".join(name.decode(errors="replace") for name in sorted(names, key=key))
        assert f"By {title}: {order}\n" in report, (title, order, report)

        # Each method puts the copies in the order that was proposed, which is by plain numbers.
        copies = [Path(os.fsdecode(new + b"/" + name)) for name in sorted(os.listdir(new), key=key)]
        expected = [b"-- " + name for name in sorted(names, key=by_numbers)]
        assert [copy.read_bytes() for copy in copies] == expected, title
