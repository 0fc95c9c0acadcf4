#!/usr/bin/env python3
"""Compares the built program's three orders, and the names that it keeps, with Python's sorts."""
import ctypes
import functools
import os
import random
import re
import subprocess
from pathlib import Path

# An old project may have names in Latin-1 beside names in UTF-8.
PIECES = [b"0", b"0", b"1", b"9", b"10", b"a", b"B", b"_", b".", b"\xe9", "é".encode(), "한".encode()]


def by_numbers(name):
    number = re.search(rb"\d+", name)
    return (0, int(number[0]), name) if number else (1, 0, name)


KEYS = {
    "plain numbers": by_numbers,
    "strverscmp": functools.cmp_to_key(ctypes.CDLL(None).strverscmp),
    "bytes": bytes,
}

rng = random.Random(1)
for number in range(20):
    names = {
        b"v" + b"".join(rng.choices(PIECES, k=rng.randint(1, 4))) + b".sql" for _ in range(120)
    }
    folder = b"db%d" % number
    os.mkdir(folder)
    for name in names:
        Path(os.fsdecode(folder + b"/" + name)).write_bytes(b"-- " + name)

    new = b"new%d" % number
    command = [os.environ["PROGRAM"], folder, "--out", new]
    report = subprocess.run(command, capture_output=True, text=True, check=True).stdout
    for title, key in KEYS.items():
        order = ", ".join(name.decode(errors="replace") for name in sorted(names, key=key))
        assert f"By {title}: {order}\n" in report, (title, order, report)

        # Each method puts the copies in the order that was proposed, which is by plain numbers.
        copies = [Path(os.fsdecode(new + b"/" + name)) for name in sorted(os.listdir(new), key=key)]
        expected = [b"-- " + name for name in sorted(names, key=by_numbers)]
        assert [copy.read_bytes() for copy in copies] == expected, title


def run(*arguments):
    command = [os.environ["PROGRAM"], *arguments]
    return subprocess.run(command, capture_output=True, text=True, check=True).stdout


# With --keep-applied, the names are kept just when each method sorts them, and those that are
# numbered on from them, into the proposed order. Otherwise the report is the usual one, and a warning.
STARTS = "a - V1 0 00 01 08 098 1 1 2 2b 8 9 10 10".split() + ["7" * 30]
kept_count = 0
for number in range(300):
    applied = sorted(
        {rng.choice(STARTS) + rng.choice(["a", "_a", "_09", "_1", ".1"]) + ".sql" for _ in range(3)},
        key=lambda name: by_numbers(name.encode()),
    )[: rng.randint(1, 3)]
    if rng.random() < 0.1:
        rng.shuffle(applied)

    pending = [f"{at}_new.sql" for at in range(rng.randint(0, 3))]
    folder = Path(f"keep{number}")
    folder.mkdir()
    for name in applied + pending:
        (folder / name).touch()

    Path("record").write_text("\n".join(applied))
    usual = run(folder, "--applied", "record")
    report = run(folder, "--applied", "record", "--keep-applied", "--out", f"kept{number}")

    last = re.match(r"\d*", applied[-1])[0]
    names = applied + [f"{int(last or 0) + at + 1:0{len(last)}}_new.sql" for at in range(len(pending))]
    on_disk = [name.encode() for name in names]
    if last and all(sorted(on_disk, key=key) == on_disk for key in KEYS.values()):
        kept_count += 1
        assert re.findall(r"  (\S+) +->  (\S+)\n", report) == list(zip(applied + pending, names))
        assert report.split("Proposed")[0] == usual.split("Proposed")[0] and "Careful" not in report
        assert sorted(os.listdir(f"kept{number}")) == sorted(names + ["applied.txt"])
    else:
        assert report == usual + "Careful: the applied scripts couldn't keep their names.\n", report

assert 60 < kept_count < 240, kept_count
