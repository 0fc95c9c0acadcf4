#!/usr/bin/env python3
"""Asks a real SQLite what its settings mean and what its dumps hold, and tries the built program."""
import itertools
import os
import sqlite3
import subprocess
from pathlib import Path


def is_accepted(script):
    Path("db/1.sql").write_text(script)
    run = subprocess.run([os.environ["PROGRAM"], "db"], capture_output=True, text=True)
    assert run.returncode in (0, 1), (script, run)
    return run.returncode == 0


os.mkdir("db")

# These are all the ways to write a boolean that SQLite's manual gives.
for word, spell, form in itertools.product(
    ["1", "yes", "true", "on", "0", "no", "false", "off"],
    [str.lower, str.upper],
    ["={}", "('{}')", ' = "{}"'],
):
    pragma = f"PRAGMA foreign_keys{form.format(spell(word))};"
    database = sqlite3.connect(":memory:")
    database.executescript(f"PRAGMA foreign_keys=ON; {pragma}")
    (is_on,) = database.execute("PRAGMA foreign_keys").fetchone()
    assert is_accepted(f"{pragma} CREATE TABLE a (x REFERENCES b);") == (not is_on), pragma

# Whatever a database has been through, its dump is a script that works.
HISTORY = [
    "CREATE TABLE a (x); CREATE INDEX i ON a (x); INSERT INTO a VALUES (1);",
    "CREATE TABLE b (id integer PRIMARY KEY AUTOINCREMENT); INSERT INTO b VALUES (1);",
    "CREATE TABLE c (x UNIQUE); INSERT INTO c VALUES (1); CREATE VIEW v AS SELECT x FROM c;",
    "ANALYZE;",
]
for count in range(1, len(HISTORY) + 1):
    for history in itertools.permutations(HISTORY, count):
        database = sqlite3.connect(":memory:")
        database.executescript("".join(history))
        dump = "\n".join(database.iterdump())
        assert is_accepted(dump), dump

# SQLite names a full-text table's helpers in single quotes.
for module in ["fts4", "fts5"]:
    database = sqlite3.connect(":memory:")
    database.executescript(f"CREATE VIRTUAL TABLE Notes USING {module}(a);")
    helpers = database.execute("SELECT name, sql FROM sqlite_master WHERE sql LIKE '%TABLE ''%'").fetchall()
    dump = "".join(f"{sql}; DELETE FROM {name};" for name, sql in helpers)
    sqlite3.connect(":memory:").executescript(dump)
    assert helpers and is_accepted(dump), dump
