#!/usr/bin/env python3
"""Builds statements from a grammar, and asks a real SQLite which tables each one needs.

The program has to list the statement as unrecognized, or else need just the same tables.
"""
import os
import random
import re
import sqlite3
import subprocess
from collections import Counter
from pathlib import Path

TABLES = ["p", "q", "r"]
GRAMMAR = {
    "statement": [
        "<query>",
        "<query>",
        "INSERT INTO <table> <query>",
        "INSERT OR IGNORE INTO <table> (x) VALUES (<value>), (<value>)<returning>",
        "REPLACE INTO <table> VALUES (<value>)",
        "INSERT INTO <table> VALUES (<value>) ON CONFLICT DO UPDATE SET x = <value> WHERE <value>",
        "INSERT INTO <table> DEFAULT VALUES<returning>",
        "UPDATE <table> SET x = <value><where><returning>",
        "UPDATE <table> SET x = <value> FROM <sources><where>",
        "UPDATE OR REPLACE <table> SET (x) = (<query>)",
        "DELETE FROM <table><where><returning>",
        "CREATE TABLE made AS <query>",
        "CREATE TABLE made AS VALUES (<value>)",
        "CREATE INDEX i ON <table> (x)",
        "ALTER TABLE <table> ADD COLUMN y",
        "ALTER TABLE <table> RENAME x TO y",
    ],
    "query": [
        "SELECT <value>",
        "SELECT <value> FROM <sources>",
        "SELECT DISTINCT <value> AS x FROM <sources><where><ending>",
        "SELECT <value> x FROM <sources><where> UNION ALL <query>",
        "SELECT <value> FROM <sources> EXCEPT VALUES (<value>), (<value>)",
        "VALUES (<value>) UNION <query>",
        "WITH w AS (<query>) SELECT * FROM w",
    ],
    "sources": [
        "<source>",
        "<source>",
        "<source>, <sources>",
        "<source> <join> <sources>",
        "<source> <join> <source> ON <value>",
        "<source> <join> <source> ON <value>, <sources>",
        "<source> <join> <source> USING (x) <join> <source>",
        "(<sources>)",
    ],
    "source": [
        "<table>",
        "<table> <alias>",
        "<table> AS <alias>",
        "<table> NOT INDEXED",
        "(<query>)",
        "(<query>) <alias>",
        "(VALUES (<value>), (<value>))",
        "json_each(<value>)",
    ],
    "value": [
        "1",
        "2.",
        "'FROM p'",
        "(<query>)",
        "EXISTS (<query>)",
        "random() IN (<query>)",
        "random() IN <table>",
        "random() NOT IN 'q'",
        "coalesce(<value>, <value>)",
        "CAST(<value> AS int)",
        "CASE WHEN <value> THEN <value> END",
        "random() IS DISTINCT FROM <value>",
    ],
    "table": ["p", "q", "r", "P", '"q"', "[r]", "`p`", "/* q */ r"],
    "alias": ["a", "b", "window", "offset", "end", "query", "rows"],
    "join": ["JOIN", "LEFT OUTER JOIN", "CROSS JOIN"],
    "where": ["", " WHERE <value>"],
    "ending": ["", " GROUP BY 1 HAVING <value>", " ORDER BY 1, 1", " LIMIT 1, <value>"],
    "returning": ["", " RETURNING 1, <value>"],
}


def expand(rng, rule, depth=0):
    # Each rule's first choices are its simplest, and they end a deep statement.
    choices = GRAMMAR[rule]
    is_deep = depth > 3 and rule in ("query", "sources", "value")
    text = rng.choice(choices[:2] if is_deep else choices)
    return re.sub(r"<(\w+)>", lambda inner: expand(rng, inner[1], depth + 1), text)


def setup(tables):
    return "".join(f"CREATE TABLE {table} (x UNIQUE);" for table in tables)


def sqlite_accepts(statement, tables):
    database = sqlite3.connect(":memory:")
    database.executescript(setup(tables))
    try:
        database.execute(f"EXPLAIN {statement}")
    except sqlite3.OperationalError:
        return False
    return True


def run_program(statement, tables):
    Path("db/1.sql").write_text(f"{setup(tables)}\n{statement};")
    run = subprocess.run([os.environ["PROGRAM"], "db"], capture_output=True, text=True)
    assert run.returncode in (0, 1), (statement, run)
    return run


os.mkdir("db")
rng = random.Random(int(os.environ.get("SEED", 1)))
counts = Counter()
while counts.total() < 600:
    statement = expand(rng, "statement")
    if not sqlite_accepts(statement, TABLES):
        continue

    run = run_program(statement, TABLES)
    assert run.returncode == 0, (statement, run.stdout)
    if "\n  1.sql:2: " in run.stdout:
        counts["listed"] += 1
        continue

    counts["rehearsed"] += 1
    for missing in TABLES:
        others = [table for table in TABLES if table != missing]
        is_accepted = run_program(statement, others).returncode == 0
        assert is_accepted == sqlite_accepts(statement, others), (statement, missing, is_accepted)

print(counts)
assert counts["rehearsed"] >= 250 and counts["listed"] >= 50
