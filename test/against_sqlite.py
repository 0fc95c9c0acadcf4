#!/usr/bin/env python3
"""Runs random projects through the built program and through a real SQLite, and compares them."""
import itertools
import os
import random
import re
import sqlite3
import subprocess
from collections import Counter
from pathlib import Path

NAMES = ["1.sql", "02.sql", "2b.sql", "10.sql"]
INDEX_NUMBERS = itertools.count()
STATEMENTS = [
    "CREATE TABLE {a} (x text DEFAULT ';');",
    "CREATE TABLE IF NOT EXISTS {a} (x); -- DROP TABLE {a};",
    "CREATE TABLE IF NOT EXISTS [{a}] (x);",
    "CREATE TABLE {a} AS SELECT x FROM {b};",
    "ALTER TABLE {a} RENAME TO {b};",
    "INSERT INTO {a} SELECT one.x FROM {b} one JOIN {a} two USING (x);",
    "UPDATE \"{a}\" SET x = (SELECT max(x) FROM {b});",
    "DELETE FROM {a} WHERE x = 'FROM {b}';",
    "DROP TABLE {a};",
    "DROP TABLE IF EXISTS {a};",
]
# SQLite comes with its catalog, and makes sqlite_sequence at AUTOINCREMENT but not at its lookalikes.
IMPLICIT_TABLES = [
    "CREATE TABLE {a} (id integer PRIMARY KEY AUTOINCREMENT, x);",
    "create table {a} (id integer, x, primary key (id autoincrement));",
    "CREATE TABLE {a} (id integer AUTO_INCREMENT PRIMARY KEY, x);",
    "CREATE TABLE {a} (\"autoincrement\", x DEFAULT 'AUTOINCREMENT' /* AUTOINCREMENT */);",
    "DELETE FROM sqlite_sequence;",
    "INSERT INTO \"sqlite_sequence\" VALUES ('{a}', 1);",
    "SELECT count(*) FROM \"SQLITE_MASTER\";",
    "SELECT x FROM sqlite_schema JOIN {a} ON name = x;",
]
DEFAULT_SCHEMA = [
    "CREATE TABLE main.{a} (x);",
    "ALTER TABLE MAIN.{a} RENAME TO {b};",
    "INSERT INTO main.{a} SELECT x FROM {b};",
    "DROP TABLE [main].{a};",
]
# These are listed, and never fail. No name of theirs is ever one of the project's own tables.
LISTED = [
    "CREATE VIEW IF NOT EXISTS {a}_view AS SELECT 1 AS x;",
    "CREATE TEMP TABLE IF NOT EXISTS {a}_temp (x);",
    "DROP VIEW IF EXISTS {a}_view;",
]
USES_OF_LISTED = [
    "SELECT x FROM {b}_view;",
    "INSERT INTO {a}_temp VALUES (1);",
    "DROP TABLE {a}_temp;",
    "CREATE TABLE {a} AS SELECT x FROM {b}_view;",
]
# SQLite checks every column, so the first script makes each of these an own column of each table.
ALL_OWN = [line for t in "pqr" for line in [f"CREATE TABLE {t} (x, y, key);", f"DROP TABLE {t};"]] + [
    "CREATE TABLE p (id, x);",
    "CREATE TABLE q (id, y, key);",
]
COLUMNS = [
    "CREATE TABLE IF NOT EXISTS {a} (id, x, CHECK (id > 0));",
    "CREATE TABLE IF NOT EXISTS {a} (id, key varchar(9), \"y\");",
    "ALTER TABLE {a} ADD y;",
    "ALTER TABLE {a} ADD COLUMN key text;",
    "ALTER TABLE {a} DROP COLUMN X;",
    "ALTER TABLE {a} RENAME x TO y;",
    "ALTER TABLE {a} RENAME COLUMN y TO [x];",
    "ALTER TABLE {a} RENAME TO {b};",
    "DROP TABLE {a};",
    "INSERT INTO {a} (rowid, x) VALUES (NULL, 1);",
    "UPDATE {a} AS x SET key = CAST(x.key AS y) || 'x';",
    "DELETE FROM {a} WHERE {a}.y IS NOT NULL AND id = x'00';",
    "CREATE INDEX i{n} ON {a} (lower(key) COLLATE nocase DESC);",
]
SINGLE_QUOTES = [
    "CREATE TABLE IF NOT EXISTS '{a}' ('id', 'X' DEFAULT 'y');",
    "CREATE TABLE IF NOT EXISTS 'main'.'{a}' (id, 'key' varchar(9), 'y');",
    "ALTER TABLE '{a}' ADD 'y';",
    "ALTER TABLE {a} ADD COLUMN 'Key' text DEFAULT 'x';",
    "ALTER TABLE {a} DROP COLUMN 'x';",
    "ALTER TABLE {a} RENAME 'x' TO 'y';",
    "ALTER TABLE '{a}' RENAME TO '{b}';",
    "DROP TABLE '{a}';",
    "INSERT INTO '{a}' ('x') VALUES ('y');",
    "DELETE FROM {a} WHERE y = 'x';",
]


def first_failure(project, order):
    database = sqlite3.connect(":memory:", isolation_level=None)
    for name in order:
        for line, statement in enumerate(project[name], 1):
            try:
                database.execute(statement)
            except sqlite3.OperationalError:
                return f"{name}:{line}"
    return None


def check(folder, project, applied):
    os.mkdir(folder)
    for name, statements in project.items():
        Path(folder, name).write_text("\n".join(statements))
    Path("applied").write_text("\n".join(applied))
    command = [os.environ["PROGRAM"], folder, "--applied", "applied"]
    run = subprocess.run(command, capture_output=True, text=True)
    context = (project, applied, run)
    listed = [
        f"{name}:{line}"
        for name, statements in project.items()
        for line, statement in enumerate(statements, 1)
        if any(statement.startswith(form.split("{")[0]) for form in LISTED)
    ]
    assert re.findall(r"^  (\S+:\d+): ", run.stdout, re.M) == listed, context
    assert ("Every statement was recognized." in run.stdout) == (not listed), context

    trials = re.findall(r"^By .*: (.*)\n  (?:works|fails at (\S+):)", run.stdout, re.M)
    assert len(trials) == 3, context
    for order, failure in trials:
        assert first_failure(project, applied + order.split(", ")) == (failure or None), context

    proposed = re.findall(r"^  (\S+) +->", run.stdout, re.M)
    if proposed:
        assert run.returncode == 0 and sorted(proposed) == sorted(NAMES), context
        assert proposed[: len(applied)] == applied, context
        assert first_failure(project, proposed) is None, context
        return "searched" if "search found" in run.stdout else "sorted"

    assert run.returncode == 1, context
    for rest in itertools.permutations(set(NAMES) - set(applied)):
        assert first_failure(project, applied + list(rest)), context
    return "no order"


def random_statement(rng, statements):
    a, b = rng.sample("pqr", 2)
    # Most projects would have no working order if tables weren't created so often.
    choices = statements[:3] if rng.random() < 0.35 else statements
    return rng.choice(choices).format(a=a, b=b.upper(), n=next(INDEX_NUMBERS))


def check_random_projects(label, statements, count, base=None):
    rng = random.Random(1)
    verdicts = Counter()
    for number in range(count):
        project = {
            name: [random_statement(rng, statements) for _ in range(rng.randint(1, 2))]
            for name in NAMES
        }
        applied = rng.sample(NAMES, rng.choice([0, 0, 1, 2]))
        if base:
            project["1.sql"], applied = base, ["1.sql"]
        verdicts[check(f"{label}{number}", project, applied)] += 1

    print(label, verdicts)
    assert len(verdicts) == 3 and min(verdicts.values()) >= 20


check_random_projects("plain", STATEMENTS, 600)
check_random_projects("implicit", STATEMENTS[1:3] + IMPLICIT_TABLES, 600)
check_random_projects("listed", LISTED + USES_OF_LISTED, 1000)
check_random_projects("main", STATEMENTS[:3] + DEFAULT_SCHEMA, 600)
check_random_projects("columns", COLUMNS, 600, base=ALL_OWN)
check_random_projects("quotes", SINGLE_QUOTES, 600, base=ALL_OWN)
