#!/usr/bin/env python3
"""Whatever the modes, a copy can be read by just those who could find and read its script."""
import itertools
import os
import subprocess
from pathlib import Path

GROUP, OTHERS = 3, 0
READ, ENTER = 4, 1
# The owner has every right, and the group and the others have each mix of reading and entering.
RIGHTS = [0, READ, ENTER, READ | ENTER]
MODES = [0o700 | group << GROUP | others for group, others in itertools.product(RIGHTS, RIGHTS)]


def may(who, right, path):
    return bool(path.stat().st_mode >> who & right)


def may_read(who, script):
    return may(who, ENTER, script.parent) and may(who, READ, script)


os.umask(0)
scripts = Path("db")
scripts.mkdir()
for number, mode in enumerate(MODES, 1):
    (scripts / f"{number:03}.sql").touch(mode)
os.symlink("db", "link")

for mode, source in itertools.product(MODES, ["db", "link"]):
    scripts.chmod(mode)
    copies = Path(f"{source}-{mode:o}")
    subprocess.run([os.environ["PROGRAM"], source, "--out", copies], capture_output=True, check=True)
    for who, script in itertools.product([GROUP, OTHERS], scripts.iterdir()):
        could_find_and_read = may(who, READ, scripts) and may_read(who, script)
        context = (f"folder {mode:o}", f"script {script.stat().st_mode & 0o777:o}", who)
        assert may_read(who, copies / script.name) == could_find_and_read, context
