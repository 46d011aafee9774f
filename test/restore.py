#!/usr/bin/env python3
"""Backs up the built server and restores it, with the commands that README.md gives."""
import os
import re
import shutil
import subprocess
import time
from pathlib import Path

from server import WITH_ADMIN, ok, register, running, sign_in_as

README = (Path(__file__).parent.parent / "README.md").read_text()
SECTION = README.split("## Backing up and restoring")[1].split("\n## ")[0]
BACK_UP, RESTORE = re.findall(r"```sh\n(.*?)```", SECTION, re.DOTALL)


def restores(backup):
    time.sleep(1)  # The folder that's moved aside is named for the second.
    return subprocess.run(["sh", "-c", RESTORE], env=dict(os.environ, backup=str(backup))).returncode == 0


def expect_pieces_then_add_one(token, pieces):
    with running(DATA_THERE="1"):
        assert ok(token, "GET", "/pieces?heat=H1") == pieces
        register(token, "H1", 10)
        return ok(token, "GET", "/pieces?heat=H1")


with running(**WITH_ADMIN):
    token = sign_in_as("clerk")
    register(token, "H1", 10)
    backed_up = ok(token, "GET", "/pieces?heat=H1")

subprocess.run(["sh", "-c", BACK_UP], check=True)
[backup] = Path().glob("backup-*.tar.gz")
later = expect_pieces_then_add_one(token, backed_up)

# A backup that was cut short leaves the records as they are.
Path("short.tar.gz").write_bytes(backup.read_bytes()[:-100])
assert not restores("short.tar.gz")
expect_pieces_then_add_one(token, later)
shutil.rmtree("data.restoring")

# A whole one replaces records that are newer, damaged or gone.
assert restores(backup)
expect_pieces_then_add_one(token, backed_up)

for file in Path("data").iterdir():
    file.write_text("damaged")
assert restores(backup)
expect_pieces_then_add_one(token, backed_up)

shutil.rmtree("data")
assert restores(backup)
expect_pieces_then_add_one(token, backed_up)

assert len(list(Path().glob("data.replaced-*"))) == 2
assert all(path.stat().st_mode & 0o077 == 0 for path in [backup, Path("data")]), "others can read the accounts"
