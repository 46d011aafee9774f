#!/usr/bin/env python3
"""Backs up the built server and restores it, with the commands that README.md gives."""
import json
import os
import re
import shutil
import subprocess
import time
from contextlib import contextmanager
from pathlib import Path
from urllib.request import ProxyHandler, Request, build_opener

ADMIN = {"name": "admin", "password": "a long admin password"}
README = (Path(__file__).parent.parent / "README.md").read_text()
SECTION = README.split("## Backing up and restoring")[1].split("\n## ")[0]
BACK_UP, RESTORE = re.findall(r"```sh\n(.*?)```", SECTION, re.DOTALL)


@contextmanager
def running(**settings):
    env = dict(os.environ, DATA="data", **settings)
    server = subprocess.Popen([os.environ["PROGRAM"]], env=env, stdout=subprocess.PIPE)
    try:
        assert server.stdout.readline(), "the server didn't start"
        yield
        server.terminate()
        assert server.wait(20) == 0, "the server didn't stop cleanly"
    finally:
        server.kill()


def ok(token, method, path, body=None):
    headers = {"content-type": "application/json"}
    if token:
        headers["authorization"] = f"Bearer {token}"
    request = Request(os.environ["URL"] + path, body and json.dumps(body).encode(), headers, method=method)
    with build_opener(ProxyHandler({})).open(request, timeout=60) as response:
        return json.loads(response.read() or "null")


def register(token):
    ok(token, "POST", "/plates", {"heat": "H1", "weight_kg": 10})


def restores(backup):
    time.sleep(1)  # The folder that's moved aside is named for the second.
    return subprocess.run(["sh", "-c", RESTORE], env=dict(os.environ, backup=str(backup))).returncode == 0


def expect_pieces_then_add_one(token, pieces):
    with running(DATA_THERE="1"):
        assert ok(token, "GET", "/pieces?heat=H1") == pieces
        register(token)
        return ok(token, "GET", "/pieces?heat=H1")


with running(ADMIN_NAME=ADMIN["name"], ADMIN_PASSWORD=ADMIN["password"]):
    admin = ok(None, "POST", "/login", ADMIN)
    token = admin["token"]
    ok(token, "PUT", f"/people/{admin['id']}/jobs", {"jobs": ["clerk"]})
    register(token)
    backed_up = ok(token, "GET", "/pieces?heat=H1")

subprocess.run(["sh", "-c", BACK_UP], check=True)
[backup] = Path().glob("backup-*.tar.gz")
later = expect_pieces_then_add_one(token, backed_up)

# A backup that was cut short leaves the records as they are.
Path("short.tar.gz").write_bytes(backup.read_bytes()[:-100])
assert not restores("short.tar.gz")
expect_pieces_then_add_one(token, later)
shutil.rmtree("data.restoring")

# A whole one replaces records that are newer, damaged or gone.
assert restores(backup)
expect_pieces_then_add_one(token, backed_up)

for file in Path("data").iterdir():
    file.write_text("damaged")
assert restores(backup)
expect_pieces_then_add_one(token, backed_up)

shutil.rmtree("data")
assert restores(backup)
expect_pieces_then_add_one(token, backed_up)

assert len(list(Path().glob("data.replaced-*"))) == 2
assert all(path.stat().st_mode & 0o077 == 0 for path in [backup, Path("data")]), "others can read the accounts"
