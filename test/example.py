#!/usr/bin/env python3
"""Runs the example in README.md against the built server, and expects the output that it shows."""
import os
import re
import shutil
import subprocess
import sys
from pathlib import Path

from server import running

README = (Path(__file__).parent.parent / "README.md").read_text()
SECTION = README.split("## An example")[1].split("\n## ")[0]
COMMANDS, OUTPUT = re.findall(r"```\w+\n(.*?)```", SECTION, re.DOTALL)

if not (shutil.which("curl") and shutil.which("jq")):
    Path(os.environ["SKIP_FILE"]).write_text("the example needs curl and jq")
    sys.exit()

with running(ADMIN_NAME="admin", ADMIN_PASSWORD="a long password"):
    commands = COMMANDS.replace(":8080", f":{os.environ['PORT']}")
    env = dict(os.environ, no_proxy="127.0.0.1")
    printed = subprocess.run(["sh", "-c", commands], env=env, stdout=subprocess.PIPE, text=True).stdout
    assert printed == OUTPUT, printed
