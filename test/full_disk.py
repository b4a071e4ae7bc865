#!/usr/bin/env python3
"""Checks that each command says so if its output can't be written."""
import os
import pathlib
import subprocess
import sys

from helpers import run

if not os.path.exists("/dev/full"):
    pathlib.Path(os.environ["SKIP_FILE"]).write_text("there is no /dev/full")
    sys.exit()

examples = pathlib.Path(__file__).resolve().parent.parent / "examples"
records, route = examples / "records.json", examples / "summer.json"
for arguments in [("check", records, route), ("plan", records, route), ("history", records, "A2")]:
    with open("/dev/full", "w") as full:
        done = run(*arguments, stdout=full, stderr=subprocess.PIPE)
    assert done.code == 3 and done.errors.startswith("hive-clearance: output was lost"), done
