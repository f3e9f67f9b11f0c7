#!/usr/bin/env python3
# Runs README.md's examples in one shell, and compares what they print with what the page shows.
import os
import pathlib
import re
import subprocess

readme = (pathlib.Path(__file__).parent.parent / "README.md").read_text()
lines = "".join(re.findall(r"```console\n(.*?)```", readme, re.DOTALL)).splitlines(keepends=True)
commands = "".join(line[2:] for line in lines if line.startswith("$ "))
shown = "".join(line for line in lines if not line.startswith("$ "))
assert "--take" in commands, "the examples weren't found"

os.mkdir("tmp")
os.symlink(os.environ["PROGRAM"], "tmp/sweep")
printed = subprocess.check_output(["sh", "-ec", commands], text=True)
assert re.sub(r"\d{4}-\d\d-\d\d", "DATE", printed) == shown, printed
