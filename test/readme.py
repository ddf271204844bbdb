#!/usr/bin/env python3
"""Runs each command that README.md shows after a `$`, and checks that it prints what's shown."""
import os
import re
import subprocess
from pathlib import Path

project = Path(__file__).resolve().parent.parent
os.symlink(project / "example", "example")
os.mkdir("out")
os.symlink(os.environ["PROGRAM"], "out/retreat-fit")

readme = (project / "README.md").read_text(encoding="utf-8")
examples = re.findall(r"^\$ (.*)\n((?:[^$`\n].*\n)*)", readme, re.MULTILINE)
assert examples, "README.md has no examples"
for command, shown in examples:
    printed = subprocess.run(command, shell=True, capture_output=True, text=True, check=True).stdout
    assert printed == shown, f"{command} printed:\n{printed}"
