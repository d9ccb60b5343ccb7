#!/usr/bin/env python3
"""Runs each `$` line of the README with the built program, and checks that it prints what's shown."""
import os
import re
import subprocess
import textwrap
from pathlib import Path

project = Path(__file__).resolve().parent.parent
Path("example").symlink_to(project / "example")
Path("tmp").mkdir()
Path("tmp/thanks").symlink_to(os.environ["PROGRAM"])

steps = re.findall(r"^    \$ (.*)\n((?:    (?!\$ ).*\n|\n)*)", (project / "README.md").read_text(), re.M)
assert steps
for command, shown in steps:
    printed = subprocess.run(command, shell=True, check=True, capture_output=True, text=True).stdout
    assert printed == textwrap.dedent(shown).rstrip("\n") + "\n", f"{command} printed:\n{printed}"
