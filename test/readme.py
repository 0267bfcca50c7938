#!/usr/bin/env python3
"""Runs each command that README.md shows after a $, and compares what it prints with what's shown."""
import os
import pathlib
import re
import shutil
import subprocess
import textwrap

project = pathlib.Path(__file__).resolve().parent.parent
shutil.copytree(project / "examples", "examples")
os.mkdir("tmp")
os.symlink(os.environ["PROGRAM"], "tmp/par")

# A command's output is the indented and blank lines below it, up to the next command or paragraph.
readme = (project / "README.md").read_text()
examples = re.findall(r"^    \$ (.*)\n((?:    (?!\$ ).*\n|\n)*)", readme, re.MULTILINE)
assert examples, "README.md should show some commands"

for command, shown in examples:
    printed = subprocess.run(command, shell=True, stdout=subprocess.PIPE, text=True, check=True).stdout
    assert printed.rstrip("\n") == textwrap.dedent(shown).rstrip("\n"), f"{command} printed:\n{printed}"
