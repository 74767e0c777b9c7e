#!/usr/bin/env python3
# Runs README.md's examples in order with the built program, $PROGRAM, and checks what each prints.
import os
import pathlib
import re
import shutil
import subprocess

project = pathlib.Path(__file__).resolve().parent.parent
shutil.copytree(project / "sample", "sample")
os.mkdir("out")
os.symlink(os.environ["PROGRAM"], "out/grantsheets")

# An example is an indented line that starts with $, and the indented lines below it.
readme = (project / "README.md").read_text(encoding="utf-8")
examples = re.findall(r"^    \$ (.*)\n((?:    (?!\$ ).*\n)*)", readme, re.MULTILINE)
assert examples, "README.md has no examples"

for command, shown in examples:
    done = subprocess.run(command, shell=True, capture_output=True, text=True)
    assert done.stdout + done.stderr == re.sub(r"(?m)^    ", "", shown), done
