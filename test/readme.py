#!/usr/bin/env python3
"""Checks that README.md's examples print what they show, with $PROGRAM as tmp/tally."""
import os
import pathlib
import re
import shutil
import subprocess

project = pathlib.Path(__file__).resolve().parent.parent
shutil.copytree(project / "demo", "demo")
os.makedirs("tmp", exist_ok=True)
os.symlink(os.environ["PROGRAM"], "tmp/tally")

readme = (project / "README.md").read_text(encoding="utf-8")
examples = re.findall(r"^```console\n\$ (.*?)\n(.*?)^```", readme, re.MULTILINE | re.DOTALL)
assert examples and len(examples) == readme.count("\n$ ")

for command, shown in examples:
    run = subprocess.run(command, shell=True, stdout=subprocess.PIPE, stderr=subprocess.STDOUT)
    assert (run.returncode, run.stdout.decode()) == (0, shown), run
