#!/usr/bin/env python3
"""Runs the examples in README.md, in order. A line of three dots stands for any lines."""
import os
import re
import shutil
import subprocess

PROJECT = os.path.join(os.path.dirname(__file__), "..")

shutil.copytree(os.path.join(PROJECT, "examples"), "examples")
os.mkdir("tmp")
os.symlink(os.path.abspath(os.environ["PROGRAM"]), "tmp/main")

with open(os.path.join(PROJECT, "README.md"), encoding="utf-8") as readme:
    examples = re.findall(r"^    \$ (.*)\n((?:    .*\n)*)", readme.read(), re.MULTILINE)
assert examples

for command, shown in examples:
    lines = [line.removeprefix("    ") for line in shown.splitlines()]
    pattern = "".join(r"(?:.*\n)+" if line == "..." else re.escape(line) + "\n" for line in lines)
    printed = subprocess.run(command.split(), stdout=subprocess.PIPE, stderr=subprocess.STDOUT,
                             text=True).stdout
    assert re.fullmatch(pattern, printed), f"{command} printed:\n{printed}"
