#!/usr/bin/env python3
"""Runs each example in README.md. The block after a command has rows that it prints, in order."""
import os
import re
import subprocess
from pathlib import Path

PROJECT = Path(__file__).parent.parent

text = (PROJECT / "README.md").read_text()
blocks = [
    [row[4:] for row in block.splitlines() if row]
    for block in re.findall(r"\n\n((?:    .*\n+)+)", text)
]
examples = [
    (command[-1], shown) for command, shown in zip(blocks, blocks[1:])
    if command[-1].startswith("tmp/main ")
]
assert len(examples) == text.count("    tmp/main ") > 0

for command, shown in examples:
    arguments = [os.path.abspath(os.environ["PROGRAM"]), *command.split()[1:]]
    printed = iter(subprocess.check_output(arguments, cwd=PROJECT, text=True).splitlines())
    for row in shown:
        assert row in printed, (command, row)
