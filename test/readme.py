#!/usr/bin/env python3
"""Runs each `$` command in README.md, and checks that it prints what is shown below it."""
import os
import pathlib
import re
import shlex
import shutil
import subprocess

PROJECT = pathlib.Path(__file__).resolve().parent.parent
shutil.copytree(PROJECT / "example", "example")

# A command's output is the indented and blank lines that follow it, up to the next command.
examples = re.findall(r"^    \$ (.*)\n((?:    (?!\$ ).*\n|\n)*)",
                      (PROJECT / "README.md").read_text(), re.MULTILINE)
assert any("send" in command for command, _ in examples)

for command, shown in examples:
    result = subprocess.run(command.replace("tmp/main", shlex.quote(os.environ["PROGRAM"])),
                            shell=True, capture_output=True, text=True, timeout=60)
    expected = [line.removeprefix("    ") for line in shown.rstrip("\n").splitlines()]
    assert (result.stdout.splitlines(), result.stderr) == (expected, ""), result
