#!/usr/bin/env python3
"""Runs each command that README.md shows, and checks that it prints just what's shown."""
import os
import re
import subprocess

from harness import PROJECT

readme = (PROJECT / "README.md").read_text(encoding="utf-8")
examples = re.findall(r"```console\n\$ tmp/main (.*?)\n(.*?)```", readme, re.DOTALL)
assert len(examples) == readme.count("$ tmp/main") == 2

for arguments, shown in examples:
    command = [os.path.abspath(os.environ["PROGRAM"]), *arguments.split()]
    done = subprocess.run(command, cwd=PROJECT, capture_output=True, encoding="utf-8")
    assert (done.returncode, done.stderr, done.stdout) == (0, "", shown), done
