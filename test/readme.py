#!/usr/bin/env python3
# Runs README.md's examples in order with the built program, $PROGRAM, and compares what they print
# with what the page says.
import os
import pathlib
import re
import subprocess

project = pathlib.Path(__file__).resolve().parent.parent
os.mkdir("tmp")
os.symlink(os.environ["PROGRAM"], "tmp/main")
os.symlink(project / "demo", "demo")

page = (project / "README.md").read_text()
examples = re.findall(r"^\$ (demo/reconcile .*?)\n(.*?)^```", page, re.MULTILINE | re.DOTALL)
assert examples and len(examples) == page.count("\n$ ")
for command, shown in examples:
    run = subprocess.run(command, shell=True, capture_output=True, text=True, timeout=60)
    assert (run.stdout, run.stderr) == (shown, ""), (command, run.stdout, run.stderr)
    assert run.returncode == (1 if "CONFLICT" in shown else 0), (command, run.returncode)
