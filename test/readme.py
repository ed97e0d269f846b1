#!/usr/bin/env python3
"""Runs the README's examples in turn, and checks the output that it shows for them."""
import os
import re
import shutil
import subprocess
import sys

sys.dont_write_bytecode = True
from cells import DEMO, PROGRAM, read

EXAMPLE = re.compile(r"```sh\n(.*?)```\n(?:```text\n(.*?)```)?", re.DOTALL)


def without_real_times(text):
    """The report's columns are as wide as their times, so the spaces before those go too."""
    return re.sub(r" +(waited|busy|\d+\.\d{3}s)", " -", text)


shutil.copytree(DEMO, "demo")
os.mkdir("tmp")
del os.environ["PYTHONPATH"]
examples = EXAMPLE.findall(read(DEMO.parent / "README.md"))
assert len(examples) > 1
script = "echo ====\n".join(commands for commands, _ in examples).replace("stet build", f"cp '{PROGRAM}' tmp/main")
printed = subprocess.run(["sh", "-c", script], stdout=subprocess.PIPE, encoding="utf-8", timeout=120).stdout
for (commands, shown), output in zip(examples, printed.split("====\n"), strict=True):
    assert without_real_times(output) == without_real_times(shown), (commands, output)
