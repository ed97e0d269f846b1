#!/usr/bin/env python3
"""A run takes at most twice as long beside 30 finished members. It needs a quiet machine.

Run it in an empty folder, with the built program's path in PROGRAM.
"""
import pathlib
import sys
import time

sys.dont_write_bytecode = True
sys.path.append(str(pathlib.Path(__file__).resolve().parent.parent / "test"))
from cells import IDLERS, finish, read, reported, start_busy_pair


def seconds_for(folder, idlers):
    started = time.monotonic()
    for wrapper in start_busy_pair(folder, 60_000_000, idlers):
        finish(wrapper)
    return time.monotonic() - started


alone, crowded = seconds_for("alone", []), seconds_for("crowded", IDLERS)
print(f"{alone:.1f} s alone, and {crowded:.1f} s beside the others")
assert crowded <= 2 * alone
report = read("crowded/report.txt")
assert all(0.7 * crowded < reported(report, name).waited < crowded for name in IDLERS), report
