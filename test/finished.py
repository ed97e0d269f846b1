#!/usr/bin/env python3
"""Members that have finished cost next to nothing, and still leave promptly.

The gate runs its scripts side by side, so this compares processor times. slow/finished.py uses the clock.
"""
import os
import signal
import sys
import time

sys.dont_write_bytecode = True
from cells import IDLERS, finish, read, reported, start_busy_pair, wait_for


def processor_seconds(wrappers):
    fields = [read(f"/proc/{wrapper.pid}/stat").rpartition(") ")[2].split() for wrapper in wrappers]
    return sum(int(field[11]) + int(field[12]) for field in fields) / os.sysconf("SC_CLK_TCK")


wrappers = start_busy_pair("cell", None, IDLERS)
wait_for(lambda: all(os.path.exists(f"cell/{name}.done") for name in IDLERS))
pair_before, idlers_before = processor_seconds(wrappers[:2]), processor_seconds(wrappers[2:])
time.sleep(4)
pair, idlers = processor_seconds(wrappers[:2]) - pair_before, processor_seconds(wrappers[2:]) - idlers_before
print(f"the pair took {pair:.2f} s of processor time, and the 30 others {idlers:.2f} s")
assert idlers < max(pair, 2)

os.kill(int(read("a.pid")), signal.SIGKILL)
killed = time.monotonic()
for wrapper in wrappers:
    assert finish(wrapper, code=1).endswith("a's controller was killed by signal 9\n")
assert time.monotonic() - killed < 3
report = read("cell/report.txt")
assert all(reported(report, name).waited > 3.5 for name in IDLERS), report
