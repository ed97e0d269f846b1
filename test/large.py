#!/usr/bin/env python3
"""Runs many members, many steps and very large steps, and replays them."""
import re
import subprocess
import sys
import time

sys.dont_write_bytecode = True
from cells import (
    PROGRAM, check_messages, check_verdict, finish, new, python, read, replay, reported, start, start_erratic,
    start_replay,
)

SINK = """
import sys
count = size = 0
for line in sys.stdin:
    if line.startswith("from "):
        count, size = count + 1, size + len(line)
    elif line == "go\\n":
        print("log", count, size)
        print("idle", flush=True)
"""

# Answers each message as soon as it reads it, while the rest of the prompt is still being written.
ECHO = """
import sys
for line in sys.stdin:
    if line.startswith("from "):
        print("send sink 9", line.split(" ", 2)[2], end="")
    elif line == "go\\n":
        print("idle", flush=True)
"""


def start_ring(folder, names):
    links = [{names[(at + 1) % 32]: at % 2, names[at - 1]: 3} for at in range(32)]
    return [start_erratic(folder, *member) for member in zip(names, links)]


def ring_of_32():
    names = [f"m{at}" for at in range(32)]
    new("ring", names, 1000)
    for wrapper in start_ring("ring", names):
        finish(wrapper)
    check_messages(read("ring/trace.txt"), 1000)


def ring_with_a_judge():
    """One that has no links ends the same run, just where --until did."""
    names = [f"m{at}" for at in range(32)]
    new("judged", [*names, "judge"])
    judge = python("for at in range(1, 1001): print('wake', at)\nprint('end')")
    for wrapper in [*start_ring("judged", names), start("judged", "judge", {}, judge, may_end=True)]:
        finish(wrapper)
    assert read("judged/trace.txt") == read("ring/trace.txt") + "0.001000 judge ended the run\n"


def pipeline(folder, source):
    """Returns the trace's last line."""
    new(folder, ["source", "echo", "sink"])
    wrappers = [
        start(folder, "source", {"echo": 1}, python(source)),
        start(folder, "echo", {"sink": 1}, python(ECHO)),
        start(folder, "sink", {}, python(SINK)),
    ]
    for wrapper in wrappers:
        finish(wrapper)
    replay(f"{folder} echo", python(ECHO), 0, "echo replied as recorded in 2 steps")
    return read(f"{folder}/trace.txt").splitlines()[-1]


def many_messages_in_one_step():
    source = "print('send echo 1 box\\n' * 500_000 + 'idle')"
    assert pipeline("wide", source) == "0.000009 sink: 500000 7000000"


def one_long_message():
    source = "print('send echo 1', 'x' * 50_000_000 + '\\nidle')"
    assert pipeline("long", source) == "0.000009 sink: 1 50000011"


def many_steps_in_flight():
    new("far", ["source", "sink"])
    source = "for at in range(100_000): print('send sink', 10**18 - at, 'box')\nprint('idle')"
    wrappers = [
        start("far", "source", {"sink": 1}, python(source)),
        start("far", "sink", {"source": 1}, python(SINK)),
    ]
    for wrapper in wrappers:
        finish(wrapper)
    assert read("far/trace.txt").endswith("1000000000000.000000 sink: 100000 1600000\n")
    replay("far sink", python(SINK), 0, "sink replied as recorded in 100001 steps")


def peak_memory(processes):
    """Waits for the processes, and adds up the most that each had in memory, in KB."""
    peaks = {}
    while running := [process for process in processes if process.poll() is None]:
        for process in running:
            if found := re.search(r"VmHWM:\s*(\d+)", read(f"/proc/{process.pid}/status")):
                peaks[process.pid] = int(found[1])
        time.sleep(0.01)
    return sum(peaks.values())


def a_long_record():
    """Each journal has 50 MB, which is far more than the run has in memory."""
    source = python("for at in range(1, 25_002): print('send sink', at, 'x' * 2000, '\\nwake', at)")
    new("record", ["source", "sink"], 25_000)
    wrappers = [start("record", "source", {"sink": 1}, source), start("record", "sink", {}, python(SINK))]
    in_run = peak_memory(wrappers)
    for wrapper in wrappers:
        finish(wrapper)
    process = start_replay("record sink", python(SINK))
    in_replay = peak_memory([process])
    check_verdict(process, 0, "sink replied as recorded in 25001 steps")
    assert 0 < in_replay <= in_run < 50_000, (in_replay, in_run)


def a_long_wait():
    """One wait spans a million others. It's shared out exactly, and they don't fill the memory."""
    end = 5_000_000
    rounds = range(0, end, 10)
    journals = {
        "monitor": [f"waited lift {end}\nstalled 0 {end} sensor\n"],
        "lift": (f"clock {at + 7}\nstalled {at + 7} {at + 10} sensor\n" for at in rounds),
        "sensor": (f"stalled {at} {at + 7} lift\nclock {at + 10}\n" for at in rounds),
    }
    new("wait", journals)
    for name, lines in journals.items():
        with open(f"wait/{name}.journal", "w") as file:
            file.write(f'{{"name":"{name}","links":[]}}\n')
            file.writelines(lines)
    process = subprocess.Popen([PROGRAM, "report", "wait"], stdout=subprocess.PIPE, encoding="utf-8")
    memory = peak_memory([process])
    report = process.communicate()[0]
    assert [reported(report, name).held_back for name in journals] == [0, 3.5, 1.5], report
    assert 0 < memory < 15_000, memory


for case in (
    ring_of_32, ring_with_a_judge, many_messages_in_one_step, one_long_message, many_steps_in_flight, a_long_record,
    a_long_wait,
):
    started = time.monotonic()
    case()
    print(f"{case.__name__}: {time.monotonic() - started:.1f} s", flush=True)
