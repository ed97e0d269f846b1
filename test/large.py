#!/usr/bin/env python3
"""Runs many members, many steps and very large steps."""
import sys
import time

sys.dont_write_bytecode = True
from cells import check_messages, finish, new, python, read, start, start_erratic

SINK = """
import sys
count = size = 0
for line in sys.stdin:
    if line.startswith("from "):
        count, size = count + 1, size + len(line)
    elif line == "go\\n":
        print("log", count, size)
        print("idle", flush=True)
"""

# Answers each message as soon as it reads it, while the rest of the prompt is still being written.
ECHO = """
import sys
for line in sys.stdin:
    if line.startswith("from "):
        print("send sink 9", line.split(" ", 2)[2], end="")
    elif line == "go\\n":
        print("idle", flush=True)
"""


def ring_of_32():
    names = [f"m{at}" for at in range(32)]
    new("ring", names, 1000)
    links = [{names[(at + 1) % 32]: at % 2, names[at - 1]: 3} for at in range(32)]
    for wrapper in [start_erratic("ring", *member) for member in zip(names, links)]:
        finish(wrapper)
    check_messages(read("ring/trace.txt"), 1000)


def pipeline(folder, source):
    """Returns the trace's last line."""
    new(folder, ["source", "echo", "sink"])
    wrappers = [
        start(folder, "source", {"echo": 1}, python(source)),
        start(folder, "echo", {"sink": 1}, python(ECHO)),
        start(folder, "sink", {}, python(SINK)),
    ]
    for wrapper in wrappers:
        finish(wrapper)
    return read(f"{folder}/trace.txt").splitlines()[-1]


def many_messages_in_one_step():
    source = "print('send echo 1 box\\n' * 500_000 + 'idle')"
    assert pipeline("wide", source) == "0.000009 sink: 500000 7000000"


def one_long_message():
    source = "print('send echo 1', 'x' * 50_000_000 + '\\nidle')"
    assert pipeline("long", source) == "0.000009 sink: 1 50000011"


def many_steps_in_flight():
    new("far", ["source", "sink"])
    source = "for at in range(100_000): print('send sink', 10**18 - at, 'box')\nprint('idle')"
    wrappers = [
        start("far", "source", {"sink": 1}, python(source)),
        start("far", "sink", {"source": 1}, python(SINK)),
    ]
    for wrapper in wrappers:
        finish(wrapper)
    assert read("far/trace.txt").endswith("1000000000000.000000 sink: 100000 1600000\n")


for case in (ring_of_32, many_messages_in_one_step, one_long_message, many_steps_in_flight):
    started = time.monotonic()
    case()
    print(f"{case.__name__}: {time.monotonic() - started:.1f} s", flush=True)
