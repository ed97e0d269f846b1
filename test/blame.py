#!/usr/bin/env python3
"""The slowest controller is named, however many brief waits of its own it has."""
import sys

sys.dont_write_bytecode = True
from cells import finish, new, read, reported, start, ticking

MONITORS = ["m1", "m2", "m3"]


def inspection(folder, links):
    """The lift works for 3.1 s with tiny waits for its sensor, and the camera for 2.8 s at once."""
    new(folder, ["camera", "lift", "sensor", *MONITORS], 30_000)
    wrappers = [
        start(folder, "camera", links, ["sh", "-c", "sleep 2.8; echo idle"]),
        start(folder, "lift", {**links, "sensor": 0}, ticking(0.1, 1000)),
        start(folder, "sensor", {"lift": 1000}, ticking(0, 1000)),
        *(start(folder, name, {}, ticking(0, 30_000)) for name in MONITORS),
    ]
    for wrapper in wrappers:
        finish(wrapper)
    report = read(f"{folder}/report.txt")
    assert report.splitlines()[-1].startswith("lift held the others back most"), report
    assert reported(report, "lift").held_back > 12 and reported(report, "camera").held_back < 1, report


inspection("linked", dict.fromkeys(MONITORS, 1000))
inspection("unlinked", {})
