#!/usr/bin/env python3
"""The slowest controller is named, whatever brief waits it has and whoever keeps up with it."""
import sys

sys.dont_write_bytecode = True
from cells import finish, new, read, reported, start, ticking

MONITORS = ["m1", "m2", "m3"]
TO_MONITORS = dict.fromkeys(MONITORS, 1000)


def check(folder, until, members, slowest, least):
    """Runs the members beside the monitors. The slowest gets over `least` seconds, a camera or logger under 1."""
    members = {**members, **dict.fromkeys(MONITORS, ({}, ticking(0, until)))}
    new(folder, members, until)
    for wrapper in [start(folder, name, *member) for name, member in members.items()]:
        finish(wrapper)
    report = read(f"{folder}/report.txt")
    assert report.splitlines()[-1].startswith(f"{slowest} held the others back most"), report
    assert reported(report, slowest).held_back > least, report
    assert all(reported(report, name).held_back < 1 for name in ("camera", "logger") if name in members), report


def scan(folder, links):
    """The logger follows each of the scanner's steps, and the camera works alongside them."""
    members = {
        "scanner": ({"logger": 0}, ticking(0.1, 1000)),
        "logger": (links, ticking(0.07, 1000)),
        "camera": ({}, ["sh", "-c", "sleep 1.8; echo idle"]),
    }
    check(folder, 20_000, members, "scanner", 6)


def inspection(folder, links, has_logger=False):
    """The lift works for 3.1 s with tiny waits for its sensor, and the camera for 2.8 s at once."""
    listeners = {"sensor": ({"lift": 1000}, ticking(0, 1000))}
    if has_logger:
        listeners["logger"] = (links, ticking(0.07, 1000))
    members = {
        "camera": (links, ["sh", "-c", "sleep 2.8; echo idle"]),
        "lift": ({**links, **dict.fromkeys(listeners, 0)}, ticking(0.1, 1000)),
        **listeners,
    }
    check(folder, 30_000, members, "lift", 13 if has_logger else 12)


scan("scan", {})
scan("watched", TO_MONITORS)
inspection("linked", TO_MONITORS)
inspection("unlinked", {})
inspection("logged", TO_MONITORS, has_logger=True)
