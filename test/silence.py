#!/usr/bin/env python3
"""Silence has to stop a run just when a reply is needed and can't come.

A simulated controller can't close its output, so these are real. They all run at once.
"""
import itertools
import os
import signal
import sys
import time

sys.dont_write_bytecode = True
from cells import finish, new, read, start, wait_for

WHOLE = "wake 5\\nidle\\n"
REPLIES = ["", "log on\\nidle", "wake 5\\n", WHOLE]
LONG, FOREVER = 4.5, 600


def launch(folder, script, belt_seconds=0):
    """The lift's second step has to wait for the belt."""
    new(folder, ["belt", "lift"])
    return [
        start(folder, "belt", {"lift": 1}, ["sh", "-c", f"sleep {belt_seconds}; echo idle"]),
        start(folder, "lift", {}, ["sh", "-c", script]),
    ]


def check(wrappers, fault):
    print(wrappers[1].args[-1], "=>", fault, flush=True)
    wait_for(lambda: all(wrapper.poll() is not None for wrapper in wrappers))
    for wrapper in wrappers:
        said = finish(wrapper, code=1 if fault else 0)
        assert not fault or said.endswith(f"stopped: lift's controller {fault}\n"), said


def expected_fault(reply, linger, code):
    if reply == WHOLE:
        return "exited with code 3" if code else None
    until_needed = LONG if reply.startswith("wake") else 0
    if linger > until_needed + 2:
        return "closed its output"
    return "exited with code 3" if code else "exited before the end of the run"


def any_way_of_closing_the_output():
    runs = []
    for delay, reply, linger, code in itertools.product([0, 2.5], REPLIES, [0.2, LONG, FOREVER], [0, 3]):
        if (reply, linger) == (WHOLE, FOREVER):
            continue  # That's a hang, which is waited for.
        script = f"sleep {delay}; printf '{reply}'; exec >&-; sleep {linger}; exit {code}"
        wrappers = launch(f"closing{len(runs)}", script, delay + LONG)
        runs.append((wrappers, expected_fault(reply, linger, code)))
    for run in runs:
        check(*run)


def a_pause_is_no_closed_output():
    replying = launch("replying", "echo $$ > lift.pid; kill -STOP $$; echo idle")
    exiting = launch("exiting", "exec >&-; sleep 0.3; touch closed; sleep 0.3; exit 3")
    wait_for(lambda: os.path.exists("closed") and os.path.exists("lift.pid"))
    exiting[1].send_signal(signal.SIGSTOP)
    time.sleep(3)
    exiting[1].send_signal(signal.SIGCONT)
    os.kill(int(read("lift.pid")), signal.SIGCONT)
    check(replying, None)
    check(exiting, "exited with code 3")


any_way_of_closing_the_output()
a_pause_is_no_closed_output()
