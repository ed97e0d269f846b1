#!/usr/bin/env python3
"""Replays real controllers against real runs."""
import os
import pathlib
import shutil
import subprocess
import sys
import time

sys.dont_write_bytecode = True
from cells import (
    IDLE, check_verdict, demo, finish, has_ended, new, pause, python, read, replay, run_demo, start, start_replay,
    wait_for,
)


def files_of(folder):
    files = {path: (path.stat().st_ctime_ns, path.read_bytes()) for path in pathlib.Path(folder).iterdir()}
    return files, os.stat(folder).st_ctime_ns


def the_same_programs_reply_as_recorded(folder):
    before = files_of(folder)
    for name, steps in [("lift", 19), ("conveyor", 10), ("gripper", 6)]:
        replay(f"{folder} {name}", demo(name), 0, f"{name} replied as recorded in {steps} steps")
    for until, steps in [("1320ms", "3 steps"), ("1319ms", "2 steps"), ("0s", "1 step")]:
        replay(f"{folder} lift --until {until}", demo("lift"), 0, f"lift replied as recorded in {steps}")
    assert files_of(folder) == before


def a_read_only_copy_will_do():
    subprocess.run(["chmod", "-R", "a-w", shutil.copytree("cell", "copy")], check=True)
    the_same_programs_reply_as_recorded("copy")
    os.chmod("copy", 0o755)


STEP_2 = ["lift differs in step 2, at 0.820000", "given: from conveyor box 1"]


def a_faster_lift_differs():
    # tee ignores SIGTERM, so it has time to save all that it's given.
    lift = ["sh", "-c", 'trap "" TERM; tee given | "$@"', "sh", *demo("lift", "500 * MS", "400 * MS")]
    replay("cell lift", lift, 1, *STEP_2, "recorded: wake 1320000", "replayed: wake 1220000")
    assert read("given") == "time 0\ngo\ntime 820000\nfrom conveyor box 1\ngo\n"


def logs_differ_unless_they_are_ignored():
    for lift, line in [
        (demo("lift", "going up", "raising"), "log raising"),
        (demo("lift", 'log("going', 'str("going'), "wake 1320000"),
    ]:
        replay("cell lift", lift, 1, *STEP_2, "recorded: log going up", f"replayed: {line}")
        replay("cell lift --ignore-logs", lift, 0, "lift replied as recorded in 19 steps")


def a_breach_is_a_failure():
    replay(
        "cell lift", demo("lift", "20 * MS", "10 * MS"), 1,
        "lift failed in step 5, at 2.120000: lift's controller sent to conveyor at time 2120000"
        " for time 2130000, but declared a delay of 20000 microseconds",
    )
    replay(
        "cell lift", demo("lift", "20 * MS", "30 * MS"), 1,
        "lift differs in step 5, at 2.120000",
        "recorded: send conveyor 2140000 clear",
        "replayed: send conveyor 2150000 clear",
    )
    replay(
        "cell lift", demo("lift", "serve(step)", "serve(step); exit(4)"), 1,
        "lift failed at the end: lift's controller exited with code 4",
    )


def a_crash_is_seen_again():
    crashing = demo("lift", "        box = text", '        if text == "box 3": exit(3)\n        box = text')
    run_demo("crash", 10_000_000, code=1, lift=crashing)
    agreed, given = "lift replied as recorded in 9 steps", "given: from conveyor box 3"
    failed = "lift failed in step 10, at 5.100000: lift's controller exited with code 3"
    replay("crash lift", crashing, 1, failed, given)
    replay(
        "crash lift", demo("lift"), 0,
        agreed, "lift went on to step 10, at 5.100000", given, "replayed: log going up", "replayed: wake 5600000",
    )
    for lift in (crashing, demo("lift")):
        replay("crash lift --until 5s", lift, 0, agreed)


def a_step_that_could_lack_a_message_is_not_given():
    a = ["sh", "-c", "read t; read g; echo wake 5000; read t; read g; sleep 1; exit 3"]
    b = python("import plc; plc.serve(lambda now, inbox: now + 1000)")
    # In the run, a's second is only counted from b's sixth step, however slow the machine is.
    patient = a[2].replace("sleep 1", "until grep -q 'wake 6000' open/b.journal; do sleep .1; done; sleep 1")
    new("open", ["a", "b"])
    for wrapper in [start("open", "a", {"b": 1000}, ["sh", "-c", patient]), start("open", "b", {}, b)]:
        finish(wrapper, 1)
    replay("open b", b, 0, "b replied as recorded in 6 steps")
    replay("open a", a, 1, "a failed in step 2, at 0.005000: a's controller exited with code 3")


def with_a_daemon(script):
    """A controller that starts a process in a session of its own. It saves both ids in `pids`."""
    open("pids", "w").close()
    return ["sh", "-c", f"setsid sleep 600 >/dev/null 2>&1 & echo $$ $! > pids; {script}"]


def all_have_ended():
    controller, daemon = read("pids").split()
    return has_ended(controller) and has_ended(daemon)


def a_run_that_is_going_is_left_alone():
    new("live", ["a", "b"])
    a, b = start("live", "a", {}, ["sleep", "600"]), start("live", "b", {}, IDLE)
    wait_for(lambda: os.path.exists("live/b.done"))
    replay("live a", IDLE, 0, "a replied as recorded in 0 steps", "a went on to step 1, at 0.000000", "replayed: idle")

    hung = start_replay("live a", with_a_daemon("sleep 600"))
    wait_for(lambda: read("pids"))
    time.sleep(0.5)
    assert a.poll() is None and b.poll() is None
    a.kill()
    assert finish(b, 1).endswith("the run was stopped: a's wrapper died\n")
    assert hung.poll() is None
    hung.kill()
    wait_for(all_have_ended)


def nothing_outlives_a_replay():
    failed = "lift failed in step 1, at 0.000000: lift's controller"
    for script, code, *lines in [
        ("echo idle; cat >/dev/null", 0, "lift replied as recorded in 1 step"),
        ("exit 3", 1, f"{failed} exited with code 3"),
        ("exec >&-; sleep 600", 1, f"{failed} closed its output"),
        (
            "trap '' TERM; echo wake 1; sleep 600", 1,
            "lift differs in step 1, at 0.000000", "recorded: idle", "replayed: wake 1",
        ),
    ]:
        said = replay("cell lift --until 0s", with_a_daemon(f"echo Hallo >&2; {script}"), code, *lines)
        # In the build that `stet test` makes, the runtime adds a note when it kills the daemon.
        said = [line for line in said.splitlines() if not line.startswith("Exec: a child started with group")]
        assert said == ["Hallo"] and all_have_ended(), (script, said)


def a_pause_does_not_move_a_crash():
    """The controller replies and dies while the replay is paused, so it learns of both at once."""
    for reply, *lines in [
        ("idle", "lift failed in step 2, at 0.820000: lift's controller exited with code 3", STEP_2[1]),
        ("wake 1", "lift differs in step 1, at 0.000000", "recorded: idle", "replayed: wake 1"),
    ]:
        open("asked", "w").close()
        script = f"read t; read g; echo yes > asked; sleep 0.2; echo {reply}; exit 3"
        process = start_replay("cell lift", ["sh", "-c", script])
        wait_for(lambda: read("asked"))
        pause([process.pid], 1)
        check_verdict(process, 1, *lines)


run_demo("cell", 10_000_000)
the_same_programs_reply_as_recorded("cell")
a_read_only_copy_will_do()
a_faster_lift_differs()
logs_differ_unless_they_are_ignored()
a_breach_is_a_failure()
a_crash_is_seen_again()
a_step_that_could_lack_a_message_is_not_given()
a_run_that_is_going_is_left_alone()
nothing_outlives_a_replay()
a_pause_does_not_move_a_crash()
