#!/usr/bin/env python3
"""Cuts and removes the journals of real runs."""
import os
import shutil
import subprocess
import sys

sys.dont_write_bytecode = True
from cells import PROGRAM, demo, finish, new, python, read, replay, run_demo, start, ticking, wait_for

CONVEYOR, EDITED = demo("conveyor"), demo("conveyor", "box {boxes}", "box {min(boxes, 2)}")


def cut(journal, time):
    os.truncate(journal, read(journal).index(f"\ntime {time}\n") + 1)


def copy_cell(**cuts):
    """Makes `copy`, in which each of these members' journals is cut at a time, or else removed."""
    shutil.rmtree("copy", ignore_errors=True)
    shutil.copytree("cell", "copy")
    for name, time in cuts.items():
        if time is None:
            os.remove(f"copy/{name}.journal")
        else:
            cut(f"copy/{name}.journal", time)


def a_second_damaged_journal_does_not_hide_the_first(**cuts):
    copy_cell(**cuts)
    said = replay("copy conveyor", EDITED, 2)
    assert said in [f"instep: copy/{name}.journal is damaged\n" for name in cuts], said


def damage_that_a_replay_does_not_need_is_harmless():
    copy_cell(gripper=None)
    replay("copy conveyor", CONVEYOR, 0, "conveyor replied as recorded in 10 steps")
    replay(
        "copy conveyor", EDITED, 1,
        "conveyor differs in step 6, at 5.080000",
        "recorded: send lift 5100000 box 3",
        "replayed: send lift 5100000 box 2",
    )
    for until, others in [("800ms", {}), ("2s", {}), ("800ms", {"gripper": None})]:
        copy_cell(conveyor=2140000, **others)
        replay(f"copy conveyor --until {until}", CONVEYOR, 0, "conveyor replied as recorded in 2 steps")


def run(command, folder):
    return subprocess.run([PROGRAM, command, folder], capture_output=True, encoding="utf-8")


def a_trace_or_report_that_lacks_steps_is_refused():
    for command in ("trace", "report"):
        for name, time in [("conveyor", 2140000), ("gripper", 9880000), ("lift", None)]:
            copy_cell(**{name: time})
            result = run(command, "copy")
            assert (result.returncode, result.stdout, result.stderr) == (2, "", f"instep: copy/{name}.journal is damaged\n"), result
        copy_cell()
        result = run(command, "copy")
        assert (result.returncode, result.stdout) == (0, read(f"cell/{command}.txt")), result


def remove_counts_from_marks():
    for name in ("conveyor", "lift", "gripper"):
        time = read(f"cell/{name}.done").split()[0]
        with open(f"cell/{name}.done", "w") as mark:
            print(time, file=mark)


def steps_that_are_lost_during_a_run_fail_it(folder, damage):
    new(folder, ["belt", "mon"], 20_000)
    belt = python("import plc; plc.serve(lambda now, _: plc.send('mon', now + 1000, 'box') or now + 1000)")
    wrappers = [start(folder, "belt", {"mon": 1000}, belt), start(folder, "mon", {}, ticking(0.2, 1000))]
    wait_for(lambda: os.path.exists(f"{folder}/belt.done"))
    damage(f"{folder}/belt.journal")
    for wrapper in wrappers:
        assert f"{folder}/belt.journal is damaged" in finish(wrapper, code=1)
    if os.path.exists(f"{folder}/belt.done"):
        assert not os.path.exists(f"{folder}/trace.txt") and not os.path.exists(f"{folder}/report.txt")
    else:
        assert read(f"{folder}/trace.txt").splitlines()[-1].startswith("stopped: ")


def remove_with_mark(journal):
    os.remove(journal)
    os.remove(journal.replace(".journal", ".done"))


run_demo("cell", 10_000_000)
for is_uncounted in (False, True):
    if is_uncounted:
        remove_counts_from_marks()
    damage_that_a_replay_does_not_need_is_harmless()
    a_second_damaged_journal_does_not_hide_the_first(conveyor=2140000, lift=2120000)
    a_second_damaged_journal_does_not_hide_the_first(conveyor=2940000, gripper=None)
    a_second_damaged_journal_does_not_hide_the_first(conveyor=2140000, gripper=None)
    a_trace_or_report_that_lacks_steps_is_refused()
steps_that_are_lost_during_a_run_fail_it("removed", os.remove)
steps_that_are_lost_during_a_run_fail_it("cut", lambda journal: cut(journal, 5000))
steps_that_are_lost_during_a_run_fail_it("unmarked", remove_with_mark)
