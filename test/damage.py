#!/usr/bin/env python3
"""Cuts and removes the journals of real runs."""
import os
import shutil
import sys

sys.dont_write_bytecode = True
from cells import demo, read, replay, run_demo

CONVEYOR, EDITED = demo("conveyor"), demo("conveyor", "box {boxes}", "box {min(boxes, 2)}")


def cut(journal, time):
    os.truncate(journal, read(journal).index(f"\ntime {time}\n") + 1)


def copy_cell(**cuts):
    """Makes `copy`, in which each of these members' journals is cut at a time, or else removed."""
    shutil.rmtree("copy", ignore_errors=True)
    shutil.copytree("cell", "copy")
    for name, time in cuts.items():
        if time is None:
            os.remove(f"copy/{name}.journal")
        else:
            cut(f"copy/{name}.journal", time)


def a_second_damaged_journal_does_not_hide_the_first():
    for cuts in [{"conveyor": 2140000, "lift": 2120000}, {"conveyor": 2940000, "gripper": None}]:
        copy_cell(**cuts)
        said = replay("copy conveyor", EDITED, 2)
        assert said in [f"instep: copy/{name}.journal is damaged\n" for name in cuts], said


def damage_that_a_replay_does_not_need_is_harmless():
    copy_cell(gripper=None)
    replay("copy conveyor", CONVEYOR, 0, "conveyor replied as recorded in 10 steps")
    replay(
        "copy conveyor", EDITED, 1,
        "conveyor differs in step 6, at 5.080000",
        "recorded: send lift 5100000 box 3",
        "replayed: send lift 5100000 box 2",
    )
    for until, others in [("800ms", {}), ("2s", {}), ("800ms", {"gripper": None})]:
        copy_cell(conveyor=2140000, **others)
        replay(f"copy conveyor --until {until}", CONVEYOR, 0, "conveyor replied as recorded in 2 steps")


run_demo("cell", demo("lift"), 0)
damage_that_a_replay_does_not_need_is_harmless()
a_second_damaged_journal_does_not_hide_the_first()
