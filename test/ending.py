#!/usr/bin/env python3
"""Lets the demo's controllers end their run, and replays them."""
import sys

sys.dont_write_bytecode = True
from cells import DEMO_LINKS, demo, read, replay, run_demo

COUNTING = demo("conveyor", "        boxes += 1", """\
        if boxes == 3:
            log("3 boxes moved")
            return "end"
        boxes += 1""")

LAST_SEND = "6.400000 lift -> conveyor (due 6.420000): clear"
NOT_ALLOWED = 'conveyor\'s controller wrote "end", but wasn\'t run with --may-end'


def step_counts(folder):
    rows = [line.split() for line in read(f"{folder}/report.txt").splitlines()[3:6]]
    return {row[0]: int(row[3]) for row in rows}


def the_third_box_ends_the_run():
    trace = run_demo("counted", enders=["conveyor"], conveyor=COUNTING)
    assert step_counts("counted") == {"conveyor": 7, "lift": 13, "gripper": 4}
    assert trace[-4:] == [
        LAST_SEND,
        "6.420000 conveyor <- lift: clear",
        "6.420000 conveyor: 3 boxes moved",
        "6.420000 conveyor ended the run",
    ]
    for until, expected in [(10_000_000, trace), (6_420_000, trace), (6_419_000, trace[:-3])]:
        assert run_demo(f"until{until}", until, ["conveyor"], conveyor=COUNTING) == expected


def a_step_at_the_very_end_is_taken():
    lift = demo("lift", "    elif now", '        return "end"\n    elif now')
    assert run_demo("handover", enders=["lift"], lift=lift)[-4:] == [
        "1.320000 lift -> gripper (due 1.320000): box 1",
        "1.320000 lift ended the run",
        "1.320000 gripper <- lift: box 1",
        "1.320000 gripper -> lift (due 1.620000): took box 1",
    ]
    assert step_counts("handover")["lift"] == 3


def an_end_needs_the_option():
    trace = run_demo("stray", code=1, conveyor=COUNTING)
    assert trace[-1] == f"stopped: {NOT_ALLOWED}" and not any("3 boxes moved" in line for line in trace)


def an_unused_option_leaves_the_trace_alone():
    assert run_demo("unused", 10_000_000, enders=DEMO_LINKS) == run_demo("plain", 10_000_000)


def a_replay_compares_the_end():
    given = "given: from lift clear"
    replay("counted conveyor", COUNTING, 0, "conveyor replied as recorded in 7 steps")
    replay("counted lift", demo("lift"), 0, "lift replied as recorded in 13 steps")
    replay("handover gripper", demo("gripper"), 0, "gripper replied as recorded in 2 steps")
    replay(
        "counted conveyor --ignore-logs", demo("conveyor"), 1,
        "conveyor differs in step 7, at 6.420000", given, "recorded: end", "replayed: wake 7220000",
    )
    replay("plain conveyor", COUNTING, 1, f"conveyor failed in step 7, at 6.420000: {NOT_ALLOWED}", given)


the_third_box_ends_the_run()
a_step_at_the_very_end_is_taken()
an_end_needs_the_option()
an_unused_option_leaves_the_trace_alone()
a_replay_compares_the_end()
