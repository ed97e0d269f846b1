#!/usr/bin/env python3
"""Pauses and kills real wrappers and controllers."""
import os
import random
import shutil
import signal
import sys
import time

sys.dont_write_bytecode = True
from cells import IDLE, check_messages, finish, has_ended, new, pause, read, start, start_erratic, wait_for

LINKS = {
    "förderband": {"lift": 0, "gripper": 7},
    "lift": {"gripper": 0, "förderband": 2},
    "gripper": {"lift": 1, "monitor": 0, "gripper": 3},
    "monitor": {},
}


def launch(folder, until, order=tuple(LINKS)):
    """Returns each member's wrapper, and its controller's process id."""
    new(folder, LINKS, until)
    for name in LINKS:
        open(f"{name}.pid", "w").close()
    wrappers = {name: start_erratic(folder, name, LINKS[name]) for name in order}
    wait_for(lambda: all(read(f"{name}.pid") for name in LINKS))
    return wrappers, {name: int(read(f"{name}.pid")) for name in LINKS}


def pauses_change_nothing():
    until = 4000
    for wrapper in launch("calm", until)[0].values():
        finish(wrapper)
    expected = read("calm/trace.txt")
    assert expected.count("\n") > 10_000
    check_messages(expected, until)

    for seed in range(3):
        rng = random.Random(seed)
        wrappers, controllers = launch(f"rough{seed}", until, rng.sample(list(LINKS), 4))
        pids = [wrapper.pid for wrapper in wrappers.values()] + list(controllers.values())
        pause([pids[seed]], 0.5)  # That's long enough to be looked at several times.
        while all(wrapper.poll() is None for wrapper in wrappers.values()):
            pause(rng.sample(pids, rng.randint(1, 3)), rng.random() / 100)
        for wrapper in wrappers.values():
            finish(wrapper)
        assert read(f"rough{seed}/trace.txt") == expected


def a_death_is_named(victim, part, sign, reason):
    folder = f"{victim}-{part}-{sign}"
    wrappers, controllers = launch(folder, until=None)
    os.kill(wrappers.pop(victim).pid if part == "wrapper" else controllers[victim], sign)
    for wrapper in wrappers.values():
        assert finish(wrapper, code=1).endswith(f"instep: the run was stopped: {reason}\n")
    assert read(f"{folder}/trace.txt").endswith(f"stopped: {reason}\n")
    wait_for(lambda: all(has_ended(pid) for pid in controllers.values()))


def an_idle_controllers_death_is_noticed():
    new("idle", ["busy", "idle"])
    busy = start("idle", "busy", {"idle": 1}, ["sleep", "600"])
    idle = start("idle", "idle", {}, ["sh", "-c", "echo idle; sleep 600 & sleep 0.3; exit 7"])
    for wrapper in (busy, idle):
        assert finish(wrapper, code=1).endswith("idle's controller exited with code 7\n")


def a_launch_that_the_system_refuses_is_not_repeated():
    new("refused", ["a"])
    with open(shutil.copy(shutil.which("true"), "half-built"), "ab"):
        said = finish(start("refused", "a", {}, ["./half-built"]), code=1)
    assert said.endswith("a's controller can't be started: ./half-built: it's busy\n"), said


def a_late_send_stops_the_run(folder, ending):
    new(folder, ["a", "b"])
    script = f"echo idle; cat > /dev/null; printf 'send b 5 late{ending}'"
    wrappers = [
        start(folder, "a", {"b": 1}, ["sh", "-c", script]),
        start(folder, "b", {}, IDLE),
    ]
    reason = 'a\'s controller wrote "send b 5 late" after its last step'
    for wrapper in wrappers:
        assert finish(wrapper, code=1).endswith(f"{reason}\n")
    assert read(f"{folder}/trace.txt") == f"stopped: {reason}\n"


def output_between_steps_is_kept():
    """The controller writes and exits while its wrapper is waiting for a neighbor."""
    new("ahead", ["slow", "hasty"])
    script = "echo wake 5; sleep 0.2; printf 'log ahead\\nidle\\nlog late'"
    wrappers = [
        start("ahead", "slow", {"hasty": 1}, ["sh", "-c", "sleep 1; echo idle"]),
        start("ahead", "hasty", {}, ["sh", "-c", script]),
    ]
    reason = 'hasty\'s controller wrote "log late" after its last step'
    for wrapper in wrappers:
        assert finish(wrapper, code=1).endswith(f"{reason}\n")
    assert read("ahead/trace.txt") == f"0.000005 hasty: ahead\nstopped: {reason}\n"


def a_closed_output(folder, script, fault):
    new(folder, ["belt", "lift"])
    wrappers = [
        start(folder, "belt", {}, ["sh", "-c", "echo log ready; echo idle; cat >/dev/null"]),
        start(folder, "lift", {}, ["sh", "-c", script]),
    ]
    wait_for(lambda: all(wrapper.poll() is not None for wrapper in wrappers))
    for wrapper in wrappers:
        finish(wrapper, code=1 if fault else 0)
    ending = f"stopped: lift's controller {fault}\n" if fault else "0.000000 belt: ready\n"
    assert read(f"{folder}/trace.txt").endswith(ending)


def a_stop_ends_a_controller_that_ignores_sigterm():
    new("deaf", ["deaf", "victim"])
    open("deaf.pid", "w").close()
    deaf = start("deaf", "deaf", {}, ["sh", "-c", "trap '' TERM; echo $$ > deaf.pid; exec sleep 600"])
    victim = start("deaf", "victim", {}, ["sleep", "600"])
    wait_for(lambda: read("deaf.pid"))
    victim.kill()
    assert finish(deaf, code=1).endswith("victim's wrapper died\n")
    wait_for(lambda: has_ended(int(read("deaf.pid"))))


def a_controller_can_save_its_work_at_a_stop():
    new("saving", ["a", "b"])
    saver = 'trap "sleep 0.5; touch saved; exit" TERM; touch trapped; sleep 600 & wait'
    wrappers = [
        start("saving", "b", {}, ["sh", "-c", saver]),
        start("saving", "a", {}, ["sh", "-c", "until [ -e trapped ]; do sleep 0.05; done; sleep 1; exit 3"]),
    ]
    for wrapper in wrappers:
        assert finish(wrapper, code=1).endswith("instep: the run was stopped: a's controller exited with code 3\n")
    assert os.path.exists("saved")


def a_paused_wrapper_gets_the_blame():
    wrappers, _ = launch("blame", until=None)
    pause([wrappers["lift"].pid], 3)
    time.sleep(0.3)
    wrappers.pop("monitor").kill()
    for wrapper in wrappers.values():
        finish(wrapper, code=1)
    assert "\nlift held the others back most: " in read("blame/report.txt"), read("blame/report.txt")


def a_leftover_wrapper_leaves_the_next_run_alone():
    new("reused", ["early", "late"])
    leftover = start("reused", "early", {}, ["true"])
    wait_for(lambda: os.path.exists("reused/early.journal"))
    leftover.send_signal(signal.SIGSTOP)
    shutil.rmtree("reused")
    new("reused", ["early", "late"])
    leftover.send_signal(signal.SIGCONT)
    finish(leftover, code=1)
    assert os.listdir("reused") == ["plan.json"], os.listdir("reused")


def a_moved_folder_is_given_as_the_reason():
    new("cell", ["a", "b"])
    wrapper = start("cell", "a", {}, ["true"])
    wait_for(lambda: os.path.exists("cell/a.journal"))
    os.rename("cell", "other")
    said = finish(wrapper, code=1)
    assert said == "instep: the run was stopped: cell was moved or removed\n", said


def a_moved_folder_above_the_run_stops_it():
    new("top/c", ["a", "b"])
    wrappers = [start("top/c", "a", {}, ["echo", "idle"]), start("top/c", "b", {}, ["sleep", "600"])]
    wait_for(lambda: os.path.exists("top/c/a.done"))
    os.rename("top", "elsewhere")
    for wrapper in wrappers:
        assert finish(wrapper, code=1).endswith("instep: the run was stopped: top/c was moved or removed\n")
    assert read("elsewhere/c/trace.txt") == "stopped: top/c was moved or removed\n"


def a_finished_wrapper_notices_just_a_move(top, change, reason):
    """The other never has to wait, so it's up to the one that has finished."""
    new(f"{top}/cell", ["a", "b"])
    os.symlink("cell", f"{top}/latest")
    patient = ["sh", "-c", f"until [ -e {top}/go ]; do sleep 0.05; done; echo idle"]
    wrappers = [start(f"{top}/latest", "a", {}, ["echo", "idle"]), start(f"{top}/latest", "b", {}, patient)]
    wait_for(lambda: os.path.exists(f"{top}/cell/a.done"))
    change()
    time.sleep(0.5)
    if not reason:
        open(f"{top}/go", "w").close()
    for wrapper in wrappers:
        assert finish(wrapper, code=1 if reason else 0).endswith(reason)


a_leftover_wrapper_leaves_the_next_run_alone()
a_moved_folder_is_given_as_the_reason()
a_moved_folder_above_the_run_stops_it()
a_finished_wrapper_notices_just_a_move(
    "moved", lambda: os.rename("moved/cell", "moved/other"), "moved/latest was moved or removed\n"
)
a_finished_wrapper_notices_just_a_move("unlinked", lambda: os.remove("unlinked/latest"), "")
pauses_change_nothing()
a_death_is_named("lift", "wrapper", signal.SIGKILL, "lift's wrapper died")
a_death_is_named("monitor", "wrapper", signal.SIGTERM, "monitor's wrapper died")
a_death_is_named("gripper", "controller", signal.SIGKILL, "gripper's controller was killed by signal 9")
an_idle_controllers_death_is_noticed()
a_launch_that_the_system_refuses_is_not_repeated()
a_late_send_stops_the_run("whole-line", "\\n")
a_late_send_stops_the_run("unfinished-line", "")
output_between_steps_is_kept()
a_closed_output("mute", "exec >&-; cat >/dev/null", "closed its output")
a_closed_output("dying", "read a; read b; exec >&-; sleep .5; exit 3", "exited with code 3")
a_closed_output("tidy", "read a; read b; echo idle; exec >&-; cat >/dev/null; sleep 3", None)
a_stop_ends_a_controller_that_ignores_sigterm()
a_controller_can_save_its_work_at_a_stop()
a_paused_wrapper_gets_the_blame()
