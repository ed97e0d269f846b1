"""Helpers for the scripts that run the built program, $PROGRAM."""
import atexit
import collections
import os
import pathlib
import signal
import subprocess
import sys
import time

PROGRAM = os.environ["PROGRAM"]
DEMO = pathlib.Path(__file__).resolve().parent.parent / "demo"
os.environ.update(PYTHONPATH=str(DEMO), PYTHONDONTWRITEBYTECODE="1")

# A controller, whose arguments are its name and NEIGHBOR=DELAY for each link. What it does
# depends on all that it has been told, so a message out of order changes the rest of the trace.
ERRATIC = """
import os, random, sys, zlib
name, links = sys.argv[1], [link.split("=") for link in sys.argv[2:]]
open(name + ".pid", "w").write(str(os.getpid()))
state = zlib.crc32(name.encode())
for line in sys.stdin:
    state = zlib.crc32(line.encode(), state)
    if line.startswith("time "):
        now = int(line[5:])
    elif line == "go\\n":
        rng = random.Random(state)
        for to, delay in links:
            for _ in range(rng.choice([0, 0, 1, 2])):
                print("send", to, now + int(delay) + rng.choice([0, 0, 1, 5]), "Stück", rng.random())
        print("wake", now + rng.randint(1, 4), flush=True)
"""

# A controller that takes one step, and exits when its input ends.
IDLE = ["sh", "-c", "echo idle; cat >/dev/null"]


def new(folder, names, until=None):
    ending = [] if until is None else ["--until", f"{until}us"]
    subprocess.run([PROGRAM, "new", folder, *ending, *names], check=True)


def start(folder, name, links, command, may_end=False):
    options = [f"--to={to}={delay}us" for to, delay in links.items()] + (["--may-end"] if may_end else [])
    words = [PROGRAM, "run", folder, name, *options, "--", *command]
    wrapper = subprocess.Popen(words, stderr=subprocess.PIPE, encoding="utf-8")
    atexit.register(wrapper.kill)
    return wrapper


def python(source, *arguments):
    return [sys.executable, "-X", "utf8", "-c", source, *arguments]


def ticking(seconds, period):
    """A controller that works for so many seconds in each step, and wakes every `period` microseconds."""
    answer = f"sleep {seconds}; echo wake $((now + {period}))"
    return ["sh", "-c", f"while read word value; do case $word in time) now=$value;; go) {answer};; esac; done"]


def demo(name, old="", edited=""):
    source = read(DEMO / f"{name}.py")
    assert old in source
    return python(source.replace(old, edited))


def start_erratic(folder, name, links):
    words = [f"{to}={delay}" for to, delay in links.items()]
    return start(folder, name, links, python(ERRATIC, name, *words))


def finish(wrapper, code=0):
    """Waits for a wrapper, checks its exit code, and returns what it said."""
    said = wrapper.communicate(timeout=120)[1]
    assert wrapper.returncode == code, (wrapper.args[2:4], wrapper.returncode, said)
    return said


DEMO_LINKS = {"conveyor": {"lift": 20_000}, "lift": {"conveyor": 20_000, "gripper": 0}, "gripper": {"lift": 300_000}}


def run_demo(folder, until=None, enders=(), code=0, **edited):
    """Runs the demo, with these controllers in place of its own, and returns the trace's lines."""
    new(folder, DEMO_LINKS, until)
    wrappers = [
        start(folder, name, links, edited.get(name, demo(name)), name in enders) for name, links in DEMO_LINKS.items()
    ]
    for wrapper in wrappers:
        finish(wrapper, code)
    assert read(f"{folder}/report.txt").startswith("The run is complete.\n") == (code == 0)
    return read(f"{folder}/trace.txt").splitlines()


IDLERS = [f"i{at}" for at in range(30)]


def start_busy_pair(folder, until, idlers):
    """Starts `a` and `b`, which take turns every millisecond, and then members that finish at once."""
    new(folder, ["a", "b", *idlers], until)
    source = "import os, plc; open('{}.pid', 'w').write(str(os.getpid())); plc.serve(lambda now, _: now + 1000)"
    return [
        start(folder, "a", {"b": 0}, python(source.format("a"))),
        start(folder, "b", {"a": 1000}, python(source.format("b"))),
        *(start(folder, name, {}, ["echo", "idle"]) for name in idlers),
    ]


def start_replay(words, command):
    pipes = {"stdout": subprocess.PIPE, "stderr": subprocess.PIPE, "encoding": "utf-8"}
    process = subprocess.Popen([PROGRAM, "replay", *words.split(), "--", *command], **pipes)
    atexit.register(process.kill)
    return process


def check_verdict(process, code, *lines):
    """Waits for a replay, checks its exit code and all that it printed, and returns its standard error."""
    printed, said = process.communicate(timeout=120)
    expected = (code, "".join(f"{line}\n" for line in lines))
    assert (process.returncode, printed) == expected, (process.args, process.returncode, printed, said)
    return said


def replay(words, command, code, *lines):
    return check_verdict(start_replay(words, command), code, *lines)


def read(path):
    with open(path, encoding="utf-8") as file:
        return file.read()


Times = collections.namedtuple("Times", "busy waited held_back")


def reported(report, name):
    """The seconds in a member's row of a report."""
    row = next(line for line in report.splitlines() if line.startswith(f"{name} "))
    return Times(*(float(word.rstrip("s")) for word in row.split()[-3:]))


def wait_for(condition):
    deadline = time.monotonic() + 30
    while not condition():
        assert time.monotonic() < deadline, "it never happened"
        time.sleep(0.01)


def has_ended(pid):
    try:
        return read(f"/proc/{pid}/stat").rpartition(") ")[2].startswith("Z")
    except (FileNotFoundError, ProcessLookupError):
        return True


def pause(pids, seconds):
    for sign in (signal.SIGSTOP, signal.SIGCONT):
        for pid in pids:
            try:
                os.kill(pid, sign)
            except ProcessLookupError:
                pass  # It has reached the end of the run.
        time.sleep(seconds if sign == signal.SIGSTOP else 0.002)


def check_messages(trace, until):
    """Checks that time never goes back, and that each message arrives once, exactly when it's due."""
    in_flight, latest = {}, 0
    for line in trace.splitlines():
        head, text = line.split(": ", 1)
        when, name, arrow, other, *due = head.split()
        now = int(when.replace(".", ""))
        assert latest <= now <= until, line
        latest = now
        if arrow == "->":
            arrival = int(due[1].strip(")").replace(".", ""))
            in_flight.setdefault((arrival, name, other), []).append(text)
        else:
            assert in_flight[now, other, name].pop(0) == text, line
    assert all(arrival > until for (arrival, _, _), left in in_flight.items() if left)
