"""The controller's side of instep's protocol. All times are in microseconds."""
import sys

MS = 1000


def send(to, arrival, text):
    print("send", to, arrival, text)


def log(text):
    print("log", text)


def serve(step):
    """Calls step(now, inbox) for each step, which returns when to wake next, or None, or "end"."""
    for line in sys.stdin:
        word, _, rest = line.rstrip("\n").partition(" ")
        if word == "time":
            now, inbox = int(rest), []
        elif word == "from":
            sender, _, text = rest.partition(" ")
            inbox.append((sender, text))
        elif word == "go":
            wake = step(now, inbox)
            print("idle" if wake is None else "end" if wake == "end" else f"wake {wake}", flush=True)
