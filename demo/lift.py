"""Raises each box to the gripper, and comes down when it has been taken."""
from plc import MS, log, send, serve

box = None


def step(now, inbox):
    global box
    for sender, text in inbox:
        box = text if sender == "conveyor" else None
        log("going up" if box else "going down")
        return now + 500 * MS
    if box:
        send("gripper", now, box)  # A hard-wired signal, with no delay.
    elif now > 0:
        send("conveyor", now + 20 * MS, "clear")


serve(step)
