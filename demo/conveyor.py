"""Brings a box to the lift in 800 ms, and the next one once the lift is clear."""
from plc import MS, log, send, serve

boxes = 0


def step(now, inbox):
    global boxes
    if now == 0 or ("lift", "clear") in inbox:
        boxes += 1
        log("belt on")
        return now + 800 * MS
    log("belt off")
    send("lift", now + 20 * MS, f"box {boxes}")


serve(step)
