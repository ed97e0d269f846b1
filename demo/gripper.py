"""Takes each box off the lift in 300 ms. Its model is slow to compute, as the report will show."""
import time

from plc import MS, send, serve


def step(now, inbox):
    for _, box in inbox:
        time.sleep(0.2)
        send("lift", now + 300 * MS, f"took {box}")


serve(step)
