#!/usr/bin/env python3
"""Has an operator send several lines in one write and disconnect. They're all carried out."""
import time

from harness import operator, running, set_up_slow_fleet


def soon(test):
    deadline = time.monotonic() + 60
    while not test() and time.monotonic() < deadline:
        time.sleep(0.05)
    return test()


with running("data-swap"):
    op, after = operator(), operator()
    assert op.ask("INIT a=1 b=2") == "OK"
    op.send("RENAME a t\nRENAME b a\nRENAME t b")
    op.close()
    assert soon(lambda: after.listing("NODES") == ["b 1", "a 2"]), after.listing("NODES")

with running("data-slow"):
    op, after = operator(), operator()
    set_up_slow_fleet(op)
    op.send("DRAIN big 500000\nDRAIN c 0\nDRAIN a 0\nDRAIN b 0")
    time.sleep(0.3)
    op.close()
    nodes = ["node=big", "node=c", "node=a", "node=b"]
    assert soon(lambda: [step.split()[1] for step in after.listing("STEPS")] == nodes)
