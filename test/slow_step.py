#!/usr/bin/env python3
"""Checks that a step that's slow to count isn't put off by another operator's quick ones."""
import time

from harness import operator, start

server = start()
try:
    slow, quick = operator(), operator()
    assert slow.ask("INIT big=1000000 " + " ".join(f"node-{i}=100" for i in range(999))) == "OK"
    for first in range(0, 50_000, 10_000):
        keys = " ".join(str(i) for i in range(first, first + 10_000))
        assert slow.ask(f"TRACK {keys}") == f"OK {first + 10_000}"

    # The first step takes about 2 s to count, and each of the others a hundredth of that.
    slow.send("DRAIN big 900000")
    time.sleep(0.3)
    for number in [2, 3, 4]:
        step = quick.ask(f"DRAIN node-0 {100 - number}")
        assert step.startswith(f"OK step={number} "), step
    assert slow.read().startswith("OK step=1 node=big ")
finally:
    server.kill()
    server.wait()
