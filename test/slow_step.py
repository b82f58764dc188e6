#!/usr/bin/env python3
"""Checks that a step that's slow to count isn't put off by another operator's quick ones, or by a rename."""
import time

from harness import operator, running

with running():
    slow, quick = operator(), operator()
    assert slow.ask("INIT big=1000000 " + " ".join(f"node-{i}=100" for i in range(999))) == "OK"
    for first in range(0, 50_000, 10_000):
        keys = " ".join(str(i) for i in range(first, first + 10_000))
        assert slow.ask(f"TRACK {keys}") == f"OK {first + 10_000}"

    # The first step takes about 2 s to count, and each of the others a hundredth of that.
    slow.send("DRAIN big 900000")
    time.sleep(0.3)
    for number in [2, 3, 4]:
        step = quick.ask(f"DRAIN node-0 {100 - number}")
        assert step.startswith(f"OK step={number} "), step
    assert slow.read().startswith("OK step=1 node=big ")

    # The big node's name is handed on during its count, and it's still the one that's drained.
    slow.send("DRAIN big 800000")
    time.sleep(0.3)
    for names in ["big large", "node-0 big"]:
        assert quick.ask(f"RENAME {names}") == "OK"
    step = slow.read()
    assert step.startswith("OK step=5 node=big from=900000 to=800000 "), step
    assert quick.listing("NODES")[:2] == ["large 800000", "big 96"]
    assert quick.listing("STEPS 4") == [step[3:].replace("big", "large")]
