#!/usr/bin/env python3
"""Checks that a step that's slow to count isn't put off by another operator's quick ones, or by a rename."""
import time

from harness import operator, running, set_up_slow_fleet

with running():
    slow, quick = operator(), operator()
    set_up_slow_fleet(slow, 50_000)

    # The first step takes about 2 s to count, and each of the others a hundredth of that.
    slow.send("DRAIN big 900000")
    time.sleep(0.3)
    for number in [2, 3, 4]:
        step = quick.ask(f"DRAIN a {100 - number}")
        assert step.startswith(f"OK step={number} "), step
    assert slow.read().startswith("OK step=1 node=big ")

    # The big node's name is handed on during its count, and it's still the one that's drained.
    slow.send("DRAIN big 800000")
    time.sleep(0.3)
    for names in ["big large", "a big"]:
        assert quick.ask(f"RENAME {names}") == "OK"
    step = slow.read()
    assert step.startswith("OK step=5 node=big from=900000 to=800000 "), step
    assert quick.listing("NODES")[:2] == ["large 800000", "big 96"]
    assert quick.listing("STEPS 4") == [step[3:].replace("big", "large")]
