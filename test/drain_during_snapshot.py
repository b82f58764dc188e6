#!/usr/bin/env python3
"""Takes steps while the built server saves snapshots of a million keys, under a limit of 112 MB."""
from harness import Client, FILLER, operator, running, track_until_full

with running(STET_MEMORY="112M"):
    op = operator()
    assert op.ask("INIT a=1000 b=1000") == "OK"
    assert track_until_full(op) == 1_000_000

    for number in range(1, 31):
        for _ in range(10):
            assert op.ask(FILLER) == "OK 1000000"
        step = op.ask(f"DRAIN a {1_000 - number}")
        assert step.startswith(f"OK step={number} "), step

    assert Client().ask("OWNER k") in ["OK a", "OK b"]
