#!/usr/bin/env python3
"""Checks that the slowest step is counted to its end, within a connection's limit on CPU time.

It takes about a minute, so the gate doesn't run it:

    stet build && PROGRAM=tmp/main PORT=7000 slow/slowest_step.py
"""
import pathlib
import sys
import tempfile

sys.path.insert(0, str(pathlib.Path(__file__).resolve().parent.parent / "test"))
from harness import counts, operator, set_up_slowest_step, start

with tempfile.TemporaryDirectory() as folder:
    server = start(f"{folder}/data")
    try:
        op = operator()
        op.socket.settimeout(600)
        step = op.ask(set_up_slowest_step(op))

        # The node's share falls from 99.9% to 50.0%.
        moved, kept = counts(step)
        assert 998_500 < moved + kept < 999_500 and 497_000 < kept < 503_500, step
    finally:
        server.kill()
        server.wait()
