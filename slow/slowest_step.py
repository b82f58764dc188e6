#!/usr/bin/env python3
"""Checks that the slowest plan and step are counted to their ends, within the limit on CPU time.

It takes about two minutes, so the gate doesn't run it:

    stet build && PROGRAM=tmp/main PORT=7000 slow/slowest_step.py
"""
import pathlib
import sys
import tempfile

sys.path.insert(0, str(pathlib.Path(__file__).resolve().parent.parent / "test"))
from harness import counts, operator, running, set_up_slow_fleet

with tempfile.TemporaryDirectory() as folder, running(f"{folder}/data"):
    op = operator()
    op.socket.settimeout(600)
    set_up_slow_fleet(op, 1_000_000)
    plan = op.ask("PLAN big MAX 500000")
    assert 499_000 < counts(plan)[0] <= 500_000, plan
    assert op.ask("CANCEL 1") == "OK"
    step = op.ask("DRAIN big 1396")

    # The node's share falls from 99.86% to 50.0%.
    moved, kept = counts(step)
    assert 998_100 < moved + kept < 999_100 and 497_000 < kept < 503_500, step
