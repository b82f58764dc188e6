#!/usr/bin/env python3
"""Has many operators drain nodes at once, with a million keys and the memory that README.md asks for."""
from harness import operator, running, track_until_full

with running(STET_MEMORY="128M"):
    op = operator()
    assert op.ask("INIT " + " ".join(f"node-{i}=100" for i in range(40))) == "OK"
    assert track_until_full(op) == 1_000_000

    operators = [operator() for _ in range(16)]
    for i, each in enumerate(operators):
        each.send(f"DRAIN node-{i} 50")
    steps = [each.read() for each in operators]
    assert sorted(step.split()[1] for step in steps) == sorted(f"step={i + 1}" for i in range(16))
    assert all(step.endswith(" tracked=1000000") for step in steps), steps
