#!/usr/bin/env python3
"""Tracks keys until memory is short, and checks that an operator can still plan, drain and make room."""
from harness import Client, counts, keys, operator, running, track_until_full, untrack_all

# At 22 MB, the last TRACK that's accepted has just doubled the room that the keys take.
for megabytes in [16, 22, 40]:
    with running(f"data-{megabytes}", STET_MEMORY=f"{megabytes}M"):
        op = operator()
        assert op.ask("INIT a=100 b=100") == "OK"
        tracked = track_until_full(op)
        assert 7_000 * megabytes < tracked < 1_000_000, tracked

        first_step = op.ask("DRAIN a 50")
        assert first_step.endswith(f" tracked={tracked}"), first_step
        _, kept = counts(first_step)
        assert counts(op.ask("PLAN a MAX 1000000")) == (kept, 0)
        assert op.ask("CANCEL 1") == "OK"
        assert counts(op.ask("DRAIN a 0")) == (kept, 0)
        assert Client().ask("OWNER k") == "OK b"

        untrack_all(op, tracked, batch=2_000)
        assert op.ask(f"TRACK {keys(tracked, 2_000)}") == "OK 2000"
