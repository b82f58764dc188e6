#!/usr/bin/env python3
"""Tracks keys until memory is short, and checks that an operator can still plan, drain and make room."""
from harness import Client, counts, operator, running

BATCH = 2_000


def batch(number):
    return " ".join(str(i) for i in range(number * BATCH, (number + 1) * BATCH))


# At 22 MB, the last TRACK that's accepted has just doubled the room that the keys take.
for megabytes in [16, 22, 40]:
    with running(f"data-{megabytes}", STET_MEMORY=f"{megabytes}M"):
        op = operator()
        assert op.ask("INIT a=100 b=100") == "OK"
        batches = 0
        while (reply := op.ask(f"TRACK {batch(batches)}")) == f"OK {(batches + 1) * BATCH}":
            batches += 1
        assert reply == "ERR try_later", reply
        tracked = batches * BATCH
        assert tracked > 7_000 * megabytes, tracked

        first_step = op.ask("DRAIN a 50")
        assert first_step.endswith(f" tracked={tracked}"), first_step
        _, kept = counts(first_step)
        assert counts(op.ask("PLAN a MAX 1000000")) == (kept, 0)
        assert op.ask("CANCEL 1") == "OK"
        assert counts(op.ask("DRAIN a 0")) == (kept, 0)
        assert Client().ask("OWNER k") == "OK b"

        for number in range(batches):
            assert op.ask(f"UNTRACK {batch(number)}") == f"OK {tracked - (number + 1) * BATCH}"
        assert op.ask(f"TRACK {batch(batches)}") == f"OK {BATCH}"
