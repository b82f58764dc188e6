#!/usr/bin/env python3
"""With a million keys and 128 MB, a PLAN takes at most three times as long as a drain to zero."""
import time

from harness import operator, running, track_until_full

# A small fleet shows the cost of searching for a weight, and a larger one that of scoring nodes.
FLEETS = [
    "a=1000000 b=1000000",
    "a=1000000 b=1",
    "a=1000000 " + " ".join(f"node-{i}=1000" for i in range(20)),
]


def processor_time(server):
    """Unlike the clock, this leaves out the disk and the other scripts that are running."""
    return time.clock_gettime((~server.process.pid << 3) | 2)  # This is Linux's clock_getcpuclockid.


def timed(server, op, request):
    before = processor_time(server)
    reply = op.ask(request)
    assert reply.endswith(" tracked=1000000"), reply
    return processor_time(server) - before


for i, fleet in enumerate(FLEETS):
    with running(f"data-{i}", STET_MEMORY="128M") as server:
        op = operator()
        assert op.ask(f"INIT {fleet}") == "OK"
        assert track_until_full(op) == 1_000_000

        # Each plan is timed twice, in case a snapshot was being saved meanwhile.
        seconds = {}
        for number, target in enumerate(2 * ["0", "9000", "MAX 250000", "MAX 1000000"], start=1):
            seconds.setdefault(target, []).append(timed(server, op, f"PLAN a {target}"))
            assert op.ask(f"CANCEL {number}") == "OK"
        drain = timed(server, op, "DRAIN a 0")
        assert all(min(tries) < 3 * drain for tries in seconds.values()), (seconds, drain)
