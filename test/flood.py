#!/usr/bin/env python3
"""Has strangers send requests and read no replies. That mustn't cost anyone else their answers."""
import time

from harness import Client, flood, operator, running, track

NODE = "n" * 64

# All that a stranger can make a connection hold: answers, refusals, long requests and part of one.
FLOODS = [
    b"OWNER k\n" * 25_000,
    b"ROUTE k\n" * 25_000,
    b"NODES\n" * 30_000,
    (b"OWNER " + b"k" * 1_024 + b"\n") * 200,
    b"OWNER ".ljust(2_048),
]

with running(STET_MEMORY="40M"):
    op, client = operator(), Client()
    assert op.ask(f"INIT {NODE}=100") == "OK"
    track(op, 200_000)
    assert client.ask("OWNER k") == f"OK {NODE}"

    weight = 100
    for requests in FLOODS:
        strangers = flood(800, requests)  # That's more than fit.
        for _ in range(6):
            time.sleep(0.5)
            weight -= 1
            assert client.ask("OWNER k") == f"OK {NODE}"
            assert op.ask(f"DRAIN {NODE} {weight}").startswith(f"OK step={100 - weight} ")
        for stranger in strangers:
            stranger.close()
        time.sleep(1)
