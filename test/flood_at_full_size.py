#!/usr/bin/env python3
"""Has strangers flood a server with a million keys, at the memory that README.md asks for."""
import time

from harness import Client, flood, keys, operator, running, track_until_full

NODE = "N" * 64
REQUESTS = (b"OWNER k\n" * 20 + b"TRACK" + b" k" * 1_020 + b"\nOWNER " + b"k" * 1_024 + b"\n") * 60

with running(STET_MEMORY="128M"):
    op, client = operator(), Client()
    assert op.ask(f"INIT {NODE}=1000 b=1") == "OK"
    assert track_until_full(op) == 1_000_000
    assert client.ask("OWNER k") in [f"OK {NODE}", "OK b"]
    strangers = flood(1_400, REQUESTS)
    time.sleep(5)

    for request, reply in [
        (f"PLAN {NODE} 500", "OK plan=1 "),
        ("COMMIT 1", "OK step=1 "),
        (f"DRAIN {NODE} 400", "OK step=2 "),
        (f"UNTRACK {keys(0, 10_000)}", "OK 990000"),
    ]:
        op.send(request)
        assert client.ask("OWNER k") in [f"OK {NODE}", "OK b"]
        assert op.read().startswith(reply), request[:7]
