#!/usr/bin/env python3
"""Has strangers send requests and read no replies. That mustn't cost anyone else their answers."""
import contextlib
import socket
import time

from harness import PORT, Client, operator, start

NODE = "n" * 64

# All that a stranger can make a connection hold: answers, refusals, long requests and part of one.
FLOODS = [
    b"OWNER k\n" * 25_000,
    b"ROUTE k\n" * 25_000,
    b"NODES\n" * 30_000,
    (b"OWNER " + b"k" * 1_024 + b"\n") * 200,
    b"OWNER ".ljust(2_048),
]


def flood(requests):
    """Opens more connections than fit in 40 MB, and sends what each will take."""
    strangers = [socket.socket() for _ in range(800)]
    for stranger in strangers:
        stranger.setsockopt(socket.SOL_SOCKET, socket.SO_RCVBUF, 2_048)
        stranger.connect(("127.0.0.1", PORT))
        stranger.setblocking(False)
    for stranger in strangers:
        with contextlib.suppress(ConnectionError):  # It may have been turned away.
            stranger.send(requests)
    return strangers


server = start(STET_MEMORY="40M")
try:
    op, client = operator(), Client()
    assert op.ask(f"INIT {NODE}=100") == "OK"
    for first in range(0, 200_000, 10_000):
        keys = " ".join(str(i) for i in range(first, first + 10_000))
        assert op.ask(f"TRACK {keys}") == f"OK {first + 10_000}"
    assert client.ask("OWNER k") == f"OK {NODE}"

    weight = 100
    for requests in FLOODS:
        strangers = flood(requests)
        for _ in range(6):
            time.sleep(0.5)
            weight -= 1
            assert client.ask("OWNER k") == f"OK {NODE}"
            assert op.ask(f"DRAIN {NODE} {weight}").startswith(f"OK step={100 - weight} ")
        for stranger in strangers:
            stranger.close()
        time.sleep(1)
finally:
    server.kill()
    server.wait()
