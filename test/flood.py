#!/usr/bin/env python3
"""Has strangers send requests and read no replies. That mustn't cost anyone else their answers."""
import socket
import time

from harness import PORT, Client, operator, start

NODE = "n" * 64


def flood(requests):
    """Opens 800 of the 1,000 or so connections that fit in 40 MB, and sends what each will take."""
    strangers = [socket.socket() for _ in range(800)]
    for stranger in strangers:
        stranger.setsockopt(socket.SOL_SOCKET, socket.SO_RCVBUF, 2_048)
        stranger.connect(("127.0.0.1", PORT))
        stranger.setblocking(False)
    for stranger in strangers:
        stranger.send(requests)
    return strangers


server = start(STET_MEMORY="40M")
try:
    op, client = operator(), Client()
    assert op.ask(f"INIT {NODE}=100") == "OK"
    for first in range(0, 200_000, 10_000):
        keys = " ".join(str(i) for i in range(first, first + 10_000))
        assert op.ask(f"TRACK {keys}") == f"OK {first + 10_000}"

    strangers = flood(b"OWNER k\n" * 25_000)
    for number in range(1, 9):
        time.sleep(0.5)
        assert client.ask("OWNER k") == f"OK {NODE}"
        assert op.ask(f"DRAIN {NODE} {100 - number}").startswith(f"OK step={number} ")
finally:
    server.kill()
    server.wait()
