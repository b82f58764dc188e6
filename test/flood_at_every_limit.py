#!/usr/bin/env python3
"""Whatever the limit and whatever strangers send, each of an operator's requests gets a reply.

The fleet, the tracked keys and the operator's lines are all as large as they can be.
"""
import itertools
import shutil
import time

from harness import Client, flood, keys, operator, running, track_until_full

NODES = [f"{i:064}" for i in range(1_000)]
BIG = NODES[0]

# Each makes a connection hold memory in another way: unread replies, many words, or part of a line.
ANSWERS = b"OWNER k\nROUTE k\n" * 10
WORDS = b"TRACK" + b" k" * 1_020 + b"\n"
FLEET = b"INIT" + b"".join(b" %x=1" % i for i in range(380)) + b"\n"
KEY = b"OWNER " + b"k" * 1_024 + b"\n"
FLOODS = [(ANSWERS + WORDS + KEY) * 60, (ANSWERS + FLEET + WORDS + KEY) * 40, WORDS * 3 + WORDS[:-1]]


def requests():
    """Yields each request, the start of its usual reply, and a refusal that may follow from one before."""
    yield f"PLAN {BIG} MAX 500000", "OK plan=1 ", None
    yield "PLANNED", "OK ", None
    yield "COMMIT 1", "OK step=1 ", "ERR no_plan"
    yield "CANCEL 1", "ERR no_plan", "OK"
    yield f"DRAIN {BIG} 1", "OK step=", None
    yield f"RENAME {NODES[1]} other", "OK", None
    yield "NODES", "OK 1000", None
    for count in [1_000, 5_000, 10_000, 20_000]:
        yield f"UNTRACK {keys(0, count)}", "OK 9", None
    for command in ["UNTRACK", "TRACK"]:
        yield command + " k" * 65_000, "OK ", None
        yield command + f" {'k' * 1_024}" * 127, "OK ", None
    yield "INIT " + " ".join(f"{node}=1" for node in NODES), "ERR fleet_exists", None
    yield "INIT " + " ".join(f"{i:x}=1" for i in range(19_000)), "ERR too_many_nodes", None


with running("full") as server:
    op = operator()
    assert op.ask("INIT n0=1000000 n1=99 " + " ".join(f"n{i}=0" for i in range(2, 1_000))) == "OK"
    for i, node in enumerate(NODES):
        assert op.ask(f"RENAME n{i} {node}") == "OK"
    assert track_until_full(op) == 1_000_000
    server.stop()

for megabytes, lines in zip([128, 80, 66, 60, 54, 48, 44, 40, 40], itertools.cycle(FLOODS)):
    shutil.rmtree("data", ignore_errors=True)
    shutil.copytree("full", "data")
    with running(STET_MEMORY=f"{megabytes}M"):
        op, client = operator(), Client()
        assert client.ask("OWNER k").startswith("OK ")
        strangers = []
        for request, usual, follows in requests():
            op.send(request)
            if not strangers:  # They come while the plan is being counted, and stay.
                strangers = flood(12 * megabytes, lines)
                time.sleep(1)
            reply = op.read()
            is_short = megabytes < 128 and reply in ["ERR try_later", follows]
            assert reply.startswith(usual) or is_short, (megabytes, request[:20], reply)
            if request in ["PLANNED", "NODES"] and reply.startswith("OK "):
                assert all(op.read() for _ in range(int(reply[3:])))
            assert client.ask("OWNER k").startswith("OK "), (megabytes, request[:20])
        for stranger in strangers:
            stranger.close()

        # The operator's line pauses, as it may over a network, while strangers leave theirs unfinished.
        time.sleep(0.3)
        op.socket.sendall(b"UNTRACK" + b" unknown" * 10_000)
        strangers = flood(12 * megabytes, FLOODS[-1])
        time.sleep(0.7)
        assert op.ask("").startswith("OK " if megabytes == 128 else ("OK ", "ERR try_later"))
        assert op.ask("CANCEL 0") == "ERR no_plan"
        for stranger in strangers:
            stranger.close()
