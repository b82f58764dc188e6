#!/usr/bin/env python3
"""Sends requests behind a step that's slow to count, without waiting for their replies."""
import socket
import threading
import time

from harness import operator, running, set_up_slow_fleet, soon

# Another operator hands a's name on to b while the first step is being counted.
CASES = [("DRAIN a 0", True), ("PLAN a 0", True), ("RENAME a x", True), ("DRAIN a 0", False)]
for i, (last, is_one_write) in enumerate(CASES):
    with running(f"data-{i}"):
        op, other = operator(), operator()
        set_up_slow_fleet(op)
        lines = ["DRAIN big 500000", "DRAIN c 0", last]
        for write in ["\n".join(lines)] if is_one_write else lines:
            op.send(write)
            time.sleep(0.1)
        other.send("RENAME a retired\nRENAME b a")
        assert [other.read(), other.read()] == ["OK", "OK"]
        assert op.read().startswith("OK step=1 node=big ")
        assert op.read().startswith("OK step=2 node=c ")
        assert (reply := op.read()) == "ERR name_changed", reply
        assert op.listing("NODES")[:4] == ["big 500000", "retired 100", "a 200", "c 0"]
        assert op.listing("PLANNED") == []

# For a DRAIN, plan_open comes before name_changed. For a RENAME, it comes after.
with running("data-plan-open"):
    op, other = operator(), operator()
    set_up_slow_fleet(op)
    op.send("DRAIN big 500000\nPLAN c 0\nDRAIN a 0\nRENAME a x")
    time.sleep(0.3)
    assert other.ask("RENAME a retired") == "OK"
    assert op.read().startswith("OK step=1 node=big ")
    assert op.read().startswith("OK plan=1 node=c from=100 to=0 ")
    assert [op.read(), op.read()] == ["ERR plan_open", "ERR name_changed"]

# A request is also kept waiting by replies that its operator hasn't read, and may never read.
for stays in [True, False]:
    with running(f"data-unread-{stays}"):
        op, other = operator(), operator()
        op.socket.setsockopt(socket.IPPROTO_TCP, socket.TCP_NODELAY, 1)  # Each line comes by itself.
        spares = " ".join(f"{i:064}=1" for i in range(998))
        assert op.ask(f"INIT a=100 b=200 {spares}") == "OK"
        for _ in range(100):
            op.send("NODES")
            time.sleep(0.01)
        op.send("DRAIN a 0\nTRACK done")
        time.sleep(0.3)
        assert [other.ask("RENAME a retired"), other.ask("RENAME b a")] == ["OK", "OK"]
        if stays:
            for _ in range(100 * 1_001):
                op.read()
            assert (reply := op.read()) == "ERR name_changed", reply
        op.close()
        assert soon(lambda: other.ask("TRACK") == "OK 1")
        assert (nodes := other.listing("NODES")[:2]) == ["retired 100", "a 200"], nodes

# Operators who wait for each reply are never refused, however soon they then send the next request.
with running("data-quick"):
    assert operator().ask("INIT a=1") == "OK"
    replies = set()

    def rename_back_and_forth():
        op = operator()
        replies.update(op.ask(f"RENAME {names}") for names in ["a b", "b a"] * 300)

    threads = [threading.Thread(target=rename_back_and_forth) for _ in range(4)]
    for thread in threads:
        thread.start()
    for thread in threads:
        thread.join()
    assert replies == {"OK", "ERR unknown_node"}, replies
