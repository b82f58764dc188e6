#!/usr/bin/env python3
"""Has an operator send several lines in one write and disconnect. They're all carried out."""
import socket
import struct
import time

from harness import TOKEN, Client, operator, running, set_up_slow_fleet, soon

with running("data-swap"):
    op, after = operator(), operator()
    assert op.ask("INIT a=1 b=2") == "OK"
    op.send("RENAME a t\nRENAME b a\nRENAME t b")
    op.close()
    assert soon(lambda: after.listing("NODES") == ["b 1", "a 2"]), after.listing("NODES")

# An operator who closes only its sending side still gets the replies to its whole lines.
with running("data-half-closed"):
    op = operator()
    assert op.ask("INIT a=9") == "OK"
    op.socket.sendall(b"DRAIN a 8\nDRAIN a 7\nDRAIN a 1")
    op.socket.shutdown(socket.SHUT_WR)
    assert op.replies.readlines() == [
        "OK step=1 node=a from=9 to=8 moved=0 kept=0 tracked=0\n",
        "OK step=2 node=a from=8 to=7 moved=0 kept=0 tracked=0\n",
    ]
    assert operator().listing("NODES") == ["a 7"]

with running("data-slow"):
    op, after = operator(), operator()
    set_up_slow_fleet(op)
    op.send("DRAIN big 500000\nDRAIN c 0\nDRAIN a 0\nDRAIN b 0")
    time.sleep(0.3)
    op.close()
    nodes = ["node=big", "node=c", "node=a", "node=b"]
    assert soon(lambda: [step.split()[1] for step in after.listing("STEPS")] == nodes)

# All of the size that README.md promises goes ahead, though little of it has been read when the
# operator leaves. Of more than that, nothing goes ahead after a line that's dropped.
PROMISED = 32 << 10
for size in [PROMISED, 2 << 20]:
    for is_reset in [False, True]:
        with running(f"data-{size}-{is_reset}"):
            after = operator()
            assert after.ask("INIT a=1000000") == "OK"
            lines = [f"DRAIN a {999_999 - i}".ljust(127) for i in range(size // 128)]
            op = Client()
            op.socket.setsockopt(socket.SOL_SOCKET, socket.SO_LINGER, struct.pack("ii", is_reset, 0))
            assert op.ask(f"AUTH {TOKEN}") == "OK"
            op.socket.setblocking(False)
            op.socket.send("".join(f"{line}\n" for line in lines).encode())
            op.close()

            assert soon(lambda: after.listing(f"STEPS {PROMISED // 128 - 1}") != [])
            steps = []
            while page := after.listing(f"STEPS {len(steps)}"):
                steps += page
            assert [step.split()[3] for step in steps] == [f"to={999_999 - i}" for i in range(len(steps))]
