#!/usr/bin/env python3
"""Restarts a full server with less and less memory. A step is taken or refused, and harms nobody."""
from harness import Client, operator, running, track_until_full, untrack_all

with running() as server:
    op = operator()
    assert op.ask("INIT a=1000 b=1000") == "OK"
    assert track_until_full(op) == 1_000_000

    taken = 0
    for megabytes in [80, 64, 56, 52, 48, 44, 40, 36, 32]:
        server.restart(STET_MEMORY=f"{megabytes}M")
        op = operator()
        before = op.owners()

        reply = op.ask(f"DRAIN a {megabytes}")
        if reply == "ERR try_later":
            assert megabytes < 64 and Client().owners() == before
        else:
            taken += 1
            assert megabytes > 40 and reply.startswith(f"OK step={taken} "), reply
            assert set(Client().owners()) <= {"OK a", "OK b"}

    # The operator can still rename, make room, and then take the step. Below 40 MB, the keys alone
    # are so near the limit that the runtime may stop an UNTRACK.
    server.restart(STET_MEMORY="40M")
    op = operator()
    assert op.ask("DRAIN a 0") == "ERR try_later"
    for names in ["a c", "c a"]:
        assert op.ask(f"RENAME {names}") == "OK"
    untrack_all(op, 1_000_000, batch=1_000)
    assert op.ask("DRAIN a 0").startswith(f"OK step={taken + 1} ")
