#!/usr/bin/env python3
"""Restarts a full server that has an open plan with less memory. CANCEL always works."""
from harness import Client, operator, running, track_until_full


def plan_number(reply):
    assert reply.startswith("OK plan="), reply
    return reply.split()[1].removeprefix("plan=")


with running() as server:
    op = operator()
    assert op.ask("INIT a=1000000 b=1000") == "OK"
    assert track_until_full(op) == 1_000_000

    for megabytes in [80, 60, 56, 52, 48, 40]:
        number = plan_number(op.ask("PLAN a MAX 10000"))
        planned, routes = op.listing("PLANNED"), op.routes()
        server.restart(STET_MEMORY=f"{megabytes}M")
        op = operator()
        assert op.ask("DRAIN a 0") == "ERR plan_open"
        assert op.ask("COMMIT 0") == "ERR no_plan"

        reply = op.ask(f"COMMIT {number}")
        if reply == "ERR try_later":
            assert megabytes < 64 and op.listing("PLANNED") == planned
            assert Client().routes() == routes
            assert op.ask(f"CANCEL {number}") == "OK"
        else:
            assert megabytes > 40 and reply.startswith("OK step="), reply

        reply = op.ask("PLAN a MAX 10000")
        if reply == "ERR try_later":
            assert megabytes < 64
        else:
            assert megabytes > 48 and op.ask(f"CANCEL {plan_number(reply)}") == "OK"
        assert op.listing("PLANNED") == [] and Client().routes() == op.owners()

        server.restart()
        op = operator()
