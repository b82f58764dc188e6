#!/usr/bin/env python3
"""Has clients and a second operator act while a plan or a commit is being counted."""
import select
import time

from harness import Client, operator, running, set_up_slow_fleet


def is_waiting(client):
    return not select.select([client.socket], [], [], 0)[0]


def begin(op, request):
    op.send(request)
    time.sleep(0.3)


with running():
    # Each count of the big node takes about 2 s.
    slow, other, client = operator(), operator(), Client()
    set_up_slow_fleet(slow, 50_000)
    nodes, owners = slow.listing("NODES"), client.owners()

    # A DRAIN that waits behind a PLAN is refused. Clients and TRACK don't wait.
    begin(slow, "PLAN big 1396")
    other.send("DRAIN a 0")
    assert client.owners() == owners and client.routes() == owners
    assert operator().ask("TRACK one-more") == "OK 50001"
    assert is_waiting(slow)
    plan = slow.read()
    assert plan.startswith("OK plan=1 ") and plan.endswith(" tracked=50000"), plan
    assert other.read() == "ERR plan_open"
    assert slow.listing("NODES") == nodes

    # A CANCEL doesn't wait either, so it wins against a COMMIT that's being counted.
    routes = client.routes()
    assert routes != owners
    begin(slow, "COMMIT 1")
    assert client.routes() == routes
    assert other.ask("DRAIN a 0") == "ERR plan_open"
    assert other.ask("CANCEL 1") == "OK"
    assert is_waiting(slow)

    # The COMMIT doesn't take the next plan in its place, though that has the same step.
    other.send("PLAN big 1396")
    assert slow.read() == "ERR no_plan"
    plan = other.read()
    assert plan.startswith("OK plan=2 "), plan
    assert slow.listing("NODES") == nodes and client.owners() == owners

    # An operator who lost a COMMIT's reply can send it again, and the step is taken once.
    begin(slow, "COMMIT 2")
    slow.close()
    assert other.ask("COMMIT 2") == "ERR no_plan"
    assert other.listing("STEPS") == [plan.replace("OK plan=2", "step=1")]
    assert client.owners() == [f"OK {route.split()[-1]}" for route in routes]
