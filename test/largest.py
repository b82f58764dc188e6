#!/usr/bin/env python3
"""Runs the built server at its limits: 1,000 nodes, a million tracked keys and many clients."""
import os
import time

from harness import Client, counts, operator, running, track

NODES = [f"node-{i}".ljust(64, "x") for i in range(1_000)]
KEY_COUNT = 1_000_000

with running() as server:
    # The first node gets about 2% of the keys.
    op = operator()
    weights = [1_000_000] + [49_000] * 999
    assert op.ask("INIT " + " ".join(f"{n}={w}" for n, w in zip(NODES, weights))) == "OK"
    track(op, KEY_COUNT)
    assert op.ask("TRACK one-more") == "ERR too_many_keys"

    clients = [Client() for _ in range(200)]
    for client in clients:
        client.send("OWNER " + "k" * 1_024)
    (answer,) = {client.read() for client in clients}
    assert answer[3:] in NODES

    # Counting a step takes over a second here, and clients are answered meanwhile.
    before = clients[0].owners()
    op.send(f"DRAIN {NODES[0]} 500000")
    time.sleep(0.05)
    assert clients[0].owners() == before
    first_step = op.read()
    moved, kept = counts(first_step)
    assert 19_000 < moved + kept < 21_000 and 9_400 < kept < 10_800, first_step

    # The keys that are left would go to nearly all of the other nodes.
    plan = op.ask(f"PLAN {NODES[0]} MAX 1000000")
    row, *gains = op.listing("PLANNED")
    assert row == plan[3:] and counts(plan) == (kept, 0), plan
    gainers = [gain.split()[0] for gain in gains]
    assert len(gainers) > 990 and gainers == [node for node in NODES if node in gainers]
    assert sum(int(gain.split()[1]) for gain in gains) == kept
    routes = clients[0].routes()
    assert op.ask("CANCEL 1") == "OK"

    last_step = op.ask(f"DRAIN {NODES[0]} 0")
    assert counts(last_step) == (kept, 0), last_step

    after = clients[0].owners()
    assert after == [f"OK {route.split()[-1]}" for route in routes]
    for old, new in zip(before, after):
        assert (old != new) == (old == f"OK {NODES[0]}")

    # Each node hands its name on to the next, and keeps its keys and its steps.
    names = ["new".ljust(64, "x")] + NODES[:-1]
    renamed = dict(zip(NODES, names))
    for node, name in renamed.items():
        assert op.ask(f"RENAME {node} {name}") == "OK"
    after = [f"OK {renamed[owner[3:]]}" for owner in after]
    first_step, last_step = (step.replace(NODES[0], names[0]) for step in [first_step, last_step])
    assert clients[0].owners() == after

    # Everything comes back, first from the log and then from the snapshot.
    for stop in [server.kill, server.stop]:
        stop()
        server.start()
        op = operator()
        assert op.owners() == after
        assert op.listing("NODES") == [f"{n} {w}" for n, w in zip(names, [0] + weights[1:])]
        assert op.ask("TRACK") == f"OK {KEY_COUNT}"
        assert [op.ask("STEPS"), op.read(), op.read()] == ["OK 2", first_step[3:], last_step[3:]]

    # The saved files hold the hash's secret.
    for name in os.listdir("data"):
        assert os.stat(f"data/{name}").st_mode & 0o077 == 0, name
