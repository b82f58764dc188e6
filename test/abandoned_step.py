#!/usr/bin/env python3
"""Stops the built server while it's counting the slowest step, which would take about a minute."""
import time

from harness import Client, operator, running, set_up_slow_fleet

with running() as server:
    op = operator()
    set_up_slow_fleet(op, 1_000_000)
    before = Client().owners()
    op.send("DRAIN big 1396")
    time.sleep(0.5)
    next_in_line = operator()
    next_in_line.send("DRAIN a 0")

    stopped_at = time.monotonic()
    server.process.terminate()
    assert not op.read().startswith("OK")
    assert not next_in_line.read().startswith("OK")
    assert 3 < time.monotonic() - stopped_at < 10
    assert server.process.wait(60) == 0

    server.start()
    assert operator().ask("STEPS") == "OK 0"
    assert Client().owners() == before
