#!/usr/bin/env python3
"""Restarts the built server with too little memory to count a step, and sends one."""
from harness import Client, operator, start, track_until_full

server = start()
try:
    op = operator()
    assert op.ask("INIT a=1000 b=1000") == "OK"
    assert track_until_full(op) == 1_000_000
    owners = op.owners()
    server.terminate()
    assert server.wait(60) == 0

    server = start(STET_MEMORY="36M")
    assert operator().ask("DRAIN a 500") == "ERR try_later"
    assert Client().owners() == owners
finally:
    server.kill()
    server.wait()
