#!/usr/bin/env python3
"""Sends requests behind a step that's slow to count, without waiting for their replies."""
import time

from harness import operator, running, set_up_slow_fleet

# Another operator hands a's name on to b while the first step is being counted.
for last in ["DRAIN a 0", "PLAN a 0", "RENAME a x"]:
    with running(f"data-{last.split()[0]}"):
        op, other = operator(), operator()
        set_up_slow_fleet(op)
        op.send(f"DRAIN big 500000\nDRAIN c 0\n{last}")
        time.sleep(0.3)
        other.send("RENAME a retired\nRENAME b a")
        assert [other.read(), other.read()] == ["OK", "OK"]
        assert op.read().startswith("OK step=1 node=big ")
        assert op.read().startswith("OK step=2 node=c ")
        assert (reply := op.read()) == "ERR name_changed", reply
        assert op.listing("NODES")[:4] == ["big 500000", "retired 100", "a 200", "c 0"]
        assert op.listing("PLANNED") == []
