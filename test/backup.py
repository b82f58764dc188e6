#!/usr/bin/env python3
"""Backs the data folder up as README.md says while an operator tracks keys, and starts on the copy."""
import os
import shutil

from harness import FILLER, operator, running

with running():
    op = operator()
    assert op.ask("INIT a=100 b=200") == "OK"
    assert op.ask("TRACK " + " ".join(str(i) for i in range(1_000))) == "OK 1000"
    assert op.ask("DRAIN b 150").startswith("OK step=1 ")
    assert op.ask("RENAME a x") == "OK"
    before = (op.listing("NODES"), op.listing("STEPS"), op.owners())

    # README.md only says to back the folder up. Here a snapshot is saved between two files' copies.
    for copy in range(2):
        os.mkdir(f"copy-{copy}")
        for name in sorted(os.listdir("data"), reverse=copy == 1):
            shutil.copy(f"data/{name}", f"copy-{copy}")
            for _ in range(40):
                assert op.ask(FILLER) == "OK 1000"

for copy in range(2):
    with running(f"copy-{copy}", DATA_THERE="1"):
        op = operator()
        assert (op.listing("NODES"), op.listing("STEPS"), op.owners()) == before
