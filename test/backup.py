#!/usr/bin/env python3
"""Runs README.md's own commands to back up and restore, while an operator keeps tracking keys."""
import contextlib
import os
import pathlib
import random
import shutil
import threading
import time

from harness import FILLER, TOKEN, Client, keys, operator, readme_commands, readme_shell


def run(block):
    """Runs commands that end by starting the server."""
    shell.stdin.write(block)
    shell.stdin.flush()
    while not (line := shell.stdout.readline()).startswith("listening on"):
        assert line


def keep_tracking():
    while is_tracking:
        with contextlib.suppress(OSError):  # The server is stopped for each backup.
            op = Client()
            op.ask(f"AUTH {TOKEN}")
            while is_tracking and op.ask("TRACK other") and op.ask(f"{FILLER} other"):
                pass
        time.sleep(0.01)


def fleet():
    op = operator()
    return op.listing("NODES"), op.listing("STEPS"), op.owners(), op.ask("UNTRACK other")


back_up, restore = readme_commands("Backing up")
first_start = readme_commands("Running it")[0].split("\n", 2)[2]  # It's built, and has a token.
with readme_shell() as shell:
    run(first_start)
    op = operator()
    assert op.ask("INIT a=100 b=200") == "OK"
    assert op.ask(f"TRACK {keys(0, 1_000)}") == "OK 1000"
    assert op.ask("DRAIN b 150").startswith("OK step=1 ")
    assert op.ask("RENAME a x") == "OK"

    for weight in range(149, 144, -1):
        assert operator().ask(f"DRAIN b {weight}").startswith("OK step=")
        before = fleet()
        is_tracking = True
        tracker = threading.Thread(target=keep_tracking, daemon=True)
        tracker.start()
        time.sleep(random.uniform(0, 0.3))  # Snapshots are being saved all the while.
        run(back_up)
        is_tracking = False
        tracker.join()
        assert fleet() == before

        run(restore)
        assert fleet() == before
        for path in ["backup.tar", "restored", *pathlib.Path("restored").iterdir()]:
            assert os.stat(path).st_mode & 0o077 == 0, path  # They hold the hash's secret.

        # The next round backs up what was restored.
        shutil.rmtree("data")
        run("kill $server; wait $server; mv restored data\n" + first_start)
