#!/usr/bin/env python3
"""Whatever the memory limit, all that TRACK accepts can be saved in a snapshot and read back."""
import pathlib

from harness import FILLER, operator, running, track_until_full


def saved_bytes(folder):
    return b"".join(path.read_bytes() for path in pathlib.Path(folder).iterdir())


for megabytes in [16, 22, 40, 64, 80, 96]:
    folder = f"data-{megabytes}"
    with running(folder, STET_MEMORY=f"{megabytes}M") as server:
        op = operator()
        assert op.ask("INIT a=1000 b=1000") == "OK"
        tracked = track_until_full(op)
        assert tracked > 7_000 * megabytes, tracked

        # This is enough for a few snapshots, and steps are counted all the while.
        steps = []
        for weight in range(999, 979, -1):
            for _ in range(10):
                assert op.ask(FILLER) == f"OK {tracked}"
            steps.append(op.ask(f"DRAIN a {weight}").removeprefix("OK "))
            assert steps[-1].endswith(f" tracked={tracked}"), steps[-1]
        owners = op.owners()

        for stop in [server.kill, server.stop]:
            stop()

            # After SIGTERM, a snapshot has taken the place of every logged command.
            assert stop == server.kill or b"x" * 1_000 not in saved_bytes(folder), megabytes

            server.start(STET_MEMORY=f"{megabytes}M")
            op = operator()
            assert op.owners() == owners
            assert op.ask("STEPS") == f"OK {len(steps)}"
            assert [op.read() for _ in steps] == steps
            steps.append(op.ask(f"DRAIN b {999 - len(steps)}").removeprefix("OK "))
            assert steps[-1].endswith(f" tracked={tracked}"), steps[-1]
            owners = op.owners()
            assert op.ask(FILLER) == f"OK {tracked}"
