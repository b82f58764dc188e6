#!/usr/bin/env python3
"""The server admits as many connections as README.md says, and reuses the place of one that closes."""
from harness import Client, running, soon

for megabytes, admitted in [(80, 220), (128, 460)]:
    with running(f"data-{megabytes}", STET_MEMORY=f"{megabytes}M"):
        clients = []
        for _ in range(admitted):
            clients.append(Client())
            assert clients[-1].ask("OWNER k") == "ERR no_fleet"
        assert Client().ask("OWNER k") == "ERR try_later"

        clients.pop().close()
        assert soon(lambda: Client().ask("OWNER k") == "ERR no_fleet")
