#!/usr/bin/env python3
"""Runs all of README.md's commands in one shell, which has to print what their comments show."""
import re

from harness import readme_commands, readme_shell


def without_chance(line):
    """Blanks out what depends on the hash's secret: counts, a budget's weight, and owners."""
    line = re.sub(r"(moved=|kept=|from=200 to=|^cache-. )\d+", r"\1_", line)
    return re.sub(r"^OK( cache-.| 10\.0\.1\.8:11211){1,2}$", "OK _", line)


build, commands = "".join(readme_commands()).split("\n", 1)
assert build.strip() == "stet build"
with readme_shell() as shell:
    output, _ = shell.communicate(commands)
    assert shell.returncode == 0

printed = [line for line in output.splitlines() if not line.startswith("listening on")]
shown = re.findall(r"  # (.*)", commands)
assert list(map(without_chance, printed)) == list(map(without_chance, shown)), printed
