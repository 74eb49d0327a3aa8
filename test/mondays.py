#!/usr/bin/env python3
"""Checks README.md's timed Monday, in two games that clog the queue. Each may take about three
times as long as a game that doesn't."""
import json
import os
import subprocess
from pathlib import Path

PROGRAM = os.environ["PROGRAM"]
EXAMPLE = json.loads(subprocess.check_output([PROGRAM, "example"]))


def start(name, changes):
    arrivals = [[100 * players for players in EXAMPLE["arrivals"][0]]] + [[0] * 24] * 6
    scenario = {**EXAMPLE, "arrivals": arrivals, "accounts": 600_000, "policies": [EXAMPLE["policies"][1]], **changes}
    Path(name).write_text(json.dumps(scenario))
    command = [PROGRAM, "compare", name, "--csv", "--weeks", "1", "--warm-up", "0"]
    return subprocess.Popen(command, stdout=subprocess.PIPE, text=True)


def finish(process):
    """Everyone's figures, and the CPU time."""
    lines = process.stdout.read().splitlines()
    _, status, usage = os.wait4(process.pid, 0)
    assert status == 0, status
    return lines[1], usage.ru_utime


def check(usual, clogged, expected):
    # They run at once, so that other load slows both alike.
    (_, usual_seconds), (figures, seconds) = map(finish, [start("usual.json", usual), start("clogged.json", clogged)])
    assert figures == expected, figures
    assert seconds <= 3.5 * usual_seconds, f"{seconds:.0f} seconds against {usual_seconds:.0f}, with {clogged}"


def five_roles(*popularities):
    return {"flexible_percent": 5, "roles": [{"name": f"role {number}", "per_team": 1, "popularity": popularity}
                                             for number, popularity in enumerate(popularities)]}


check(five_roles(20, 20, 20, 20, 20), five_roles(20, 15, 30, 25, 10),
      "slow,everyone,,,1930831,4,379,5.23,49.84,24.92,924.88,47.53,")
check({}, {"party_sizes": [1, 1, 1, 1, 1]},
      "slow,everyone,,,2066676,4,142,0.30,54.41,27.20,768.85,45.45,")
