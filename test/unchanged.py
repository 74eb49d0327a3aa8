#!/usr/bin/env python3
"""Checks that the matchmaker's short cuts change no figure, in runs that lean on them."""
import json
import os
import subprocess
from pathlib import Path

PROGRAM = os.environ["PROGRAM"]
EXAMPLE = json.loads(subprocess.check_output([PROGRAM, "example"]))


def check_monday(expected, hours, **changes):
    arrivals = [hours] + [[0] * 24] * 6
    scenario = {**EXAMPLE, "arrivals": arrivals, "policies": [EXAMPLE["policies"][1]], **changes}
    Path("monday.json").write_text(json.dumps(scenario))
    command = [PROGRAM, "compare", "monday.json", "--csv", "--weeks", "1", "--warm-up", "0"]
    figures = subprocess.check_output(command, text=True)
    assert figures == (Path(__file__).parent / "data" / expected).read_text(), (expected, figures)


def check_evening(expected, players, **changes):
    check_monday(expected, [0] * 20 + [players] + [0] * 3, flexible_percent=0, **changes)


check_evening("few-tanks.csv", 15_000, accounts=60_000)

positions = [{"name": f"position {number}", "per_team": 1, "popularity": 1} for number in range(1, 12)]
check_evening("eleven-positions.csv", 1000, roles=positions, party_sizes=[1, 6])

busy = [5 * players for players in EXAMPLE["arrivals"][0]]
five = [{"name": name, "per_team": 1, "popularity": popularity}
        for name, popularity in [("top", 20), ("jungle", 15), ("mid", 30), ("carry", 25), ("support", 10)]]
check_monday("five-roles.csv", busy, accounts=30_000, roles=five, flexible_percent=5)
check_monday("large-parties.csv", busy, accounts=30_000, party_sizes=[1, 1, 1, 1, 1])
