#!/usr/bin/env python3
"""Checks that the matchmaker's short cuts change no figure, in two runs that lean on them."""
import json
import os
import subprocess
from pathlib import Path

PROGRAM = os.environ["PROGRAM"]
EXAMPLE = json.loads(subprocess.check_output([PROGRAM, "example"]))


def check_evening(expected, players, **changes):
    arrivals = [[0] * 20 + [players] + [0] * 3] + [[0] * 24] * 6
    scenario = {**EXAMPLE, "arrivals": arrivals, "flexible_percent": 0, "policies": [EXAMPLE["policies"][1]], **changes}
    Path("evening.json").write_text(json.dumps(scenario))
    command = [PROGRAM, "compare", "evening.json", "--csv", "--weeks", "1", "--warm-up", "0"]
    figures = subprocess.check_output(command, text=True)
    assert figures == (Path(__file__).parent / "data" / expected).read_text(), (expected, figures)


check_evening("few-tanks.csv", 15_000, accounts=60_000)

positions = [{"name": f"position {number}", "per_team": 1, "popularity": 1} for number in range(1, 12)]
check_evening("eleven-positions.csv", 1000, roles=positions, party_sizes=[1, 6])
