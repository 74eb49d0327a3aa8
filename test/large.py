#!/usr/bin/env python3
"""Runs the built program on a busy hour, the largest team and queues that are clogged."""
import csv
import io
import json
import os
import subprocess

PROGRAM = os.environ["PROGRAM"]
EXAMPLE = json.loads(subprocess.check_output([PROGRAM, "example"]))
SLOW = EXAMPLE["policies"][1]


def one_hour(players, **changes):
    """Everyone's figures, for a week in which all of the players arrive in the first hour."""
    arrivals = [[players] + [0] * 23] + [[0] * 24] * 6
    scenario = {**EXAMPLE, "arrivals": arrivals, "accounts": 2 * players, "policies": [SLOW], **changes}
    with open("large.json", "w") as file:
        json.dump(scenario, file)

    command = [PROGRAM, "compare", "large.json", "--csv", "--weeks", "1", "--warm-up", "0"]
    figures = next(csv.DictReader(io.StringIO(subprocess.check_output(command, text=True, timeout=60))))
    assert int(figures["searches"]) > 0.9 * players, figures
    return float(figures["no_match_percent"])


def roles(*seats_and_popularity):
    return [{"name": f"role {number}", "per_team": seats, "popularity": popularity}
            for number, (seats, popularity) in enumerate(seats_and_popularity)]


assert one_hour(200_000) < 1
assert one_hour(50_000, roles=roles((1000, 1))) < 20

# A search that's naive about these takes minutes. Few want to be the tank, or nearly all come in
# pairs, which can't make up a team of five.
assert one_hour(4000, roles=roles((1, 2), (2, 70), (2, 28)), flexible_percent=0) > 30
assert one_hour(4000, party_sizes=[1, 100]) > 80

# A search that tries each way to share out the roles takes minutes and gigabytes. These are eleven
# positions with most players in pairs, and 32 a side in eight classes.
assert one_hour(1000, roles=roles(*[(1, 1)] * 11), party_sizes=[1, 6]) < 20
assert one_hour(4000, roles=roles(*[(4, 1)] * 8)) < 20

# A launch's traffic with too few tanks, so that thousands wait and most of their searches fail.
assert one_hour(80_000, flexible_percent=0, policies=[{**SLOW, "mutual": True}]) > 5
