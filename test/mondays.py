#!/usr/bin/env python3
"""Checks README.md's timed Monday, in two games that clog the queue. Each may take about three
times as long as a game that doesn't."""
from concurrent.futures import ThreadPoolExecutor

from program import EXAMPLE_MONDAY, FIRST_WEEK, example_with, only_monday, roles, run


def play(changes):
    """Everyone's figures, and the CPU time."""
    arrivals = only_monday([100 * players for players in EXAMPLE_MONDAY])
    result = run("compare", example_with(arrivals=arrivals, accounts=600_000, **changes), "--csv", *FIRST_WEEK)
    return result.stdout.splitlines()[1], result.cpu_seconds


def check(usual, clogged, expected):
    # They run at once, so that other load slows both alike.
    with ThreadPoolExecutor(2) as threads:
        (_, usual_seconds), (figures, seconds) = threads.map(play, [usual, clogged])
    assert figures == expected, figures
    assert seconds <= 3.5 * usual_seconds, f"{seconds:.0f} seconds against {usual_seconds:.0f}, with {clogged}"


def five_roles(*popularities):
    return {"flexible_percent": 5, "roles": roles(*[(1, popularity) for popularity in popularities])}


check(five_roles(20, 20, 20, 20, 20), five_roles(20, 15, 30, 25, 10),
      "slow,everyone,,,1930831,4,379,5.23,49.84,24.92,924.88,47.53,")
check({}, {"party_sizes": [1, 1, 1, 1, 1]},
      "slow,everyone,,,2066676,4,142,0.30,54.41,27.20,768.85,45.45,")
