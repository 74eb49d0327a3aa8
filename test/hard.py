#!/usr/bin/env python3
"""Runs games whose teams are very hard to fill. Each has to end soon, with a report or a refusal."""
import random
import re

from program import EXAMPLE_MONDAY, FIRST_WEEK, attempt, example_with, only_monday, roles

REFUSAL = r"quiet-hours: policy slow\b.* week 1\b.*day at \d\d:\d\d.*fewer roles or more flexible players\n"


def check_monday(count, per_team, hours=EXAMPLE_MONDAY, flexible_percent=0, **changes):
    scenario = example_with(arrivals=only_monday(hours), roles=roles(*[(per_team, 1)] * count),
                            flexible_percent=flexible_percent, **changes)
    result = attempt("compare", scenario, *FIRST_WEEK, most_seconds=120, most_bytes=10 ** 9)
    if result.exit_code == 0:
        assert "Hour by hour" in result.stdout and not result.stderr, result
    else:
        assert result.exit_code == 2 and not result.stdout and re.fullmatch(REFUSAL, result.stderr), result


check_monday(12, 4)
check_monday(12, 2)
check_monday(10, 5)

# A search's memory grows with the number of roles, so these go up to the most that a team can have.
for seed, count in enumerate([3, 5, 8, 12, 20, 50, 200, 1000] * 2):
    rng = random.Random(seed)
    per_team = rng.randint(1, min(1000 // count, 1 + 100 // count))
    check_monday(
        count,
        per_team,
        hours=[max(800, 20 * count * per_team)],
        party_sizes=[rng.choice([0, 1, 10, 100]) for _ in range(rng.randint(1, min(count, 6) - 1))] + [10],
        flexible_percent=rng.choice([0, 5, 25]),
    )
