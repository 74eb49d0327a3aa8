#!/usr/bin/env python3
"""Checks that neither a scarce role nor large parties make a launch's traffic many times slower."""
import random

from program import EXAMPLE, FIRST_WEEK, example_with, only_monday, roles, run


def cpu_seconds(**changes):
    """For the example's busiest Monday hour, with 100 times the arrivals and accounts."""
    scenario = example_with(arrivals=only_monday([86_000]), accounts=600_000, **changes)
    return run("compare", scenario, *FIRST_WEEK).cpu_seconds


# The limits are multiples of the time with no shortage, so that they suit any machine.
USUAL = max(cpu_seconds() for _ in range(3))


def check(most, **changes):
    times = cpu_seconds(**{"flexible_percent": 0, **changes}) / USUAL
    assert times <= most, f"an hour took {times:.0f} times as long as usual, and not at most {most}, with {changes}"


# The example has too few tanks. This takes a little over twice as long.
check(4.5)

# Any role may be the scarce one, under any policy. These take two to five times as long.
for seed in range(8):
    rng = random.Random(seed)
    scarce = rng.randrange(len(EXAMPLE["roles"]))
    drawn = [{**role, "popularity": role["per_team"] * (rng.choice([3, 5, 7]) if number == scarce else 10)}
             for number, role in enumerate(EXAMPLE["roles"])]
    check(9, roles=drawn, policies=[{**rng.choice(EXAMPLE["policies"]), "mutual": rng.random() < 0.5}])


def draw_small_game(rng):
    """Five or six a side, in three roles or more, where a role may be scarce and parties large."""
    seats = [1] * rng.randint(3, 6)
    while sum(seats) < rng.randint(5, 6):
        seats[rng.randrange(len(seats))] += 1

    return {
        "roles": roles(*[(each, each * rng.choice([4, 7, 10, 10, 10])) for each in seats]),
        "party_sizes": rng.choice([EXAMPLE["party_sizes"], [rng.choice([1, 1, 5]) for _ in range(sum(seats))]]),
        "flexible_percent": rng.choice([0, 5, 25]),
        "policies": [rng.choice(EXAMPLE["policies"])],
    }


# These take up to about two and a half times as long.
for seed in range(12):
    check(5, **draw_small_game(random.Random(seed)))
