#!/usr/bin/env python3
"""Runs the built program on many kinds of game, none of which may hold up the matchmaker."""
import random

from program import EXAMPLE, FIRST_WEEK, example_with, only_monday, roles, run


def finish_an_hour(players, seconds, **changes):
    scenario = example_with(arrivals=only_monday([players]), accounts=3 * players, **changes)
    run("compare", scenario, *FIRST_WEEK, most_seconds=seconds)


def draw_policy(rng):
    return {**rng.choice(EXAMPLE["policies"]), "mutual": rng.random() < 0.5}


def draw_game(rng):
    """Up to seven roles and 50 a side, or up to twelve roles with a seat each."""
    count = rng.randint(1, 12)
    seats = [rng.randint(1, 50 // count) if count <= 7 else 1 for _ in range(count)]
    largest_party = min(sum(seats), rng.randint(1, 6))
    return {
        "roles": roles(*[(each, each * rng.randint(5, 20)) for each in seats]),
        "party_sizes": [rng.choice([0, 1, 10, 30, 100]) for _ in range(largest_party - 1)] + [10],
        "flexible_percent": rng.choice([0, 5, 25]),
        "policies": [draw_policy(rng)],
    }


# Most of these take a tenth of a second.
for seed in range(100):
    finish_an_hour(800, seconds=20, **draw_game(random.Random(seed)))

# Any role may be scarce, which leaves thousands in the queue. These take up to a second or so.
for seed in range(12):
    rng = random.Random(seed)
    drawn = [{**role, "popularity": role["per_team"] * rng.choice([3, 10, 10])} for role in EXAMPLE["roles"]]
    finish_an_hour(20_000, seconds=12, roles=drawn, flexible_percent=rng.choice([0, 5]), policies=[draw_policy(rng)])
