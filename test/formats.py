#!/usr/bin/env python3
"""Runs the built program on many kinds of game, none of which may hold up the matchmaker."""
import json
import os
import random
import subprocess

PROGRAM = os.environ["PROGRAM"]
EXAMPLE = json.loads(subprocess.check_output([PROGRAM, "example"]))


def finish_an_hour(players, seconds, **changes):
    arrivals = [[players] + [0] * 23] + [[0] * 24] * 6
    with open("format.json", "w") as file:
        json.dump({**EXAMPLE, "arrivals": arrivals, "accounts": 3 * players, **changes}, file)

    command = [PROGRAM, "compare", "format.json", "--weeks", "1", "--warm-up", "0"]
    try:
        subprocess.run(command, check=True, stdout=subprocess.DEVNULL, timeout=seconds)
    except subprocess.TimeoutExpired:
        raise SystemExit(f"an hour of {players} arrivals took over {seconds} seconds with {changes}")


def draw_policy(rng):
    return {**rng.choice(EXAMPLE["policies"]), "mutual": rng.random() < 0.5}


def draw_game(rng):
    """Up to seven roles and 50 a side, or up to twelve roles with a seat each."""
    count = rng.randint(1, 12)
    seats = [rng.randint(1, 50 // count) if count <= 7 else 1 for _ in range(count)]
    largest_party = min(sum(seats), rng.randint(1, 6))
    return {
        "roles": [{"name": f"role {number}", "per_team": each, "popularity": each * rng.randint(5, 20)}
                  for number, each in enumerate(seats)],
        "party_sizes": [rng.choice([0, 1, 10, 30, 100]) for _ in range(largest_party - 1)] + [10],
        "flexible_percent": rng.choice([0, 5, 25]),
        "policies": [draw_policy(rng)],
    }


# Most of these take a tenth of a second.
for seed in range(100):
    finish_an_hour(800, seconds=20, **draw_game(random.Random(seed)))

# Any role may be scarce, which leaves thousands in the queue. These take up to a second or so.
for seed in range(12):
    rng = random.Random(seed)
    roles = [{**role, "popularity": role["per_team"] * rng.choice([3, 10, 10])} for role in EXAMPLE["roles"]]
    finish_an_hour(20_000, seconds=12, roles=roles, flexible_percent=rng.choice([0, 5]), policies=[draw_policy(rng)])
