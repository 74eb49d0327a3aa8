#!/usr/bin/env python3
"""Runs games whose teams are very hard to fill. Each has to end soon, with a report or a refusal."""
import json
import os
import random
import re
import subprocess
import time
from pathlib import Path

PROGRAM = os.environ["PROGRAM"]
EXAMPLE = json.loads(subprocess.check_output([PROGRAM, "example"]))
MOST_SECONDS, MOST_BYTES = 120, 10 ** 9
REFUSAL = r"quiet-hours: policy slow\b.* week 1\b.*day at \d\d:\d\d.*fewer roles or more flexible players\n"


def peak_bytes(process):
    found = re.search(r"VmHWM:\s*(\d+) kB", Path(f"/proc/{process.pid}/status").read_text())
    return 1024 * int(found[1]) if found else 0


def check_monday(roles, per_team, **changes):
    scenario = {
        **EXAMPLE,
        "arrivals": EXAMPLE["arrivals"][:1] + [[0] * 24] * 6,
        "roles": [{"name": f"role {number}", "per_team": per_team, "popularity": 1} for number in range(roles)],
        "flexible_percent": 0,
        "policies": [EXAMPLE["policies"][1]],
        **changes,
    }

    Path("hard.json").write_text(json.dumps(scenario))
    command = [PROGRAM, "compare", "hard.json", "--weeks", "1", "--warm-up", "0"]
    process = subprocess.Popen(command, stdout=subprocess.PIPE, stderr=subprocess.PIPE, text=True)
    start = time.monotonic()
    while process.poll() is None:
        seconds, size = time.monotonic() - start, peak_bytes(process)
        if seconds > MOST_SECONDS or size > MOST_BYTES:
            process.kill()
            raise SystemExit(f"{roles} roles of {per_team} took {seconds:.0f} seconds and {size:,} bytes with {changes}")
        time.sleep(0.01)

    report, error = process.communicate()
    if process.returncode == 0:
        assert "Hour by hour" in report and not error, error
    else:
        assert process.returncode == 2 and not report and re.fullmatch(REFUSAL, error), (process.returncode, error)


check_monday(12, 4)
check_monday(12, 2)
check_monday(10, 5)

# A search's memory grows with the number of roles, so these go up to the most that a team can have.
for seed, roles in enumerate([3, 5, 8, 12, 20, 50, 200, 1000] * 2):
    rng = random.Random(seed)
    per_team = rng.randint(1, min(1000 // roles, 1 + 100 // roles))
    check_monday(
        roles,
        per_team,
        arrivals=[[max(800, 20 * roles * per_team)] + [0] * 23] + [[0] * 24] * 6,
        party_sizes=[rng.choice([0, 1, 10, 100]) for _ in range(rng.randint(1, min(roles, 6) - 1))] + [10],
        flexible_percent=rng.choice([0, 5, 25]),
    )
