#!/usr/bin/env python3
"""Checks that a refusal doesn't wait for later policies or seeds, which can't change it."""
import json
import os
import random
import subprocess
import time
from pathlib import Path

PROGRAM = os.environ["PROGRAM"]
EXAMPLE = json.loads(subprocess.check_output([PROGRAM, "example"]))
STRICT = EXAMPLE["policies"][0]
NEVER_WIDENS = {"name": "never", "start_range": 0, "widen_per_minute": 0}


def run(command, policies, arguments, cores, seconds=None):
    """Eleven positions with no flexible players, which are too hard under STRICT on the first Monday."""
    Path("eleven.json").write_text(json.dumps({
        **EXAMPLE,
        "roles": [{"name": f"role {number}", "per_team": 1, "popularity": 10} for number in range(11)],
        "flexible_percent": 0,
        "policies": policies,
        "targets": [{"group": "everyone", "figure": "fair_percent", "at_least": 0}],
    }))

    try:
        result = subprocess.run([PROGRAM, command, "eleven.json", *arguments], capture_output=True, text=True,
                                env={**os.environ, "STET_CORES": str(cores)}, timeout=seconds)
    except subprocess.TimeoutExpired:
        raise SystemExit(f"{command} {arguments} on {cores} cores had no refusal after {seconds:.0f} seconds")
    assert (result.returncode, result.stdout) == (2, ""), result
    return result.stderr


def needed(policies):
    """The refusal with just the policies that decide it, and a generous limit for any run that has it."""
    start = time.monotonic()
    message = run("compare", policies, [], cores=1)
    return message, 15 + 5 * (time.monotonic() - start)


message, seconds = needed([STRICT])
assert message.startswith("quiet-hours: policy strict: ") and "week 1, on Monday" in message, message
assert run("compare", EXAMPLE["policies"], [], 4, seconds) == message

# Any command, on any number of cores. The later trials would play for hours, unless they're stopped.
for seed in range(9):
    rng = random.Random(seed)
    command, cores, seeds = ["compare", "sweep", "choose"][seed % 3], [2, 3, 8][seed // 3], rng.choice([1, 1, 2, 1000])
    is_swept = command == "sweep" or command == "choose" and rng.random() < 0.5
    policies = [STRICT, NEVER_WIDENS, *rng.sample(EXAMPLE["policies"][1:], rng.randint(0, 4))]
    arguments = ["strict", "10", "0", "1000"] * is_swept + ["--seeds", str(seeds), "--warm-up", "10000"]
    name = "strict at 10/min" if is_swept else "strict"
    expected = message.replace("strict: ", f"{name}: " + "with seed 1, " * (seeds > 1))
    assert run(command, policies, arguments, cores, seconds) == expected, (command, arguments, cores)

# An earlier policy has to get through first, since it would be named if it didn't.
message, seconds = needed([NEVER_WIDENS, STRICT])
assert message.startswith("quiet-hours: policy strict: "), message
for cores in [2, 8]:
    assert run("compare", [NEVER_WIDENS, *EXAMPLE["policies"]], [], cores, seconds) == message
