#!/usr/bin/env python3
"""Checks that a refusal doesn't wait for later policies or seeds, which can't change it."""
import json
import os
import random
import resource
import subprocess
from pathlib import Path

PROGRAM = os.environ["PROGRAM"]
EXAMPLE = json.loads(subprocess.check_output([PROGRAM, "example"]))
STRICT = EXAMPLE["policies"][0]
NEVER_WIDENS = {"name": "never", "start_range": 0, "widen_per_minute": 0}


def run(command, policies, arguments, cores):
    """The refusal and the CPU time, with eleven positions that STRICT can't fill on the first Monday."""
    Path("eleven.json").write_text(json.dumps({
        **EXAMPLE,
        "roles": [{"name": f"role {number}", "per_team": 1, "popularity": 10} for number in range(11)],
        "flexible_percent": 0,
        "policies": policies,
        "targets": [{"group": "everyone", "figure": "fair_percent", "at_least": 0}],
    }))

    before = resource.getrusage(resource.RUSAGE_CHILDREN).ru_utime
    try:
        result = subprocess.run([PROGRAM, command, "eleven.json", *arguments], capture_output=True, text=True,
                                env={**os.environ, "STET_CORES": str(cores)}, timeout=120)
    except subprocess.TimeoutExpired:
        raise SystemExit(f"{command} {arguments} on {cores} cores had no refusal after two minutes")
    assert (result.returncode, result.stdout) == (2, ""), result
    return result.stderr, resource.getrusage(resource.RUSAGE_CHILDREN).ru_utime - before


def check(expected, seconds_needed, command, policies, arguments, cores):
    """Each core may be busy for as long as the trials that decide the refusal are, and for some slack."""
    message, seconds = run(command, policies, arguments, cores)
    assert message == expected and seconds <= 3 * cores * seconds_needed, (command, arguments, cores, message, seconds)


message, seconds = run("compare", [STRICT], [], 1)
assert message.startswith("quiet-hours: policy strict: ") and "week 1, on Monday" in message, message
check(message, seconds, "compare", EXAMPLE["policies"], [], 4)

# Any command, on any number of cores. The later trials would play for hours, unless they're stopped.
for seed in range(9):
    rng = random.Random(seed)
    command, cores, seeds = ["compare", "sweep", "choose"][seed % 3], [2, 3, 8][seed // 3], rng.choice([1, 1, 2, 1000])
    is_swept = command == "sweep" or command == "choose" and rng.random() < 0.5
    policies = [STRICT, NEVER_WIDENS, *rng.sample(EXAMPLE["policies"][1:], rng.randint(0, 4))]
    arguments = ["strict", "10", "0", "1000"] * is_swept + ["--seeds", str(seeds), "--warm-up", "10000"]
    name = "strict at 10/min" if is_swept else "strict"
    expected = message.replace("strict: ", f"{name}: " + "with seed 1, " * (seeds > 1))
    check(expected, seconds, command, policies, arguments, cores)

# An earlier policy has to get through first, since it would be named if it didn't.
one_week = ["--weeks", "1", "--warm-up", "0"]
_, seconds = run("compare", [NEVER_WIDENS, STRICT], one_week, 1)
for cores in [2, 8]:
    check(message, seconds, "compare", [NEVER_WIDENS, *EXAMPLE["policies"]], one_week, cores)
