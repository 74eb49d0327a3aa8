#!/usr/bin/env python3
"""Checks that a refusal doesn't wait for later policies or seeds, which can't change it."""
import random

from program import EXAMPLE, FIRST_WEEK, STRICT, attempt, example_with, roles

NEVER_WIDENS = {"name": "never", "start_range": 0, "widen_per_minute": 0}


def refusal(command, policies, arguments, cores):
    """The message and the CPU time, with eleven positions that STRICT can't fill on the first Monday."""
    scenario = example_with(roles=roles(*[(1, 10)] * 11), flexible_percent=0, policies=policies,
                            targets=[{"group": "everyone", "figure": "fair_percent", "at_least": 0}])
    result = attempt(command, scenario, *arguments, cores=cores, most_seconds=120)
    assert (result.exit_code, result.stdout) == (2, ""), result
    return result.stderr, result.cpu_seconds


def check(expected, seconds_needed, command, policies, arguments, cores):
    """Each core may be busy for as long as the trials that decide the refusal are, and for some slack."""
    message, seconds = refusal(command, policies, arguments, cores)
    assert message == expected and seconds <= 3 * cores * seconds_needed, (command, arguments, cores, message, seconds)


message, seconds = refusal("compare", [STRICT], [], 1)
assert message.startswith("quiet-hours: policy strict: ") and "week 1, on Monday" in message, message
check(message, seconds, "compare", EXAMPLE["policies"], [], 4)

# Any command, on any number of cores. The later trials would play for hours, unless they're stopped.
for seed in range(9):
    rng = random.Random(seed)
    command, cores, seeds = ["compare", "sweep", "choose"][seed % 3], [2, 3, 8][seed // 3], rng.choice([1, 1, 2, 1000])
    is_swept = command == "sweep" or command == "choose" and rng.random() < 0.5
    policies = [STRICT, NEVER_WIDENS, *rng.sample(EXAMPLE["policies"][1:], rng.randint(0, 4))]
    arguments = ["strict", "10", "0", "1000"] * is_swept + ["--seeds", str(seeds), "--warm-up", "10000"]
    name = "strict at 10/min" if is_swept else "strict"
    expected = message.replace("strict: ", f"{name}: " + "with seed 1, " * (seeds > 1))
    check(expected, seconds, command, policies, arguments, cores)

# An earlier policy has to get through first, since it would be named if it didn't.
_, seconds = refusal("compare", [NEVER_WIDENS, STRICT], FIRST_WEEK, 1)
for cores in [2, 8]:
    check(message, seconds, "compare", [NEVER_WIDENS, *EXAMPLE["policies"]], FIRST_WEEK, cores)
