#!/usr/bin/env python3
"""Checks that a refusal doesn't wait for later policies or seeds, which can't change it."""
import json
import os
import subprocess
import time
from pathlib import Path

PROGRAM = os.environ["PROGRAM"]
EXAMPLE = json.loads(subprocess.check_output([PROGRAM, "example"]))
STRICT = EXAMPLE["policies"][0]


def run(command, policies, arguments, cores, seconds=None):
    """Eleven positions with no flexible players, which are too hard under STRICT on the first Monday."""
    Path("eleven.json").write_text(json.dumps({
        **EXAMPLE,
        "roles": [{"name": f"role {number}", "per_team": 1, "popularity": 10} for number in range(11)],
        "flexible_percent": 0,
        "policies": policies,
        "targets": [{"group": "everyone", "figure": "fair_percent", "at_least": 0}],
    }))

    try:
        result = subprocess.run([PROGRAM, command, "eleven.json", *arguments], capture_output=True, text=True,
                                env={**os.environ, "STET_CORES": str(cores)}, timeout=seconds)
    except subprocess.TimeoutExpired:
        raise SystemExit(f"{command} {arguments} on {cores} cores had no refusal after {seconds:.0f} seconds")
    assert (result.returncode, result.stdout) == (2, ""), result
    return result.stderr


def needed(policies):
    """The refusal with just the policies that decide it, and a generous limit for any run that has it."""
    start = time.monotonic()
    message = run("compare", policies, [], cores=1)
    return message, 15 + 5 * (time.monotonic() - start)


message, seconds = needed([STRICT])
assert message.startswith("quiet-hours: policy strict: ") and "week 1, on Monday" in message, message
assert run("compare", EXAMPLE["policies"], [], 4, seconds) == message
