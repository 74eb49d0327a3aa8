#!/usr/bin/env python3
"""Runs the largest `top` on the most accounts, where it has to equal the same rate for everyone."""
import json
import os
import subprocess
from pathlib import Path

PROGRAM = os.environ["PROGRAM"]
EXAMPLE = json.loads(subprocess.check_output([PROGRAM, "example"]))
SLOW = EXAMPLE["policies"][1]


def figures(**policy):
    scenario = {**EXAMPLE, "accounts": 10_000_000, "newcomer_percent": 0, "policies": [{**SLOW, **policy}]}
    Path("accounts.json").write_text(json.dumps(scenario))
    return subprocess.check_output([PROGRAM, "compare", "accounts.json", "--csv", "--weeks", "1", "--warm-up", "0"])


assert figures(top={"percent": 100, "widen_per_minute": 1_000_000}) == figures(widen_per_minute=1_000_000)
