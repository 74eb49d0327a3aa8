#!/usr/bin/env python3
"""Runs the largest `top` on the most accounts, where it has to equal the same rate for everyone."""
from program import FIRST_WEEK, SLOW, example_with, run


def figures(**policy):
    scenario = example_with(accounts=10_000_000, newcomer_percent=0, policies=[{**SLOW, **policy}])
    return run("compare", scenario, "--csv", *FIRST_WEEK).stdout


assert figures(top={"percent": 100, "widen_per_minute": 1_000_000}) == figures(widen_per_minute=1_000_000)
