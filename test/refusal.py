#!/usr/bin/env python3
"""Checks what each command does when a search for teams is too hard."""
import csv
import re

from program import EXAMPLE_MONDAY, SLOW, attempt, example_with, only_monday, roles

REFUSAL = (r"quiet-hours: policy (.+): a search for teams was too hard in week 1, on Monday at (\d\d):(\d\d):(\d\d)\. "
           r"Try fewer roles or more flexible players\n")
EXACT = {"name": "exact", "start_range": 0, "widen_per_minute": 0}


def play(command, policies, *arguments, hours=EXAMPLE_MONDAY, **changes):
    scenario = example_with(arrivals=only_monday(hours), roles=roles(*[(2, 1)] * 12), flexible_percent=0, policies=policies)
    options = ["--weeks", "1"] + ([] if "--warm-up" in arguments else ["--warm-up", "0"])
    return attempt(command, {**scenario, **changes}, *arguments, *options)


def refusal(*arguments, **changes):
    """The policy and the second that the message names, and what was printed."""
    result = play(*arguments, **changes)
    found = re.fullmatch(REFUSAL, result.stderr)
    assert result.exit_code == 2 and found, result
    return found[1], 3600 * int(found[2]) + 60 * int(found[3]) + int(found[4]), result.stdout


_, slow_at, _ = refusal("compare", [SLOW])
_, exact_at, _ = refusal("compare", [EXACT])
assert slow_at < exact_at

# The first in order is named, whichever is refused sooner, and there's no report.
assert refusal("compare", [SLOW, EXACT]) == ("slow", slow_at, "")
assert refusal("compare", [EXACT, SLOW], "--csv") == ("exact", exact_at, "")
assert refusal("sweep", [EXACT], "exact", "0", "200") == ("exact at 0/min", exact_at, "")
assert refusal("sweep", [EXACT], "exact", "200", "0", "--csv") == ("exact at 200/min", slow_at, "")

# A sweep of a single rate names it too. These are eleven positions.
name, _, report = refusal("sweep", [SLOW], "slow", "10", "--csv", roles=roles(*[(1, 10)] * 11))
assert (name, report) == ("slow at 10/min", ""), (name, report)

TARGETS = [{"group": "everyone", "figure": "fair_percent", "at_least": 0}]
assert refusal("choose", [EXACT], "exact", "200", targets=TARGETS) == ("exact at 200/min", slow_at, "")

# Nor is there one if an earlier policy gets through.
until_eight = EXAMPLE_MONDAY[:20]
assert play("compare", [EXACT], hours=until_eight).exit_code == 0
assert refusal("compare", [EXACT, SLOW], hours=until_eight) == ("slow", slow_at, "")

# With several seeds, it's the first such policy's lowest, though a later policy has a lower one.
assert play("compare", [EXACT], "--seeds", "2", hours=until_eight).exit_code == 0
alone = play("compare", [EXACT], "--seed", "3", hours=until_eight).stderr
assert re.fullmatch(REFUSAL, alone), alone
for arguments, name in [(["compare", [EXACT, SLOW]], "exact"), (["sweep", [EXACT], "exact", "0", "200"], "exact at 0/min")]:
    several = play(*arguments, "--seeds", "4", hours=until_eight)
    message = alone.replace("policy exact: ", f"policy {name}: with seed 3, ")
    assert (several.exit_code, several.stdout, several.stderr) == (2, "", message), several

# Seeds 3 and 5 are refused too, after much less work.
several = play("compare", [SLOW], "--seed", "2", "--seeds", "4", hours=until_eight)
assert several.stderr.startswith("quiet-hours: policy slow: with seed 2, "), several

# The point depends neither on the terms nor on whether that week is measured.
assert refusal("compare", [SLOW], terms={"lopsided_percent": 55}) == ("slow", slow_at, "")
assert refusal("compare", [SLOW], "--warm-up", "1") == ("slow", slow_at, "")

# The log has the hours before it.
name, at, log = refusal("log", [SLOW], "slow")
last = max(int(row["left_queue"]) for row in csv.DictReader(log.splitlines()))
assert (name, at) == ("slow", slow_at) and last // 3600 == at // 3600 - 1, (name, at, last)
