#!/usr/bin/env python3
"""Recomputes a report on several seeds, and a choice by drawn targets, from the logs of single runs."""
import json
import math
import random
from decimal import Decimal
from fractions import Fraction
from statistics import fmean

from logs import USUAL_TERMS, check_report, figures, grouped, groups_of
from program import EXAMPLE, run, table

ONE_WEEK = ["--weeks", "1", "--warm-up", "1"]
SEEDS = range(3, 10)
FIGURES = ["median_wait_seconds", "p90_wait_seconds", "no_match_percent", "lopsided_percent", "outmatched_percent",
           "skill_gap", "fair_percent"]

# A log rounds chances to six places, so it can't tell which side of 25% a 0.250000 is on. This
# threshold is just where that rounding turns.
TERMS = {**USUAL_TERMS, "lopsided_percent": 75.00005}

SCENARIO = {
    **EXAMPLE,
    "arrivals": [[25] * 8 + [50] * 16],
    "accounts": 100,
    "newcomer_percent": 3,
    "party_sizes": [2, 1],
    "roles": [{"name": "any", "per_team": 2, "popularity": 1}],
    "search_every_seconds": 30,
    "terms": TERMS,
}


def options(seeds):
    return ["--seed", str(seeds[0]), "--seeds", str(len(seeds)), *ONE_WEEK]


def compare(seeds):
    return grouped(table("compare", SCENARIO, "--csv", *options(seeds)), lambda line: line["policy"])


def check_figures(logs, pooled, alone):
    for policy, by_seed in logs.items():
        log = [row for rows in by_seed.values() for row in rows]
        covered = check_report(pooled[policy], log, TERMS, lambda row: row["seed"])

        # A log doesn't have these two, so they come from each seed's CSV. That's rounded as well.
        for at, (line, rows) in enumerate(covered):
            singles = {seed: lines[policy][at] for seed, lines in zip(SEEDS, alone)}
            gap = fmean(float(singles[row["seed"]]["skill_gap"]) for row in rows if row["match"])
            assert abs(float(line["skill_gap"]) - gap) < 0.01001, (line, gap)
            if line["hour"]:
                online = fmean(float(single["online"]) for single in singles.values())
                assert abs(float(line["online"]) - online) < 0.01001, (line, online)


def share(rows):
    return Fraction(sum(bool(row["match"]) and 0.25 <= float(row["win_chance"]) <= 0.75 for row in rows), len(rows))


def is_clear_alone(ours, theirs):
    ours, theirs = figures(ours, TERMS), figures(theirs, TERMS)
    margins = ours["fair_margin"], theirs["fair_margin"]
    return None not in margins and ours["fair_percent"] - theirs["fair_percent"] > math.hypot(*margins)


def best_of(searches):
    """`searches` has each policy's rows of the log, in a list for each seed."""
    return max(searches, key=lambda policy: share(sum(searches[policy], [])))


def verdict(label, searches):
    best = best_of(searches)
    close, records = [], []
    for rival in searches:
        if rival == best:
            continue
        pairs = list(zip(searches[best], searches[rival]))
        wins = sum(share(ours) > share(theirs) for ours, theirs in pairs)
        losses = sum(share(ours) < share(theirs) for ours, theirs in pairs)
        records.append(f"{rival}: {wins}-{losses}")
        if not (wins - losses > 2 * math.sqrt(wins + losses) or all(is_clear_alone(*pair) for pair in pairs)):
            close.append(rival)

    doubt = f" Too close to call: {', '.join(close)}." if close else ""
    return [f"{label}: {best}.{doubt}"] + ([f"Seeds won and lost against {', '.join(records)}."] if records else [])


def check_verdicts(logs, seeds):
    sections = run("compare", SCENARIO, *options(seeds)).stdout.split("\n\n")[1:]
    for group, section in zip(groups_of([], TERMS), sections):
        searches = {policy: [groups_of(by_seed[seed], TERMS)[group] for seed in seeds]
                    for policy, by_seed in logs.items()}
        assert section.splitlines()[-2:] == verdict("Most fair games", searches), section


def printed(lines, group, figure):
    return next(line[figure] for line in lines if line["group"] == group and not line["hour"])


def draw_target(rng, figure, pooled):
    """Its limit is some policy's value, or just beside it."""
    group = rng.choice(list(groups_of([], TERMS)))
    value = Decimal(printed(rng.choice(list(pooled.values())), group, figure))
    return group, figure, rng.choice(["at_most", "at_least"]), value + rng.choice([0, 0, 1, -1]) * Decimal("0.001")


def is_met(lines, target):
    group, figure, kind, limit = target
    value = Decimal(printed(lines, group, figure))
    return value <= limit if kind == "at_most" else value >= limit


def warnings(lines, targets):
    left_out = {"median_wait_seconds": 50, "p90_wait_seconds": 10}
    return [f"Warning: {group} {figure} at most {limit.normalize():f} is met, "
            f"but {printed(lines, group, 'no_match_percent')}% of those searches found no match."
            for group, figure, kind, limit in targets
            if kind == "at_most" and Decimal(printed(lines, group, "no_match_percent")) > left_out.get(figure, 100)]


def check_choice(targets, logs, pooled, alone):
    """Returns the policy that's chosen, if any."""
    scenario = {**SCENARIO, "targets": [{"group": group, "figure": figure, kind: float(limit)}
                                        for group, figure, kind, limit in targets]}
    finalists = {policy: list(by_seed.values()) for policy, by_seed in logs.items()
                 if all(is_met(pooled[policy], target) for target in targets)}
    chosen = best_of(finalists) if finalists else None
    ending = ["No policy meets every target."]
    if chosen:
        ending = verdict("Choose", finalists) + warnings(pooled[chosen], targets)
    assert run("choose", scenario, *options(SEEDS)).stdout.split("\n\n")[-1].splitlines() == ending, targets

    rows = table("choose", scenario, "--csv", *options(SEEDS))
    assert [(row["policy"], row["value"], row["met"], row["seeds_met"], row["chosen"]) for row in rows] == [
        (policy, printed(lines, *target[:2]), json.dumps(is_met(lines, target)),
         str(sum(is_met(single[policy], target) for single in alone)), json.dumps(policy == chosen))
        for policy, lines in pooled.items() for target in targets
    ], targets
    return chosen


def check_any_cores(command, *arguments):
    outputs = {run(command, SCENARIO, *arguments, *options(SEEDS), cores=cores).stdout for cores in [1, 3, 8]}
    assert len(outputs) == 1, outputs


def main():
    logs = {
        policy["name"]: {
            seed: [{**row, "seed": seed} for row in table("log", SCENARIO, policy["name"], *options([seed]))]
            for seed in SEEDS
        }
        for policy in SCENARIO["policies"]
    }

    pooled, alone = compare(SEEDS), [compare([seed]) for seed in SEEDS]
    check_figures(logs, pooled, alone)
    check_verdicts(logs, SEEDS)
    check_verdicts(logs, SEEDS[:2])  # Too few for a record to decide.
    check_any_cores("compare")
    check_any_cores("sweep", "slow", "30", "--csv")

    rng = random.Random(1)
    chosen = {
        check_choice([draw_target(rng, figure, pooled) for figure in FIGURES[at:at + 2]], logs, pooled, alone)
        for at in range(0, len(FIGURES), 2)
    }

    assert None in chosen and len(chosen) > 2, chosen  # Otherwise the drawn targets tell little.


if __name__ == "__main__":
    main()
