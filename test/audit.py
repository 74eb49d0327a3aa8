#!/usr/bin/env python3
"""Audits the built program's log of a week against the rules, and recomputes the report from it."""
import csv
import io
import json
import math
import os
import subprocess
from collections import Counter, defaultdict

ONE_WEEK = ["--weeks", "1", "--warm-up", "1", "--seed", "5"]


def run(*arguments):
    command = [os.environ["PROGRAM"], *arguments]
    return subprocess.run(command, check=True, stdout=subprocess.PIPE, text=True).stdout


def table(*arguments):
    return list(csv.DictReader(io.StringIO(run(*arguments))))


def grouped(rows, key):
    groups = defaultdict(list)
    for row in rows:
        groups[key(row)].append(row)
    return groups


def check_rules(log, scenario, policy):
    free_at = {}
    for row in log:
        assert free_at.get(row["player"], 0) <= int(row["joined"]) <= int(row["left_queue"]), row
        free_at[row["player"]] = int(row["match_ends"] or row["left_queue"])

    for party in grouped(log, lambda row: (row["party_leader"], row["joined"])).values():
        assert len(party) == int(party[0]["party_size"]), party
        assert len({(row["left_queue"], row["match"], row["team"]) for row in party}) == 1, party

    seats = {(team, role["name"]): role["per_team"]
             for role in scenario["roles"] for team in ("home", "away")}
    matches = grouped((row for row in log if row["match"]), lambda row: row["match"])
    assert matches
    for match in matches.values():
        assert Counter((row["team"], row["role"]) for row in match) == seats, match
        assert all(row["asked_role"] in ("", row["role"]) for row in match), match
        check_range(match, policy)


def check_range(match, policy):
    """Some party's range has to cover all the others."""
    parties = grouped(match, lambda row: row["party_leader"]).values()
    ratings = [sum(int(row["rating"]) for row in party) // len(party) for party in parties]
    ranges = [policy["start_range"] + policy["widen_per_minute"] * wait(party[0]) // 60
              for party in parties]
    assert any(max(abs(other - rating) for other in ratings) <= min(reach, policy.get("max_range", reach))
               for rating, reach in zip(ratings, ranges)), match


def wait(row):
    return int(row["left_queue"]) - int(row["joined"])


def hour(row):
    return int(row["joined"]) // 3600 % 24


def is_fair(row):
    return bool(row["match"]) and 0.25 < float(row["win_chance"]) < 0.75


def figures(rows):
    waits = sorted(map(wait, rows))
    games = [row for row in rows if row["match"]]
    share = sum(map(is_fair, rows)) / len(rows)
    days = grouped(rows, lambda row: int(row["joined"]) // 86400).values()
    squares = sum((sum(map(is_fair, day)) - share * len(day)) ** 2 for day in days)
    return {
        "searches": len(rows),
        "median_wait_seconds": waits[math.ceil(len(waits) / 2) - 1],
        "p90_wait_seconds": waits[math.ceil(9 * len(waits) / 10) - 1],
        "no_match_percent": 100 * (len(rows) - len(games)) / len(rows),
        "lopsided_percent": 100 * sum(not is_fair(row) for row in games) / len(games),
        "outmatched_percent": 100 * sum(float(row["win_chance"]) <= 0.25 for row in games) / len(games),
        "fair_percent": 100 * share,
        "fair_margin": 200 * math.sqrt(squares * len(days) / (len(days) - 1)) / len(rows),
    }


GROUPS = {
    "everyone": lambda row: True,
    "newcomers": lambda row: row["newcomer"] == "true",
    "top_players": lambda row: row["top"] == "true",
    "late_night": lambda row: 2 <= hour(row) < 7,
    "late_night_parties": lambda row: 2 <= hour(row) < 7 and row["party_size"] != "1",
}


def check_report(lines, log):
    assert len(lines) == len(GROUPS) + 24
    by_hour = grouped(log, hour)
    for line in lines:
        rows = by_hour[int(line["hour"])] if line["hour"] else list(filter(GROUPS[line["group"]], log))
        for name, expected in figures(rows).items():
            # The report rounds to two places.
            assert abs(float(line[name]) - expected) < 0.00501, (line, name, expected)


def main():
    example = run("example")
    with open("launch.json", "w") as file:
        file.write(example)

    scenario = json.loads(example)
    report = grouped(table("compare", "launch.json", "--csv", *ONE_WEEK), lambda line: line["policy"])
    for policy in scenario["policies"][:2]:  # One has a limit to its range, and one has none.
        log = table("log", "launch.json", policy["name"], *ONE_WEEK)
        check_rules(log, scenario, policy)
        check_report(report[policy["name"]], log)


if __name__ == "__main__":
    main()
