#!/usr/bin/env python3
"""Audits the built program's log against the rules, and recomputes the report from it."""
import csv
import io
import itertools
import json
import math
import os
import subprocess
from collections import Counter, defaultdict
from statistics import fmean

ONE_WEEK = ["--weeks", "1", "--warm-up", "1", "--seed", "5"]
WEEK = 7 * 86400
USUAL_TERMS = {"lopsided_percent": 75, "late_night_from": 2, "late_night_until": 7}


def run(*arguments):
    command = [os.environ["PROGRAM"], *arguments]
    return subprocess.run(command, check=True, stdout=subprocess.PIPE, text=True).stdout


def table(*arguments):
    return list(csv.DictReader(io.StringIO(run(*arguments))))


def grouped(rows, key):
    groups = defaultdict(list)
    for row in rows:
        groups[key(row)].append(row)
    return groups


def check_rules(log, scenario, policy, online=None):
    free_at = {}
    for row in log:
        assert free_at.get(row["player"], 0) <= int(row["joined"]) <= int(row["left_queue"]), row
        free_at[row["player"]] = int(row["match_ends"] or row["left_queue"])

    for party in grouped(log, lambda row: (row["party_leader"], row["joined"])).values():
        assert len(party) == int(party[0]["party_size"]), party
        assert len({(row["left_queue"], row["match"], row["team"]) for row in party}) == 1, party

    seats = {(team, role["name"]): role["per_team"]
             for role in scenario["roles"] for team in ("home", "away")}
    matches = grouped((row for row in log if row["match"]), lambda row: row["match"])
    assert matches
    for match in matches.values():
        assert Counter((row["team"], row["role"]) for row in match) == seats, match
        assert all(row["asked_role"] in ("", row["role"]) for row in match), match
        check_range(match, policy, online)


def check_range(match, policy, online):
    """Some party's range has to cover all the others."""
    parties = grouped(match, lambda row: row["party_leader"]).values()
    ratings = [sum(int(row["rating"]) for row in party) // len(party) for party in parties]
    is_quiet = "quiet" in policy and online[int(match[0]["left_queue"])] < policy["quiet"]["below_online"]
    rate = (policy["quiet"] if is_quiet else policy)["widen_per_minute"]
    ranges = [policy["start_range"] + rate * wait(party[0]) // 60 for party in parties]
    assert any(max(abs(other - rating) for other in ratings) <= min(reach, policy.get("max_range", reach))
               for rating, reach in zip(ratings, ranges)), match


def wait(row):
    return int(row["left_queue"]) - int(row["joined"])


def hour(row):
    return int(row["joined"]) // 3600 % 24


def day(row):
    return int(row["joined"]) // 86400


def figures(rows, terms, sample_of=day):
    favorite = terms["lopsided_percent"] / 100

    def is_fair(row):
        return bool(row["match"]) and 1 - favorite < float(row["win_chance"]) < favorite

    waits = sorted(map(wait, rows))
    games = [row for row in rows if row["match"]]
    share = sum(map(is_fair, rows)) / len(rows)
    samples = grouped(rows, sample_of).values()
    squares = sum((sum(map(is_fair, sample)) - share * len(sample)) ** 2 for sample in samples)
    has_margin = len(samples) > 1 and (sample_of is not day or max(map(len, samples)) / len(rows) <= 0.4)
    return {
        "searches": len(rows),
        "median_wait_seconds": waits[math.ceil(len(waits) / 2) - 1],
        "p90_wait_seconds": waits[math.ceil(9 * len(waits) / 10) - 1],
        "no_match_percent": 100 * (len(rows) - len(games)) / len(rows),
        "lopsided_percent": 100 * sum(not is_fair(row) for row in games) / len(games),
        "outmatched_percent": 100 * sum(float(row["win_chance"]) <= 1 - favorite for row in games) / len(games),
        "fair_percent": 100 * share,
        "fair_margin": 200 * math.sqrt(squares * len(samples) / (len(samples) - 1)) / len(rows) if has_margin else None,
    }


def groups_of(log, terms):
    late = [row for row in log if terms["late_night_from"] <= hour(row) < terms["late_night_until"]]
    return {
        "everyone": log,
        "newcomers": [row for row in log if row["newcomer"] == "true"],
        "top_players": [row for row in log if row["top"] == "true"],
        "late_night": late,
        "late_night_parties": [row for row in late if row["party_size"] != "1"],
    }


def check_figure(line, name, expected):
    if expected is None:
        assert line[name] == "", (line, name)
    else:
        # The report rounds to two places.
        assert abs(float(line[name]) - expected) < 0.00501, (line, name, expected)


def check_report(lines, log, terms, sample_of=day):
    """Returns each line with the rows of the log that it's about."""
    groups, by_hour = groups_of(log, terms), grouped(log, hour)
    assert len(lines) == len(groups) + 24
    covered = [(line, by_hour[int(line["hour"])] if line["hour"] else groups[line["group"]]) for line in lines]
    for line, rows in covered:
        for name, expected in figures(rows, terms, sample_of).items():
            check_figure(line, name, expected)
    return covered


def online_by_second(log, seconds):
    changes = Counter()
    for row in log:
        changes[int(row["joined"])] += 1
        changes[int(row["match_ends"] or row["left_queue"])] -= 1
    return list(itertools.accumulate(changes[second] for second in range(seconds)))


def follow_players(log, scenario):
    """Follows each player from their first game, and returns each match's skill gap. Everyone has
    the same talent here, so the log tells their skill."""
    games, latest, skills = Counter(), {}, defaultdict(list)
    handicap, learning = scenario["skill"]["newcomer_handicap"], scenario["skill"]["learning_games"]
    for row in log:
        player = row["player"]
        before = latest.get(player, {"rating": 1500, "outcome": ""})
        change = int(row["rating"]) - int(before["rating"])
        assert change == 0 or before["outcome"] == ("won" if change > 0 else "lost"), (before, row)
        assert (row["newcomer"] == "true") == (games[player] < scenario["terms"]["newcomer_games"]), row
        latest[player] = row
        if row["match"]:
            skills[row["match"]].append(-handicap * max(learning - games[player], 0) / learning)
            games[player] += 1
    return {match: max(players) - min(players) for match, players in skills.items()}


def save(scenario):
    with open("scenario.json", "w") as file:
        json.dump(scenario, file)


def audit_example(scenario):
    save(scenario)
    report = grouped(table("compare", "scenario.json", "--csv", *ONE_WEEK), lambda line: line["policy"])
    for policy in scenario["policies"][:2]:  # One has a limit to its range, and one has none.
        log = table("log", "scenario.json", policy["name"], *ONE_WEEK)
        check_rules(log, scenario, policy)
        check_report(report[policy["name"]], log, USUAL_TERMS)


def audit_from_the_start(example):
    """The report measures weeks 3 and 4, and the log has all four. So it also tells the number
    online, and how many games each player has had."""
    policy = {**example["policies"][3], "quiet": {"below_online": 40, "widen_per_minute": 90}}
    terms = {"lopsided_percent": 60, "newcomer_games": 5, "late_night_from": 0, "late_night_until": 3}
    scenario = {
        **example,
        "arrivals": [[20] * 12 + [60] * 12],
        "accounts": 300,
        "newcomer_percent": 10,
        "skill": {"spread": 0, "friend_spread": 0, "newcomer_handicap": 700, "learning_games": 12},
        "terms": terms,
        "policies": [example["policies"][0], policy],
    }

    save(scenario)
    log = table("log", "scenario.json", policy["name"], "--weeks", "4", "--warm-up", "0")
    online = online_by_second(log, 4 * WEEK)
    check_rules(log, scenario, policy, online)
    skill_gaps = follow_players(log, scenario)

    report = table("compare", "scenario.json", "--csv", "--weeks", "2", "--warm-up", "2")
    lines = [line for line in report if line["policy"] == policy["name"]]
    measured = [row for row in log if int(row["left_queue"]) >= 2 * WEEK]
    for line, rows in check_report(lines, measured, terms):
        check_figure(line, "skill_gap", fmean(skill_gaps[row["match"]] for row in rows if row["match"]))
        if line["hour"]:
            starts = range(2 * WEEK + 3600 * int(line["hour"]), 4 * WEEK, 86400)
            check_figure(line, "online", fmean(fmean(online[at:at + 3600]) for at in starts))


def main():
    example = json.loads(run("example"))
    audit_example(example)
    audit_from_the_start(example)


if __name__ == "__main__":
    main()
